// Tells an edition's folder from a copy of it.
import io
import unix

// It stays the same when the folder is renamed on its disk, and is only good for comparing.
pub type FolderId = Text

// The time of creation is there because a new folder may get the inode of one that was removed.
pub fn id_of(path: Path) -> FolderId {
  folder = io.open(path)
  stat = folder.stat()
  created = match FileInfo.id_of(folder.handle) {
    :ok(identity) => identity.created.map(nanoseconds => ":{nanoseconds}") else ""
    :unsupported => ""
    :failed(reason) => fail folder.error(reason)
  }

  "{stat.device}:{stat.inode}{created}"
}
