// Tells an edition's folder from a copy of it, and from another that has taken its name.
import io
import unix

// It stays the same when the folder is renamed on its disk, and is only good for comparing.
pub type FolderId = Text

// The time of creation is there because a new folder may get the inode of one that was removed.
fn id_of_open(folder: io.File) -> FolderId {
  stat = folder.stat()
  created = match FileInfo.id_of(folder.handle) {
    :ok(identity) => identity.created.map(nanoseconds => ":{nanoseconds}") else ""
    :unsupported => ""
    :failed(reason) => fail folder.error(reason)
  }

  "{stat.device}:{stat.inode}{created}"
}

pub fn id_of(path: Path) -> FolderId { id_of_open(io.open(path)) }

// Fails if the path no longer leads to that folder.
pub fn reopen(path: Path, id: FolderId) -> io.File {
  claim if succeeds {
    any id_of_open(folder) returned found { found == id and identical(folder, result) }
  }

  folder = io.open(path)
  if id_of_open(folder) != id { fail folder.error(:changed) }
  folder
}
