// Shows that a runner is at work, to anyone who can read its journal.
//
// The only way to test the locks that keep runners apart is to take them, which could keep a runner
// out. So a runner also locks its journal's first byte, which can be tested without being taken.
import io

// This lasts until the file is closed. The lock is shared, so that no reader can stand in its way.
pub fn show(journal: io.File) {
  if Disk.lock(journal.handle, 0, 1, :shared) is :failed(reason) { fail journal.error(reason) }
}

// A runner of an older version only has its flock on the journal, which Linux lists as in
// "1: FLOCK  ADVISORY  WRITE 812 fe:00:9987905 0 EOF". That list leaves out other containers'.
fn is_listed(journal: io.File) -> Bool {
  stat = journal.stat()
  major = (stat.device >> 8) & 0xfff
  minor = (stat.device & 0xff) | ((stat.device >> 12) & 0xfff00)
  name = "{major.hex(2)}:{minor.hex(2)}:{stat.inode}"
  locks = io.read_text("/proc/locks") catch io.Error { reason: :missing | :denied, .. } { "" }
  locks.lines()
    .any(line => line.words().list() is [_, "FLOCK", _, "WRITE", _, file, ..] and file == name)
}

pub fn is_shown(journal: io.File) -> Bool {
  match Disk.is_locked(journal.handle, 0, 1) {
    :locked => true
    :unlocked => is_listed(journal)
    :failed(reason) => fail journal.error(reason)
  }
}
