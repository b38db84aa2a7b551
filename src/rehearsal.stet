// Crashes on purpose, so that a desk can rehearse its recovery.
import tasks
import unix

// The numbers count the journal entries that one command writes, from 1. `after` crashes once that
// entry is flushed, and `inside` when half of it is.
pub data Crash { after: Int? = none, inside: Int? = none }

pub fn crash_now() -> never {
  pid = unix.Process.pid()
  if pid > 1 { _ = ProcessControl.signal(pid, :kill) }
  tasks.quit(137)  // A container's first process can't kill itself.
}
