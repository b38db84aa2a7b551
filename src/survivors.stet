// Finds, waits for and stops processes that no tracker of this runner's is watching: an earlier
// runner's, and those whose tracker was killed.
import file_details
import tasks
import ./desk { Desk }
import ./edition { Attempt }
import ./endings
import ./folders
import ./outputs
import ./processes
import ./shell { Ending, Report, Shell }
import ./trees { grace, leftover_patience }

const poll_interval = 100ms

// The lock covers a process that can't be seen, and the tag one that has closed its files.
fn is_running(desk: Desk, attempt: Attempt) -> Bool {
  claim if succeeds and not result {
    outputs.is_output_locked(_, attempt) returned false
      and any processes.tagged(tag) returned found { tag == attempt.tag and found.is_empty() }
  }

  outputs.is_output_locked(desk, attempt) or not processes.tagged(attempt.tag).is_empty()
}

pub fn find(desk: Desk, attempt: Attempt) -> Shell.survivors {
  if not is_running(desk, attempt) { return :gone }
  found = processes.tagged(attempt.tag).map(process => "{process.name} (pid {process.pid})")
  :running(if found.is_empty() { "its output file is in use" } else { found.join(", ") })
}

fn ends_within(desk: Desk, attempt: Attempt, time: Duration) -> Bool {
  deadline = Clock.monotonic() + time
  while is_running(desk, attempt) {
    if Clock.monotonic() >= deadline or tasks.sleep(poll_interval) is not :woke { return false }
  }

  true
}

// Returns whether all of the attempt's processes are gone.
fn stop(desk: Desk, attempt: Attempt) -> Bool {
  processes.signal_tagged(attempt.tag, :term)
  if ends_within(desk, attempt, grace) { return true }

  // A process may start another just before it's killed, so this takes several rounds.
  deadline = Clock.monotonic() + grace
  while Clock.monotonic() < deadline and not tasks.is_canceled() {
    processes.signal_tagged(attempt.tag, :kill)
    if ends_within(desk, attempt, poll_interval) { return true }
  }

  false
}

// Gives what a command left a while to end, and then stops it. Returns whether it has all gone.
pub fn clear_leftovers(desk: Desk, attempt: Attempt) -> Bool {
  patience = min(leftover_patience, attempt.time_left(Clock.now()))
  ends_within(desk, attempt, patience) or stop(desk, attempt)
}

pub fn unstoppable(desk: Desk, attempt: Attempt) -> Report {
  :unsettled("a process won't stop, and may have {desk.output_file(attempt).display()} open")
}

// A copy of a folder has the tags of the original's commands, so a tag doesn't show whose one is.
fn was_begun_at(desk: Desk, attempt: Attempt) -> Bool {
  claim if succeeds and attempt.folder is some(begun_in) {
    any folders.id_of(path) returned here { path == desk.folder and result == (here == begun_in) }
  }

  if attempt.folder is some(begun_in) { return folders.id_of(desk.folder) == begun_in }

  // With an older journal, it has to have the lock on an output file that's in no other folder.
  output = file_details.metadata(desk.output_file(attempt), follow: false) else return false
  output.kind is :file and output.links == 1 and outputs.is_output_locked(desk, attempt)
}

fn unseen(desk: Desk, attempt: Attempt, how: Str) -> Report {
  ending = Ending { outcome: :unseen, note: "{attempt.work.name} {how}" }
  :ended(endings.noting(ending, outputs.kept_in_file(desk, attempt)))
}

// Returns whether the command itself was seen to exit by then. One that died with its tracker
// doesn't count, since the script that it was running may still be at work.
fn exits_by(attempt: Attempt, deadline: MonotonicTime) -> Bool {
  var command = processes.command_of(attempt.tag) else return false
  while not command.has_exited {
    if Clock.monotonic() >= deadline or tasks.sleep(poll_interval) is not :woke { return false }
    command = command.refreshed() else return false
  }

  true
}

// Does for a survivor what its tracker does while the runner lives: once it has exited, what it
// left gets a while to end, and then SIGTERM. Returns whether it came to that before the deadline.
fn dismiss_leftovers(desk: Desk, attempt: Attempt, deadline: MonotonicTime) -> Bool {
  claim before processes.signal_tagged(_, _) { exits_by(attempt, _) returned true }

  latest = deadline - leftover_patience
  if Clock.monotonic() >= latest or not exits_by(attempt, latest) { return false }
  if ends_within(desk, attempt, leftover_patience) or tasks.is_canceled() { return false }
  processes.signal_tagged(attempt.tag, :term)
  processes.signal_tagged(attempt.tag, :cont)  // One that's paused couldn't act on that.
  true
}

// Gives an earlier runner's command that long to end, and then stops it if it's this folder's.
pub fn settle(desk: Desk, attempt: Attempt, patience: Duration) -> Report {
  if not is_running(desk, attempt) { return unseen(desk, attempt, "wasn't seen to end") }

  // This comes before the wait, during which another folder could take this one's name.
  is_ours = was_begun_at(desk, attempt)
  deadline = Clock.monotonic() + patience
  had_leftovers = is_ours and dismiss_leftovers(desk, attempt, deadline)
  if ends_within(desk, attempt, deadline - Clock.monotonic()) {
    how = if had_leftovers { endings.left_behind } else { "ended" }
    unseen(desk, attempt, "outlived its runner, and {how}")
  } else if tasks.is_canceled() {
    shell.interrupted
  } else if not is_ours {
    :unsettled("its {attempt.work.name} belongs to another folder, so it wasn't stopped")
  } else if stop(desk, attempt) {
    unseen(desk, attempt, "outlived its runner, and was stopped")
  } else {
    unstoppable(desk, attempt)
  }
}
