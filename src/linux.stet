// Runs a step's commands as real processes.
import file_details
import tasks
import ./answers { Heard }
import ./desk { Desk }
import ./edition { Attempt }
import ./endings
import ./folders
import ./journal { Ticket }
import ./outputs
import ./processes
import ./shell { Ending, Report, Shell }
import ./trees { Ran, Relays, grace, leftover_patience }

const poll_interval = 100ms

// The latest search was for this attempt's processes, and found none.
spec fn was_found_gone(attempt: Attempt) -> Bool {
  last is_running(_, sought) returned false and sought == attempt
}

// The command exited with 0, and the process that tracks its tree had nothing left to kill.
spec fn emptied_its_tree(attempt: Attempt) -> Bool {
  any trees.run_in_tree(_, started) returned ran {
    started == attempt and ran.run.status is :exited(0) and ran.run.complete
  }
}

pub data Linux {}

pub Linux is Shell {
  fn run(self, desk: Desk, ticket: Ticket) -> Shell.run {
    spec attempt = ticket.attempt

    // It runs the ticket's command, once.
    claim before trees.run_in_tree(_, started) {
      started == attempt and trees.run_in_tree never called
    }

    // No probe begins while an earlier preview's still has its lock.
    claim before trees.run_in_tree(_, _) {
      attempt.work is not :probe or any outputs.is_output_locked(_, earlier, _) returned false {
        earlier.entry is none and earlier.step == attempt.step and earlier.work is :probe
      }
    }

    // It has only ended if its tree was seen to empty, or a search afterward found it gone.
    claim if result is :ok(:ended(_)) { emptied_its_tree(attempt) or was_found_gone(attempt) }
    claim before is_running(_, _) { trees.run_in_tree returned _ }

    // A probe's end is final, so one that was never asked doesn't end.
    claim if result is :ok(:ended(_)) and attempt.work is :probe {
      any trees.run_in_tree(_, _) returned ran { ran.run.status is not :not_runnable | :failed(_) }
    }

    // The outcome is the one that this run of it earned.
    claim if result is :ok(:ended(ending)) {
      any endings.ending_of(of, _, _) returned earned {
        of == attempt and earned.outcome == ending.outcome
      }
    }

    claim before endings.ending_of(_, run, _) {
      any trees.run_in_tree(_, _) returned ran { ran.run == run }
    }

    // An answer is the last line that was heard on this run's own tap.
    claim before endings.ending_of(_, _, answer) {
      if answer is some(given) {
        any Heard.last_line(_) returned line { given == line }
      }
    }

    claim never uses Heard.add except [Heard.listen]
    claim before Heard.last_line(heard) {
      heard.size <= 104_857_600 and any answers.finish_tap(_, _) returned whole { whole == heard }
    }

    claim before answers.finish_tap(tap, _) {
      any trees.run_in_tree(_, _) returned ran { ran.relays.tap?.relay == tap?.relay }
    }

    // A probe's answer is only believed if all that it printed has reached the file, or filled it.
    claim if result is :ok(:ended(ending)) and ending.outcome is :found_done | :found_not_done {
      outputs.finish_relay returned true or outputs.is_output_full(_, attempt) returned true
    }

    claim before outputs.finish_relay(relay, _) {
      any trees.run_in_tree(_, _) returned ran { ran.relays.writer == relay }
    }

    report = run_attempt(desk, ticket.attempt) catch e { :unsettled("{e}") }
    :ok(report)
  }

  fn survivors(self, desk: Desk, attempt: Attempt) -> Shell.survivors {
    claim if result is :gone { was_found_gone(attempt) }
    claim never uses processes.signal_tagged

    find_survivors(desk, attempt) catch e { :running("the search failed: {e}") }
  }

  fn settle(self, desk: Desk, attempt: Attempt, patience: Duration) -> Shell.settle {
    // That it's gone says nothing about what it did.
    claim if result is :ok(:ended(ending)) { was_found_gone(attempt) and ending.outcome is :unseen }

    // No other attempt's processes are signaled.
    claim before processes.signal_tagged(tag, _) { tag == attempt.tag }

    // Nor is a command that was begun in another folder.
    claim before processes.signal_tagged(_, _) { was_begun_at(desk, attempt) returned true }

    // Nor is one that hasn't been seen to exit, until the wait for it has run out.
    claim before processes.signal_tagged(_, _) {
      exits_by(attempt, _) returned true or last ends_within(_, _, _) returned false
    }

    report = settle_attempt(desk, attempt, patience) catch e { :unsettled("{e}") }
    :ok(report)
  }
}

// The lock covers a process that can't be seen, and the tag one that has closed its files.
fn is_running(desk: Desk, attempt: Attempt) -> Bool {
  claim if succeeds and not result {
    outputs.is_output_locked(_, attempt) returned false
      and any processes.tagged(tag) returned found { tag == attempt.tag and found.is_empty() }
  }

  outputs.is_output_locked(desk, attempt) or not processes.tagged(attempt.tag).is_empty()
}

fn find_survivors(desk: Desk, attempt: Attempt) -> Shell.survivors {
  if not is_running(desk, attempt) { return :gone }
  found = processes.tagged(attempt.tag).map(process => "{process.name} (pid {process.pid})")
  :running(if found.is_empty() { "its output file is in use" } else { found.join(", ") })
}

fn ends_within(desk: Desk, attempt: Attempt, time: Duration) -> Bool {
  deadline = Clock.monotonic() + time
  while is_running(desk, attempt) {
    if Clock.monotonic() >= deadline or tasks.sleep(poll_interval) is not :woke { return false }
  }

  true
}

// Returns whether all of the attempt's processes are gone.
fn stop(desk: Desk, attempt: Attempt) -> Bool {
  processes.signal_tagged(attempt.tag, :term)
  if ends_within(desk, attempt, grace) { return true }

  // A process may start another just before it's killed, so this takes several rounds.
  deadline = Clock.monotonic() + grace
  while Clock.monotonic() < deadline and not tasks.is_canceled() {
    processes.signal_tagged(attempt.tag, :kill)
    if ends_within(desk, attempt, poll_interval) { return true }
  }

  false
}

fn unstoppable(desk: Desk, attempt: Attempt) -> Report {
  :unsettled("a process won't stop, and may have {desk.output_file(attempt).display()} open")
}

fn run_attempt(desk: Desk, attempt: Attempt) -> Report {
  // A preview's probe has no entry to find it by, and only its lock shows that it has outlived the
  // preview. Its step was in doubt, so the next command for that step is always a probe.
  previewed = Attempt { ..attempt, entry: none }
  if attempt.work is :probe and outputs.is_output_locked(desk, previewed, grace) {
    return unstoppable(desk, previewed)
  }

  Ran { run, relays } = trees.run_in_tree(desk, attempt)
  Relays { writer, tap } = take relays

  // An answer is the last of the output, so it's worth the rest of the time limit.
  has_answer = attempt.work is :probe and endings.is_clean(run)
  heard = answers.finish_tap(
    tap,
    if has_answer { attempt.time_left(Clock.now()) + outputs.relay_patience } else { 0s },
  )
  if tasks.is_canceled() {
    _ = as_cleanup(() => outputs.finish_relay(writer, outputs.relay_patience))
    return shell.interrupted
  }

  // A tree leaves processes behind if the one that tracks it is killed.
  is_gone = endings.is_clean(run)
    or ends_within(desk, attempt, min(leftover_patience, attempt.time_left(Clock.now())))
    or stop(desk, attempt)
  if not is_gone { return unstoppable(desk, attempt) }

  patience = if has_answer { attempt.time_left(Clock.now()) } else { 0s }
  is_whole = outputs.finish_relay(writer, patience + outputs.relay_patience)
  is_cut_short = not is_whole and outputs.is_output_full(desk, attempt)
  if has_answer and (heard is none or not (is_whole or is_cut_short)) {
    return :unsettled("the probe's output couldn't all be kept")
  }

  answer = heard?.answer()
  var ending = endings.ending_of(attempt, run, answer)
  if is_cut_short { ending.note.add(endings.cut_short) }

  // The system may only be short of files or processes, so the next recovery asks again.
  is_unasked = attempt.work is :probe and run.status is :not_runnable | :failed(_)
  if is_unasked { :unsettled(ending.note) } else { :ended(ending) }
}

// A copy of a folder has the tags of the original's commands, so a tag doesn't show whose one is.
fn was_begun_at(desk: Desk, attempt: Attempt) -> Bool {
  claim if succeeds and attempt.folder is some(begun_in) {
    any folders.id_of(path) returned here { path == desk.folder and result == (here == begun_in) }
  }

  if attempt.folder is some(begun_in) { return folders.id_of(desk.folder) == begun_in }

  // With an older journal, it has to have the lock on an output file that's in no other folder.
  output = file_details.metadata(desk.output_file(attempt), follow: false) else return false
  output.kind is :file and output.links == 1 and outputs.is_output_locked(desk, attempt)
}

fn unseen(desk: Desk, attempt: Attempt, how: Str) -> Report {
  var note = "{attempt.work.name} {how}"
  if outputs.is_output_full(desk, attempt) { note.add(endings.cut_short) }

  :ended(Ending { outcome: :unseen, note })
}

// Returns whether the command itself was seen to exit by then. One that died with its tracker
// doesn't count, since the script that it was running may still be at work.
fn exits_by(attempt: Attempt, deadline: MonotonicTime) -> Bool {
  var command = processes.command_of(attempt.tag) else return false
  while not command.has_exited {
    if Clock.monotonic() >= deadline or tasks.sleep(poll_interval) is not :woke { return false }
    command = command.refreshed() else return false
  }

  true
}

// Does for a survivor what its tracker does while the runner lives: once it has exited, what it
// left gets a while to end, and then SIGTERM. Returns whether it came to that before the deadline.
fn dismiss_leftovers(desk: Desk, attempt: Attempt, deadline: MonotonicTime) -> Bool {
  claim before processes.signal_tagged(_, _) { exits_by(attempt, _) returned true }

  latest = deadline - leftover_patience
  if Clock.monotonic() >= latest or not exits_by(attempt, latest) { return false }
  if ends_within(desk, attempt, leftover_patience) or tasks.is_canceled() { return false }
  processes.signal_tagged(attempt.tag, :term)
  processes.signal_tagged(attempt.tag, :cont)  // One that's paused couldn't act on that.
  true
}

fn settle_attempt(desk: Desk, attempt: Attempt, patience: Duration) -> Report {
  if not is_running(desk, attempt) { return unseen(desk, attempt, "wasn't seen to end") }

  // This comes before the wait, during which another folder could take this one's name.
  is_ours = was_begun_at(desk, attempt)
  deadline = Clock.monotonic() + patience
  had_leftovers = is_ours and dismiss_leftovers(desk, attempt, deadline)
  if ends_within(desk, attempt, deadline - Clock.monotonic()) {
    how = if had_leftovers { endings.left_behind } else { "ended" }
    unseen(desk, attempt, "outlived its runner, and {how}")
  } else if tasks.is_canceled() {
    shell.interrupted
  } else if not is_ours {
    :unsettled("its {attempt.work.name} belongs to another folder, so it wasn't stopped")
  } else if stop(desk, attempt) {
    unseen(desk, attempt, "outlived its runner, and was stopped")
  } else {
    unstoppable(desk, attempt)
  }
}
