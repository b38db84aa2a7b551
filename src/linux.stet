// Runs a step's commands as real processes. This file has the rules for that, and the course of one
// attempt. Each job on the way has its own module:
//   trees      starts a command, and watches it to its end
//   outputs    keeps what it prints
//   answers    hears a probe's answer
//   survivors  finds and stops what's still running
import exec
import tasks
import ./answers { Heard }
import ./desk { Desk }
import ./edition { Attempt }
import ./endings
import ./journal { Ticket }
import ./outputs { relay_patience }
import ./processes
import ./shell { Report, Shell }
import ./survivors
import ./trees { Ran, Relays, grace }

// The latest search was for this attempt's processes, and found none.
spec fn was_found_gone(attempt: Attempt) -> Bool {
  last survivors.is_running(_, sought) returned false and sought == attempt
}

// The command exited with 0, and the process that tracks its tree had nothing left to kill.
spec fn emptied_its_tree(attempt: Attempt) -> Bool {
  any trees.run_in_tree(_, started) returned ran {
    started == attempt and ran.run.status is :exited(0) and ran.run.complete
  }
}

pub data Linux {}

pub Linux is Shell {
  fn run(self, desk: Desk, ticket: Ticket) -> Shell.run {
    spec attempt = ticket.attempt

    // It runs the ticket's command, once.
    claim before trees.run_in_tree(_, started) {
      started == attempt and trees.run_in_tree never called
    }

    // No probe begins while an earlier preview's still has its lock.
    claim before trees.run_in_tree(_, _) {
      attempt.work is not :probe or any outputs.is_output_locked(_, earlier, _) returned false {
        earlier.entry is none and earlier.step == attempt.step and earlier.work is :probe
      }
    }

    // It has only ended if its tree was seen to empty, or a search afterward found it gone.
    claim if result is :ok(:ended(_)) { emptied_its_tree(attempt) or was_found_gone(attempt) }
    claim before survivors.is_running(_, _) { trees.run_in_tree returned _ }

    // A probe's end is final, so one that was never asked doesn't end.
    claim if result is :ok(:ended(_)) and attempt.work is :probe {
      any trees.run_in_tree(_, _) returned ran { ran.run.status is not :not_runnable | :failed(_) }
    }

    // The outcome is the one that this run of it earned.
    claim if result is :ok(:ended(ending)) {
      any endings.ending_of(of, _, _) returned earned {
        of == attempt and earned.outcome == ending.outcome
      }
    }

    claim before endings.ending_of(_, run, _) {
      any trees.run_in_tree(_, _) returned ran { ran.run == run }
    }

    // An answer is the last line that was heard on this run's own tap.
    claim before endings.ending_of(_, _, answer) {
      if answer is some(given) {
        any Heard.last_line(_) returned line { given == line }
      }
    }

    claim never uses Heard.add except [Heard.listen]
    claim before Heard.last_line(heard) {
      heard.size <= 104_857_600 and any answers.finish_tap(_, _) returned whole { whole == heard }
    }

    claim before answers.finish_tap(tap, _) {
      any trees.run_in_tree(_, _) returned ran { ran.relays.tap?.relay == tap?.relay }
    }

    // A probe's answer is only believed if all that it printed has reached the file, or filled it.
    claim if result is :ok(:ended(ending)) and ending.outcome is :found_done | :found_not_done {
      outputs.finish_relay returned true or outputs.is_output_full(_, attempt) returned true
    }

    claim before outputs.finish_relay(relay, _) {
      any trees.run_in_tree(_, _) returned ran { ran.relays.writer == relay }
    }

    report = run_attempt(desk, ticket.attempt) catch e { :unsettled("{e}") }
    :ok(report)
  }

  fn survivors(self, desk: Desk, attempt: Attempt) -> Shell.survivors {
    claim if result is :gone { was_found_gone(attempt) }
    claim never uses processes.signal_tagged

    survivors.find(desk, attempt) catch e { :running("the search failed: {e}") }
  }

  fn settle(self, desk: Desk, attempt: Attempt, patience: Duration) -> Shell.settle {
    // That it's gone says nothing about what it did.
    claim if result is :ok(:ended(ending)) { was_found_gone(attempt) and ending.outcome is :unseen }

    // No other attempt's processes are signaled.
    claim before processes.signal_tagged(tag, _) { tag == attempt.tag }

    // Nor is a command that was begun in another folder.
    claim before processes.signal_tagged(_, _) {
      survivors.was_begun_at(desk, attempt) returned true
    }

    // Nor is one that hasn't been seen to exit, until the wait for it has run out.
    claim before processes.signal_tagged(_, _) {
      survivors.exits_by(attempt, _) returned true
        or last survivors.ends_within(_, _, _) returned false
    }

    report = survivors.settle(desk, attempt, patience) catch e { :unsettled("{e}") }
    :ok(report)
  }
}

fn run_attempt(desk: Desk, attempt: Attempt) -> Report {
  // A preview's probe has no entry to find it by, and only its lock shows that it has outlived the
  // preview. Its step was in doubt, so the next command for that step is always a probe.
  previewed = Attempt { ..attempt, entry: none }
  if attempt.work is :probe and outputs.is_output_locked(desk, previewed, grace) {
    return survivors.unstoppable(desk, previewed)
  }

  ran = trees.run_in_tree(desk, attempt)
  if attempt.work is :probe and endings.is_clean(ran.run) {
    end_with_answer(desk, attempt, ran)
  } else {
    end_without_answer(desk, attempt, ran)
  }
}

// An answer is the last of the output, so it's worth the rest of the time limit.
fn answer_patience(attempt: Attempt) -> Duration { attempt.time_left(Clock.now()) + relay_patience }

// The end of a probe that exited with 0 and left nothing behind.
fn end_with_answer(desk: Desk, attempt: Attempt, take ran: Ran) -> Report {
  Relays { writer, tap } = take ran.relays
  heard = answers.finish_tap(tap, answer_patience(attempt))
  if tasks.is_canceled() { return end_interrupted(writer) }

  kept = outputs.finish(desk, attempt, writer, answer_patience(attempt))
  match (heard, kept) {
    (some(whole), :all | :cut_short) =>
      :ended(endings.noting(endings.ending_of(attempt, ran.run, whole.answer()), kept))
    (none, _) | (_, :unknown) => :unsettled("the probe's output couldn't all be kept")
  }
}

// The end of a do, an undo or a probe that broke.
fn end_without_answer(desk: Desk, attempt: Attempt, take ran: Ran) -> Report {
  Relays { writer, tap } = take ran.relays
  _ = answers.finish_tap(tap, 0s)
  if tasks.is_canceled() { return end_interrupted(writer) }

  // A tree leaves processes behind if the one that tracks it is killed.
  is_gone = endings.is_clean(ran.run) or survivors.clear_leftovers(desk, attempt)
  if not is_gone { return survivors.unstoppable(desk, attempt) }

  kept = outputs.finish(desk, attempt, writer, relay_patience)
  ending = endings.noting(endings.ending_of(attempt, ran.run, none), kept)

  // The system may only be short of files or processes, so the next recovery asks again.
  is_unasked = attempt.work is :probe and ran.run.status is :not_runnable | :failed(_)
  if is_unasked { :unsettled(ending.note) } else { :ended(ending) }
}

// The runner is about to exit, but a command's last words may still be on their way.
fn end_interrupted(writer: exec.ChildId?) -> Report {
  _ = as_cleanup(() => outputs.finish_relay(writer, relay_patience))
  shell.interrupted
}
