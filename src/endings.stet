// What the way that a command ended says about its step.
import exec
import time
import ./edition { Attempt }
import ./outputs { Kept }
import ./shell { Ending }

pub const left_behind = "left processes behind, which were stopped"

// A command that exits with 0 but leaves processes to be killed may not have finished its work.
pub fn is_clean(run: exec.RunResult) -> Bool { run.status is :exited(0) and run.complete }

fn trouble(attempt: Attempt, status: exec.ExitStatus) -> Text {
  match status {
    :exited(0) => left_behind
    :exited(code) => "exited with code {code}"
    :killed(signal) => "was killed by signal {signal}"
    :timed_out => "ran past its limit of {time.format_duration(attempt.limit)}"
    :needs_terminal => "tried to use the terminal"
    :too_large | :canceled => "was stopped"
    :not_runnable => "couldn't be started"
    :failed(reason) => "couldn't be started ({reason})"
  }
}

// A probe answers in words, because any exit code could also come from a probe that broke.
// `last_line` is the last of its standard output, or none if it printed too much.
pub fn ending_of(attempt: Attempt, run: exec.RunResult, last_line: [u8]?) -> Ending {
  // A command that broke, timed out or was killed says nothing about its step, whatever it printed.
  spec went_well = run.status is :exited(0) and run.complete
  claim (result.outcome is :succeeded) == (went_well and attempt.work is :do | :undo)
  claim (result.outcome is :found_done)
    == (went_well and attempt.work is :probe and last_line is some(line) and line == "done")
  claim (result.outcome is :found_not_done)
    == (went_well and attempt.work is :probe and last_line is some(line) and line == "not-done")

  name = attempt.work.name
  if not is_clean(run) {
    return Ending { outcome: :failed, note: "{name} {trouble(attempt, run.status)}" }
  }

  if attempt.work is not :probe {
    return Ending { outcome: :succeeded, note: "{name} succeeded" }
  }

  line = last_line
    else return Ending { outcome: :failed, note: "probe can't tell: it printed too much" }
  if line == "done" {
    return Ending { outcome: :found_done, note: "probe found it done" }
  }

  if line == "not-done" {
    return Ending { outcome: :found_not_done, note: "probe found it not done" }
  }

  said = line.utf8_lossy().first_bytes(200)
  note = if said.is_empty() { "probe gave no answer" } else { "probe can't tell: {said}" }
  Ending { outcome: :failed, note }
}

// The same ending, whose note also says so if the output didn't all fit in its file.
pub fn noting(take ending: Ending, kept: Kept) -> Ending {
  if kept is :cut_short { ending.note.add("; output was cut short") }
  ending
}
