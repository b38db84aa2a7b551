// The way to a step's processes. linux.stet is the real one, and the tests have a make-believe one.
import ./board { Outcome }
import ./desk { Desk }
import ./edition { Attempt }
import ./journal { Ticket }
import ./linux

// `note` says the same as `outcome`, for the editor.
pub data Ending { outcome: Outcome, note: Text }

// An attempt has only `ended` once all of its processes are known to be gone.
pub type Report = ended(Ending) | unsettled(why: Text)

pub port Shell {
  // Runs a command to its end or its time limit.
  run(desk: Desk, ticket: Ticket) within forever -> ok(Report)

  // Says which of a command's processes may still be running, and leaves them alone.
  survivors(desk: Desk, attempt: Attempt) within forever -> gone | running(Text)

  // Gives what's left of an earlier runner's command that long to end, and then stops it.
  settle(desk: Desk, attempt: Attempt, patience: Duration) within forever -> ok(Report)
}

default Shell = linux.Linux {}

pub const interrupted: Report = :unsettled("the runner was interrupted")

pub fn run(desk: Desk, ticket: Ticket) -> Report {
  if Shell.run(desk, ticket) is :ok(report) { report } else { interrupted }
}

pub fn settle(desk: Desk, attempt: Attempt, patience: Duration) -> Report {
  if Shell.settle(desk, attempt, patience) is :ok(report) { report } else { interrupted }
}

// Returns none only if they're known to be gone.
pub fn survivors(desk: Desk, attempt: Attempt) -> Text? {
  match Shell.survivors(desk, attempt) {
    :gone => none
    :running(which) => which
    else => "the search was interrupted"
  }
}
