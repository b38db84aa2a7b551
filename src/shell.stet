// The way to a step's processes. linux.stet is the real one, and the tests have a make-believe one.
import ./board { Outcome }
import ./desk { Desk }
import ./edition { Attempt }
import ./journal { Ticket }
import ./linux

// `note` says the same as `outcome`, for the editor.
pub data Ending { outcome: Outcome, note: Text }

// What a provider says of an attempt. That has only `ended` once all of its processes are known to
// be gone.
pub type Report = ended(Ending) | unsettled(why: Text)

pub port Shell {
  // Runs a command to its end or its time limit.
  run(desk: Desk, ticket: Ticket) within forever -> ok(Report)

  // Says which of a command's processes may still be running, and leaves them alone.
  survivors(desk: Desk, attempt: Attempt) within forever -> gone | running(Text)

  // Gives an earlier runner's command that long to end, and then stops it. What it leaves behind
  // is treated as `run` would treat it.
  settle(desk: Desk, attempt: Attempt, patience: Duration) within forever -> ok(Report)
}

default Shell = linux.Linux {}

// The shell's word that an attempt's processes are gone, without which the journal won't record its
// end. Only this module can make one.
pub type Gone { pub readonly attempt: Attempt, pub readonly ending: Ending }

// What became of an attempt, as the rest of the program sees it. A provider's `Report` is turned
// into this here, so that its ending is tied to the attempt that it was asked about.
pub type Fate = gone(Gone) | unsettled(why: Text)

pub const interrupted: Report = :unsettled("the runner was interrupted")

fn Report.about(self, attempt: Attempt) -> Fate {
  match self {
    :ended(ending) => :gone(Gone { attempt, ending })
    :unsettled(why) => :unsettled(why)
  }
}

pub fn run(desk: Desk, ticket: Ticket) -> Fate {
  claim before Shell.run(_, given) { given.attempt == ticket.attempt and Shell.run never called }
  claim if result is :gone(gone) {
    gone.attempt == ticket.attempt and Shell.run returned :ok(:ended(gone.ending))
  }

  report = if Shell.run(desk, ticket) is :ok(given) { given } else { interrupted }
  report.about(ticket.attempt)
}

pub fn settle(desk: Desk, attempt: Attempt, patience: Duration) -> Fate {
  claim if result is :gone(gone) {
    gone.attempt == attempt and Shell.settle(_, attempt, _) returned :ok(:ended(gone.ending))
  }

  report = if Shell.settle(desk, attempt, patience) is :ok(given) { given } else { interrupted }
  report.about(attempt)
}

// Returns none only if they're known to be gone.
pub fn survivors(desk: Desk, attempt: Attempt) -> Text? {
  claim (result is none) == (Shell.survivors(_, attempt) returned :gone)

  match Shell.survivors(desk, attempt) {
    :gone => none
    :running(which) => which
    else => "the search was interrupted"
  }
}
