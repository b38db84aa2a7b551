// edition COMMAND FOLDER
//
// Reads the command line, and turns each failure into a message and an exit code.
import cli
import exec
import io
import sockets
import system
import tasks
import ./board
import ./commands
import ./desk { Desk }
import ./entries
import ./journal
import ./plan
import ./refusals
import ./rehearsal { Crash }
import ./runner
import ./preview
import ./processes
import ./shell
import ./trees

// There's no way around the functions whose claims keep the rules in NOTES.md. A command only runs
// on a ticket, and the only ticket without an entry is for a preview's probe.
claim never uses programs except [trees.run_in_tree, exec.wait_for_end, ProcessControl]
claim never uses trees.run_in_tree except [shell.Shell.run]
claim never uses shell.Shell.run except [shell.run]
claim never uses journal.Journal.unrecorded_probe except [preview.look_at]

// A process is only signaled by the runner that began it, or by one that's settling it.
claim never uses processes.signal_tagged except [shell.Shell.run, shell.Shell.settle]

// An attempt's end is only recorded on the shell's word.
claim never uses shell.Report.about except [shell.run, shell.settle]

claim never uses journal.Pen.write except [
  journal.create,
  journal.Journal.record,
  journal.Journal.begin,
  journal.Journal.end,
]

// The only ruling that's ever recorded is the one that the editor typed.
claim before journal.Journal.record(_, event) {
  if event is :ruled(ruled) {
    any cli.read<Options>(_, _, _, _, _) returned options {
      options.command is :rule(_, step, ruling, rule)
        and ruled == entries.Ruled { step, ruling, editor: rule.by, reason: rule.why }
    }
  }
}

// So is the only approval.
claim before journal.Journal.record(_, event) {
  if event is :approved(approved) {
    any cli.read<Options>(_, _, _, _, _) returned options {
      options.command is :approve(_, step, approve)
        and approved == entries.Approved { step, editor: approve.by }
    }
  }
}

// And so is the only correction.
claim before journal.Journal.record(_, event) {
  if event is :corrected(corrected) {
    any cli.read<Options>(_, _, _, _, _) returned options {
      options.command is :correct(_, steps, correct)
        and corrected == entries.Corrected { steps, editor: correct.by, reason: correct.why }
    }
  }
}

// And so is the only work by hand, so the runner's own work is never put down to the editor.
claim before journal.Journal.record(_, event) {
  if event is :by_hand(work) {
    any cli.read<Options>(_, _, _, _, _) returned options {
      options.command is :by_hand(_, step, state, how)
        and work == entries.ByHand { step, state, editor: how.by, reason: how.why }
    }
  }
}

// Leave to turn an unwind around only comes from --redo.
claim before commands.resume(_, _, is_redo) {
  any cli.read<Options>(_, _, _, _, _) returned options {
    options.command is :resume(_, how) and is_redo == how.redo
  }
}

// Runs a newspaper edition's production steps, and recovers them after a crash.
data Options {
  crash_after: Positive?,   // to rehearse, die after writing N journal entries
  crash_inside: Positive?,  // to rehearse, die halfway through the Nth
  command: Command,
}

type Command =
  | check(folder: cli.File)     // read FOLDER/plan, and list its steps
  | run(folder: cli.File, Run)  // begin the edition in FOLDER
  | status(folder: cli.File)    // show each step's state, even while a runner is at work
  | history(folder: cli.File)   // list the journal's entries
  // show what a recovery would find and do, or a correction of each STEP
  | preview(folder: cli.File, step: List<Text>)
  | resume(folder: cli.File, Resume)  // recover, and finish the edition
  | unwind(folder: cli.File, Unwind)  // recover, and undo all that can be undone
  // say whether STEP is in effect (done) or not (not-done)
  | rule(folder: cli.File, step: Text, ruling: board.Ruling, Rule)
  // record that you did STEP yourself (done), or undid it (not-done)
  | by_hand(folder: cli.File, step: Text, state: board.StateLeft, ByHand)
  // let STEP begin at the next `continue`
  | approve(folder: cli.File, step: Text, Approve)
  // undo each STEP and all that rests on it, and run them again
  | correct(folder: cli.File, step: Steps, Correct)
  | amend(folder: cli.File)   // adopt changes to the plan's commands and time limits
  | sample(folder: cli.File)  // make a new FOLDER with an edition to rehearse on

type Positive = Int where it >= 1

data Run {
  jobs: Positive?,  // run at most N commands at once
}

data Resume {
  jobs: Positive?,  // run at most N commands at once
  stop: Bool,       // stop commands that outlived their runner, and don't wait for them
  redo: Bool,       // finish an edition that was being unwound
}

data Unwind {
  jobs: Positive?,  // run at most N commands at once
  stop: Bool,       // stop commands that outlived their runner, and don't wait for them
}

type Words = Text where not it.is_blank(), "can't be blank"

data Rule {
  by: Words,   // who is ruling
  why: Words,  // what they saw
}

data ByHand {
  by: Words,   // who did the work
  why: Words,  // why it was done by hand
}

data Approve {
  by: Words,  // who is approving
}

type Steps = List<Text> where it.size > 0

data Correct {
  by: Words,        // who is correcting
  why: Words,       // what was wrong
  jobs: Positive?,  // run at most N commands at once
  stop: Bool,       // stop covered commands that outlived their runner, and don't wait for them
}

Options is cli.Cli {
  crash_after as "--crash-after N"
  crash_inside as "--crash-inside N"
  command as "COMMAND"
}

Command is cli.Cli { resume as "continue" }
Run is cli.Cli { jobs as "-j --jobs N" }
Resume is cli.Cli { jobs as "-j --jobs N" }
Unwind is cli.Cli { jobs as "-j --jobs N" }
Rule is cli.Cli { by as "--by NAME", why as "--why REASON" }
ByHand is cli.Cli { by as "--by NAME", why as "--why REASON" }
Approve is cli.Cli { by as "--by NAME" }

Correct is cli.Cli {
  by as "--by NAME", why as "--why REASON", jobs as "-j --jobs N"
}

fn Options.desk(self, folder: cli.File) -> Desk {
  Desk {
    folder: folder.path(),
    rehearsed_crash: Crash { after: @crash_after, inside: @crash_inside },
  }
}

fn pace(jobs: Positive?, stop: Bool) -> runner.Options {
  runner.Options { max_running: jobs else tasks.unlimited, stops_survivors: stop }
}

fn carry_out(options: Options) -> u8 {
  match options.command {
    :check(folder) => commands.check(options.desk(folder))
    :run(folder, run) => commands.run(options.desk(folder), pace(run.jobs, false))
    :status(folder) => commands.status(options.desk(folder))
    :history(folder) => commands.history(options.desk(folder))
    :preview(folder, steps) if steps.is_empty() => commands.preview(options.desk(folder))
    :preview(folder, steps) => commands.preview_correction(options.desk(folder), steps)
    :resume(folder, how) =>
      commands.resume(options.desk(folder), pace(how.jobs, how.stop), how.redo)
    :unwind(folder, how) => commands.unwind(options.desk(folder), pace(how.jobs, how.stop))
    :amend(folder) => commands.amend(options.desk(folder))
    :sample(folder) => commands.sample(options.desk(folder))
    :approve(folder, step, approve) =>
      commands.approve(options.desk(folder), entries.Approved { step, editor: approve.by })
    :correct(folder, steps, how) => {
      corrected = entries.Corrected { steps, editor: how.by, reason: how.why }
      commands.correct(options.desk(folder), corrected, pace(how.jobs, how.stop))
    }
    :by_hand(folder, step, state, how) => {
      work = entries.ByHand { step, state, editor: how.by, reason: how.why }
      commands.by_hand(options.desk(folder), work)
    }
    :rule(folder, step, ruling, rule) => {
      commands.rule(options.desk(folder), entries.Ruled {
        step,
        ruling,
        editor: rule.by,
        reason: rule.why,
      })
    }
  }
}

fn report_unavailable(why: journal.Unavailable) -> u8 {
  match why {
    :locked => io.report(3, "edition: another runner is working on this edition")
    :not_begun => io.report(2, "edition: this edition hasn't begun, so start it with `run`")
    :already_begun =>
      io.report(2, "edition: this edition has begun, so `preview`, `continue` or `unwind` it")
  }
}

fn carry_out_and_report(options: Options) -> u8 {
  carry_out(options) catch e {
    // An interruption makes file calls fail, which isn't worth reporting.
    if tasks.is_canceled() { return 1 }
    match e {
      plan.Mistake(mistake) => io.report(2, "edition: plan, {mistake}")
      refusals.Refusal(refusal) => io.report(2, "edition: {system.unquoted_line(refusal.reason)}")
      journal.Unavailable(why) => report_unavailable(why)
      entries.Damage(damage) => io.report(4, "edition: {damage}")
      io.Error(error) => io.report(4, "edition: {error}")
    }
  }
}

fn main() -> u8 {
  options = cli.read<Options>("edition") catch e { return cli.report(e) }
  (exit_code, received) =
    sockets.until_signal([:int, :term], trees.grace * 3, () => { carry_out_and_report(options) })

  if received is some(signal) {
    Log.line("edition: interrupted, and `status` shows what's in doubt")
    Signals.exit_with_signal(signal)
  }

  exit_code
}
