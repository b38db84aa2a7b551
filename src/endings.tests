import ./board { Work }

fn note_for(work: Work, status: exec.ExitStatus, complete: Bool, last_line: Str) -> Text {
  attempt = Attempt {
    entry: 2,
    step: "ads",
    work,
    command: "x",
    tag: 0,
    folder: none,
    began: Moment.epoch(),
    limit: 90s,
  }

  ending_of(attempt, exec.RunResult { status, complete }, last_line).note
}

expect note_for(:undo, :exited(0), true, "") == "undo succeeded"
expect note_for(:do, :exited(0), false, "") == "do left processes behind, which were stopped"
expect note_for(:do, :timed_out, false, "") == "do ran past its limit of 1m30s"
expect note_for(:probe, :exited(0), true, "not-done") == "probe found it not done"
expect note_for(:probe, :exited(1), true, "not-done") == "probe exited with code 1"
expect note_for(:probe, :exited(0), true, "2 of 4 pages") == "probe can't tell: 2 of 4 pages"
expect note_for(:probe, :exited(0), true, "") == "probe gave no answer"
