// What each command does. Each returns its exit code.
import io
import ./desk { Desk }
import ./display
import ./entries { Approved, ByHand, Chose, Corrected, PlanText, Ruled }
import ./journal { Journal }
import ./plan { Plan }
import ./preview { look }
import ./refusals { Refusal }
import ./runner
import ./schedule
import ./shell

pub fn check(desk: Desk) -> u8 {
  io.write_stdout(display.outline(plan.parse(io.read_text(desk.plan_file()))))
  0
}

pub fn status(desk: Desk) -> u8 {
  // Looking changes no file and takes no lock, so it can't get in a runner's way.
  claim never uses files except [files.read]

  edition = journal.peek(desk)
  io.write_stdout(display.status(edition, journal.is_attended(desk), display.local_zone()))
  0
}

pub fn history(desk: Desk) -> u8 {
  claim never uses files except [files.read]

  io.write_stdout(display.history(journal.history(desk), display.local_zone()))
  0
}

// The status that a command ends with. It still has the lock, but its work is over, so the edition
// is shown as it will be left, with no runner.
fn closing_status(log: Journal) -> Text {
  display.status(log.edition, is_attended: false, display.local_zone())
}

fn drive_and_report(edit log: Journal, options: runner.Options) -> u8 {
  runner.drive(edit log, :whole_edition, options)
  io.write_stdout("\n" + closing_status(log))
  if schedule.has_arrived(log.edition.board, log.edition.direction) { 0 } else { 1 }
}

pub fn run(desk: Desk, options: runner.Options) -> u8 {
  plan_text = io.read_text(desk.plan_file())
  _ = plan.parse(plan_text)  // A plan with a mistake mustn't begin a journal.
  var log = journal.create(desk, plan_text)
  drive_and_report(edit log, options)
}

// The journal's plan is the one that's carried out. Someone who has edited the file since expects
// other commands to run, so nothing does until they've said which plan they mean.
fn open_unchanged(desk: Desk) -> Journal {
  log = journal.open(desk)
  bytes = io.read(desk.plan_file()) catch io.Error { reason: :missing, .. } { return log }
  is_unchanged = (plan.parse(bytes.utf8_lossy()) == log.edition.board.plan) catch _ { false }
  if not is_unchanged {
    fail Refusal {
      reason: "the plan has changed, so `amend` to adopt it, or move it aside to keep the old one",
    }
  }

  log
}

pub fn amend(desk: Desk) -> u8 {
  var log = journal.open(desk)
  plan_text = io.read_text(desk.plan_file())
  if not log.edition.board.plan.has_same_shape(plan.parse(plan_text)) {
    fail Refusal { reason: "once an edition has begun, only its commands and limits can change" }
  }

  log.record(:amended(PlanText { plan: plan_text }))
  io.write_stdout(display.outline(log.edition.board.plan))
  0
}

pub fn preview(desk: Desk) -> u8 {
  claim never uses journal.Pen.write
  claim never uses shell.settle

  io.write_stdout(display.preview(look(open_unchanged(desk), :whole_edition)))
  0
}

pub fn resume(desk: Desk, options: runner.Options, is_redo: Bool) -> u8 {
  // An unwind is never turned around without --redo.
  claim before journal.Pen.write(_, _, _) {
    is_redo or any open_unchanged(_) returned opened { opened.edition.direction is :finish }
  }

  var log = open_unchanged(desk)

  // After a crash during an unwind, "continue" could be meant as "go on unwinding".
  if log.edition.direction is :unwind and not is_redo {
    fail Refusal {
      reason: "this edition was being unwound, so `unwind` again, or `continue --redo` to make it",
    }
  }

  log.record(:chose(Chose { direction: :finish }))
  drive_and_report(edit log, options)
}

pub fn unwind(desk: Desk, options: runner.Options) -> u8 {
  var log = open_unchanged(desk)
  log.record(:chose(Chose { direction: :unwind }))
  drive_and_report(edit log, options)
}

fn position_of(plan: Plan, name: Str) -> Size {
  plan.position_of(name) else fail Refusal { reason: "the plan has no step named {name}" }
}

// A ruling is only taken once the step's processes are gone and its probe has had its say.
pub fn rule(desk: Desk, ruled: Ruled) -> u8 {
  var log = open_unchanged(desk)
  at = position_of(log.edition.board.plan, ruled.step)
  options = runner.Options { max_running: 1, stops_survivors: false }
  runner.drive(edit log, :examine(Set.of([at])), options)
  if not log.edition.board.allows(at, :rule(ruled.ruling)) {
    fail refusals.of_ruling(log.edition.board, at)
  }

  log.record(:ruled(ruled))
  io.write_stdout(closing_status(log))
  0
}

pub fn approve(desk: Desk, approved: Approved) -> u8 {
  // It runs nothing, not even a probe, and stops nothing.
  claim never uses shell.Shell

  var log = open_unchanged(desk)
  at = position_of(log.edition.board.plan, approved.step)
  if not log.edition.board.allows(at, :approve) { fail refusals.of_approval(log.edition.board, at) }
  log.record(:approved(approved))
  io.write_stdout(closing_status(log))
  0
}

pub fn by_hand(desk: Desk, work: ByHand) -> u8 {
  // It runs nothing, not even a probe, and stops nothing.
  claim never uses shell.Shell

  // All that it writes is the editor's word, which is on disk if it succeeds.
  claim before journal.Pen.write(_, entry, _) { entry.event == :by_hand(work) }
  claim if succeeds { journal.Pen.write returned _ }
  claim if fails Refusal(_) or fails journal.Unavailable(_) { journal.Pen.write never called }

  var log = open_unchanged(desk)
  at = position_of(log.edition.board.plan, work.step)
  if not log.edition.board.allows(at, :by_hand(work.state)) {
    fail refusals.of_work_by_hand(log.edition.board, at, work.state)
  }

  log.record(:by_hand(work))
  io.write_stdout(closing_status(log))
  0
}

fn positions_of(plan: Plan, names: [Text]) -> List<Size> {
  claim if succeeds {
    every at, step in plan.steps { result.has(at) == names.has(step.name) }
  }

  names.map(name => position_of(plan, name))
}

// An open journal, with the steps that a correction names and all those that it covers.
data Correction { log: Journal, named: List<Size>, covered: Set<Size> }

fn open_correction(desk: Desk, steps: [Text]) -> Correction {
  log = open_unchanged(desk)
  named = positions_of(log.edition.board.plan, steps)
  covered = log.edition.board.plan.covered_by(named)
  Correction { log, named, covered }
}

pub fn correct(desk: Desk, corrected: Corrected, options: runner.Options) -> u8 {
  // It begins no command for a step that it doesn't cover.
  claim before Journal.begin(_, at, _) {
    any positions_of(plan, names) returned named {
      names == corrected.steps and plan.covered_by(named).has(at)
    }
  }

  claim before positions_of(plan, _) {
    any open_unchanged(_) returned opened { plan == opened.edition.board.plan }
  }

  // Until its marks are on disk, it only probes.
  claim before Journal.begin(_, _, work) {
    work is :probe or Journal.record(_, :corrected(corrected)) returned _
  }

  var Correction { log, named, covered } = open_correction(desk, corrected.steps)
  runner.drive(edit log, :examine(covered), options)
  refusals.check_correction(log.edition.board, log.edition.direction, named)

  steps = schedule.to_redo(log.edition.board, covered)
  log.record(:corrected(corrected))
  runner.drive(edit log, :redo(steps), options)
  io.write_stdout("\n" + closing_status(log))

  // The marks made all of these stale, so one that's sound has been undone and done again.
  if steps.all(at => log.edition.board.is_sound(at)) { 0 } else { 1 }
}

pub fn preview_correction(desk: Desk, steps: [Text]) -> u8 {
  claim never uses journal.Pen.write
  claim never uses shell.settle

  Correction { log, named, covered } = open_correction(desk, steps)
  seen = look(log, :examine(covered))
  refusals.check_correction(seen.board, log.edition.direction, named)

  var marked = copy seen.board
  if not marked.mark(named) { panic("nothing was in the way") }
  forecast = schedule.forecast(marked, :finish, :redo(schedule.to_redo(seen.board, covered)))
  io.write_stdout(display.preview_of_correction(seen, forecast))
  0
}

const sample_plan: [u8] = embed "../sample/plan"
const sample_script: [u8] = embed "../sample/desk.sh"

pub fn sample(desk: Desk) -> u8 {
  io.make_folders(desk.folder)
  if not io.list_names(desk.folder).is_empty() {
    fail Refusal { reason: "{desk.folder.display()} isn't empty" }
  }

  io.save_new("{desk.folder}/desk.sh", sample_script)
  io.save_new(desk.plan_file(), sample_plan)
  check(desk)
}
