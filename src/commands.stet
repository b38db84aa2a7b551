// What each command does. Each returns its exit code.
import io
import ./desk { Desk }
import ./display
import ./journal
import ./plan
import ./runner

pub fn check(desk: Desk) -> u8 {
  io.write_stdout(display.outline(plan.parse(io.read_text(desk.plan_file()))))
  0
}

pub fn run(desk: Desk, options: runner.Options) -> u8 {
  plan_text = io.read_text(desk.plan_file())
  _ = plan.parse(plan_text)  // A plan with a mistake mustn't begin a journal.
  var log = journal.create(desk, plan_text)
  runner.drive(edit log, options)
  if log.edition.board.states.all(state => state is :done) { 0 } else { 1 }
}
