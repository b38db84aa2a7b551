// What each command does. Each returns its exit code.
import io
import ./desk { Desk }
import ./display
import ./plan

pub fn check(desk: Desk) -> u8 {
  io.write_stdout(display.outline(plan.parse(io.read_text(desk.plan_file()))))
  0
}
