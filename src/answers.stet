// Hears a probe's answer. It comes down a pipe of that probe's own and never from a file, which
// others can write to or replace.
import exec
import net
import tasks
import ./outputs { max_output_bytes, relay_patience }

// Enough of a probe's output to hold its answer, or its reason for having none.
const tail_bytes = 4096

// What a probe has printed on its standard output. Only `listen` adds to it.
pub type Heard { pub readonly size: Size = 0, tail: List<u8> = [] }

fn Heard.new() -> Heard { Heard {} }

fn Heard.add(edit self, bytes: [u8]) {
  @size += bytes.size
  @tail = copy (@tail + bytes.last_items(tail_bytes)).last_items(tail_bytes)
}

// Returns whether the pipe has ended. If this is interrupted, another call takes up where it left
// off.
fn Heard.listen(edit self, pipe: net.Conn) -> Bool {
  loop {
    bytes = pipe.next() catch _ { return false }
    @add(bytes else return true)
  }
}

fn Heard.last_line(self) -> List<u8> {
  match @tail.trim_end().cut_last('\n') {
    (_, some(line)) => copy line.trim()
    // With no line break in sight, a tail may be only the end of a longer line.
    (line, none) => if @size == @tail.size { copy line.trim() } else { [] }
  }
}

// Returns none if the probe printed too much to have an answer.
pub fn Heard.answer(self) -> List<u8>? {
  if @size <= max_output_bytes { @last_line() } else { none }
}

// A second relay, which a probe's standard output goes through first. It sends a copy down `pipe`.
pub type Tap { pub readonly relay: exec.ChildId, pipe: net.Conn, heard: Heard }

// Returns the tap and the pipe that feeds it. What it's fed also goes on to `output`.
pub fn start_tap(output: net.Conn) -> (Tap, net.Conn) {
  (relay, input) = outputs.start_relay(output, :pipe)
  echo = Exec.stream(relay, :error) else panic("its error stream is a pipe")
  (Tap { relay, pipe: echo.into_owner(), heard: Heard.new() }, input)
}

// Keeps the pipe from filling up while the probe runs.
pub fn Tap.listen(edit self) { _ = @heard.listen(@pipe) }

// Gives up on the answer, and lets the rest of the output go on to the file.
pub fn Tap.hang_up(self) { Net.close(@pipe) }

// Returns all that a probe printed on its standard output, or none if some may be missing.
pub fn finish_tap(take tap: Tap?, patience: Duration) -> Heard? {
  claim before Heard.listen(_, pipe) { tap is some(given) and pipe.id() == given.pipe.id() }
  claim if result is not none {
    tap is some(given)
      and Heard.listen returned true
      and exec.wait_for_end(given.relay) returned :exited(0)
  }

  var Tap { relay, pipe, heard } = try tap
  is_over = tasks.limit_waits(patience, () => heard.listen(pipe))
  _ = take pipe  // If it filled up, the rest of the output would never reach the file.
  end = tasks.limit_waits(relay_patience, () => exec.wait_for_end(relay))
  if is_over and end is :exited(0) { heard } else { none }
}
