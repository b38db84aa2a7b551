// Hears a probe's answer. It comes down a pipe of that probe's own and never from a file, which
// others can write to or replace.
import net

// Enough of a probe's output to hold its answer, or its reason for having none.
const tail_bytes = 4096

// What a probe has printed on its standard output. Only `listen` adds to it.
pub type Heard { pub readonly size: Size = 0, tail: List<u8> = [] }

pub fn Heard.new() -> Heard { Heard {} }

fn Heard.add(edit self, bytes: [u8]) {
  @size += bytes.size
  @tail = copy (@tail + bytes.last_items(tail_bytes)).last_items(tail_bytes)
}

// Returns whether the pipe has ended. If this is interrupted, another call takes up where it left
// off.
pub fn Heard.listen(edit self, pipe: net.Conn) -> Bool {
  loop {
    bytes = pipe.next() catch _ { return false }
    @add(bytes else return true)
  }
}

pub fn Heard.last_line(self) -> List<u8> {
  match @tail.trim_end().cut_last('\n') {
    (_, some(line)) => copy line.trim()
    // With no line break in sight, a tail may be only the end of a longer line.
    (line, none) => if @size == @tail.size { copy line.trim() } else { [] }
  }
}
