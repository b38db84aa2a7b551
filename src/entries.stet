// The journal's format. Each entry is one line: a CRC-32 in hex, a space, and the JSON it covers.
import crc
import json { Json }
import system
import ./board { Outcome, Ruling, Work }

// Entries are numbered from 1.
pub data Entry { number: Size, at: Moment, event: Event }

pub Entry is Json { is_saved = true }

pub type Event =
  | opened(PlanText)
  | amended(PlanText)
  | chose(Chose)
  | began(Began)
  | settling(Settling)
  | ended(Ended)
  | ruled(Ruled)

pub Event is Json { tag = :member("type") }

// The whole plan file, so that recovery never depends on a file that someone may have edited.
pub data PlanText { plan: Text }

pub type Direction = finish | unwind

pub data Chose { direction: Direction }

// Tells one command's processes from all others. It's small enough for any reader of JSON.
pub type Mark = Int where 0 <= it < mark_count
pub const mark_count = 1 << 53

pub data Began { step: Text, work: Work, mark: Mark }
pub data Settling { step: Text }
pub data Ended { step: Text, outcome: Outcome, note: Text }
pub data Ruled { step: Text, ruling: Ruling, editor: Text, reason: Text }

// The journal has something wrong with it that a crash can't explain.
pub data Damage { entry: Int, problem: Text }

pub Damage is Shown {
  fn text(self) -> LogLine {
    "the journal is damaged at entry {@entry}: {system.unquoted_line(@problem)}"
  }
}

const checksum_size = 8

fn checksum(body: [u8]) -> Text { Int(crc.crc32(0, body)).hex(checksum_size) }

pub fn Entry.line(self) -> Text {
  body = json.encode(self)
  "{checksum(body)} {body}\n"
}

fn checked_body(line: [u8]) -> [u8]? {
  (sum, some(body)) = line.cut(' ') else return none
  if sum == checksum(body).bytes { body } else { none }
}

// What follows an entry's checksum. JSON escapes the quotes in a text, so no line has it elsewhere.
const entry_opening = ` {"number":`

// Whether this could be what a crash left of one entry. It's more than one if it has a line break
// before its end, or if it has lost one and another entry opens in it.
fn is_one_entry(tail: [u8]) -> Bool {
  tail.find_or_end('\n') >= tail.size - 1
    and not tail[min(checksum_size + 1, tail.size)..].contains(entry_opening)
}

// `size` is where the last whole entry ends. Any bytes after that are a torn entry.
pub data Contents { entries: List<Entry> = [], size: Size = 0 }

// Each entry is flushed before the next is written, so a crash can only tear the last one. Nothing
// was done on the strength of that one, and it's left out.
pub fn read(journal: [u8]) -> Contents {
  var contents = Contents {}
  while journal[contents.size..].cut('\n') is (line, some(_)) {
    body = checked_body(line) else break
    number = contents.entries.size + 1
    entry = json.decode_saved<Entry>(body) catch e { fail Damage { entry: number, problem: "{e}" } }
    if entry.number != number {
      fail Damage { entry: number, problem: "it's out of sequence" }
    }

    contents.entries.push(entry)
    contents.size += line.size + 1
  }

  if not is_one_entry(journal[contents.size..]) {
    fail Damage { entry: contents.entries.size + 1, problem: "its checksum is wrong" }
  }

  contents
}
