// The journal's format. Each entry is one line: a CRC-32 in hex, a space, and the JSON it covers.
import crc
import json { Json }
import system
import ./board { Outcome, Ruling, Work }

// Entries are numbered from 1.
pub data Entry { number: Size, at: Moment, event: Event }

pub Entry is Json { is_saved = true }

pub type Event =
  | opened(PlanText)
  | amended(PlanText)
  | chose(Chose)
  | began(Began)
  | settling(Settling)
  | ended(Ended)
  | ruled(Ruled)

pub Event is Json { tag = :member("type") }

// The whole plan file, so that recovery never depends on a file that someone may have edited.
pub data PlanText { plan: Text }

pub type Direction = finish | unwind

pub data Chose { direction: Direction }

// Tells one command's processes from all others. It's small enough for any reader of JSON.
pub type Mark = Int where 0 <= it < mark_count
pub const mark_count = 1 << 53

pub data Began { step: Text, work: Work, mark: Mark }
pub data Settling { step: Text }
pub data Ended { step: Text, outcome: Outcome, note: Text }
pub data Ruled { step: Text, ruling: Ruling, editor: Text, reason: Text }

// The journal has something wrong with it that a crash can't explain.
pub data Damage { entry: Int, problem: Text }

pub Damage is Shown {
  fn text(self) -> LogLine {
    "the journal is damaged at entry {@entry}: {system.unquoted_line(@problem)}"
  }
}

fn checksum(body: [u8]) -> Text { Int(crc.crc32(0, body)).hex(8) }

pub fn Entry.line(self) -> Text {
  body = json.encode(self)
  "{checksum(body)} {body}\n"
}

fn checked_body(line: [u8]) -> [u8]? {
  (sum, some(body)) = line.cut(' ') else return none
  if sum == checksum(body).bytes { body } else { none }
}

// `size` is where the last whole entry ends. Any bytes after that are a torn entry.
pub data Contents { entries: List<Entry> = [], size: Size = 0 }

// Each entry is flushed before the next is written, so a crash can only tear the last one. Nothing
// was done on the strength of that one, and it's left out.
pub fn read(journal: [u8]) -> Contents {
  var contents = Contents {}, rest = journal, is_torn = false
  while rest.cut('\n') is (line, some(after)) {
    rest = after
    number = contents.entries.size + 1
    body = checked_body(line) else {
      is_torn = true
      continue
    }

    if is_torn {
      fail Damage { entry: number, problem: "its checksum is wrong" }
    }

    entry = json.decode_saved<Entry>(body) catch e { fail Damage { entry: number, problem: "{e}" } }
    if entry.number != number {
      fail Damage { entry: number, problem: "it's out of sequence" }
    }

    contents.entries.push(entry)
    contents.size = journal.size - rest.size
  }

  contents
}
