// The journal's format. Each entry is one line: a CRC-32 in hex, a space, and the JSON it covers.
part proofs/entries

import crc
import json { Json }
import system
import ./board { Outcome, Ruling, StateLeft, Work }
import ./folders { FolderId }

// Entries are numbered from 1.
pub data Entry { number: Size, at: Moment, event: Event }

pub Entry is Json { is_saved = true }

pub type Event =
  | opened(PlanText)
  | amended(PlanText)
  | chose(Chose)
  | began(Began)
  | settling(Settling)
  | ended(Ended)
  | ruled(Ruled)
  | approved(Approved)
  | corrected(Corrected)
  | by_hand(ByHand)

pub Event is Json { tag = :member("type") }

// The whole plan file, so that recovery never depends on a file that someone may have edited.
pub data PlanText { plan: Text }

pub type Direction = finish | unwind

pub data Chose { direction: Direction }

// Tells one command's processes from all others. It's small enough for any reader of JSON.
pub type Tag = Int where 0 <= it < tag_count
pub const tag_count = 1 << 53

// `folder` is where the command was begun, which older versions didn't record.
pub data Began { step: Text, work: Work, tag: Tag, folder: FolderId? = none }

pub Began is Json { tag as "mark" }  // That's its name in every journal that has been written.

pub data Settling { step: Text }
pub data Ended { step: Text, outcome: Outcome, note: Text }
pub data Ruled { step: Text, ruling: Ruling, editor: Text, reason: Text }
pub data Approved { step: Text, editor: Text }

// One entry has all the steps that were named, so that a crash can't leave only some marked.
pub data Corrected { steps: List<Text>, editor: Text, reason: Text }

// The editor did or undid a step, and left it in that state.
pub data ByHand { step: Text, state: StateLeft, editor: Text, reason: Text }

// The journal has something wrong with it that a crash can't explain.
pub data Damage { entry: Int, problem: Text }

pub Damage is Shown {
  fn text(self) -> LogLine {
    "the journal is damaged at entry {@entry}: {system.unquoted_line(@problem)}"
  }
}

const checksum_size = 8

fn checksum(body: [u8]) -> Text { Int(crc.crc32(0, body)).hex(checksum_size) }

// Whether `line`, which is without its line break, has the right checksum and stands for `entry`.
spec fn is_line_of(line: [u8], entry: Entry) -> Bool {
  not line.has('\n')
    and line.cut(' ') is (sum, some(body))
    and sum == Int(crc.crc32_of(0, body)).hex(8)
    and is_utf8(json.unmarked(body))
    and json.means_as_saved(json.unmarked(body), entry)
}

// Whether the lines of `bytes` that have a line break are just these entries, numbered from 1.
pub spec fn has_entries(bytes: [u8], entries: [Entry]) -> Bool {
  lines = bytes.parts('\n')
  lines.size == entries.size + 1
    and every at, entry in entries { entry.number == at + 1 and is_line_of(lines[at], entry) }
}

spec fn unfinished_line(bytes: [u8]) -> [u8] { bytes.parts('\n').last() else [] }

// Whether `bytes` are these entries and nothing else.
pub spec fn spells(bytes: [u8], entries: [Entry]) -> Bool {
  has_entries(bytes, entries) and unfinished_line(bytes).is_empty()
}

// Whether `bytes` are this entry's line, with its line break.
pub spec fn spells_one(bytes: [u8], entry: Entry) -> Bool {
  bytes.last() == '\n' and is_line_of(bytes[..bytes.size - 1], entry)
}

pub fn Entry.line(self) -> Text {
  claim spells_one(result, self)

  body = json.encode(self)
  "{checksum(body)} {body}\n"
}

fn checked_body(line: [u8]) -> [u8]? {
  (sum, some(body)) = line.cut(' ') else return none
  if sum == checksum(body).bytes { body } else { none }
}

// What follows an entry's checksum. JSON escapes the quotes in a text, so no line has it elsewhere.
const entry_opening = ` {"number":`

// Whether this could be what a crash left of one entry. It's more than one if it has a line break
// before its end, or if it has lost one and another entry opens in it.
fn is_one_entry(tail: [u8]) -> Bool {
  tail.find_or_end('\n') >= tail.size - 1
    and not tail[min(checksum_size + 1, tail.size)..].contains(entry_opening)
}

// `size` is where the last whole entry ends. Any bytes after that are a torn entry.
pub data Contents { entries: List<Entry> = [], size: Size = 0 }

// Each entry is flushed before the next is written, so a crash can only tear the last one. Nothing
// was done on the strength of that one, and it's left out.
pub fn read(journal: [u8]) -> Contents {
  // It returns only what the journal says, and leaves out one line at most.
  claim if succeeds {
    result.size <= journal.size
      and spells(journal[..result.size], result.entries)
      and every at in result.size..journal.size - 1 { journal[at] != '\n' }
  }

  // What was written is read back, and half a line after it can't change that into anything else.
  claim every written: List<Entry> {
    if spells(journal, written) { succeeds }
  }

  claim every written: List<Entry> {
    if has_entries(journal, written) and succeeds { result.entries == written }
  }

  var contents = Contents {}
  while journal[contents.size..].cut('\n') is (line, some(_)) {
    invariant contents.size <= journal.size and spells(journal[..contents.size], contents.entries)
    invariant journal.parts('\n')
      == journal[..contents.size].parts('\n')[..contents.entries.size]
        + journal[contents.size..].parts('\n')
    invariant every written: List<Entry> {
      if has_entries(journal, written) { contents.entries.is_prefix_of(written) }
    }

    proof cut_is(journal[contents.size..], '\n')
    proof parts_join(line, '\n', journal[contents.size + line.size + 1..])
    prove journal.parts('\n')[contents.entries.size] == line
    body = checked_body(line) else break
    number = contents.entries.size + 1
    entry = json.decode_saved<Entry>(body) catch e { fail Damage { entry: number, problem: "{e}" } }
    if entry.number != number {
      fail Damage { entry: number, problem: "it's out of sequence" }
    }

    proof lines_join(journal[..contents.size], line + ['\n'])
    proof parts_join(line, '\n', [])
    prove line + ['\n'] == line + ['\n'] + []
    proof one_more(journal[..contents.size], contents.entries, line + ['\n'], entry)
    prove journal[..contents.size + line.size + 1] == journal[..contents.size] + (line + ['\n'])
    contents.entries.push(entry)
    contents.size += line.size + 1
  }

  if not is_one_entry(journal[contents.size..]) {
    fail Damage { entry: contents.entries.size + 1, problem: "its checksum is wrong" }
  }

  contents
}
