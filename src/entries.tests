fn numbered(events: [Event]) -> List<Entry> {
  List.filled_by(events.size, at => Entry { number: at + 1, at: Moment.epoch(), event: events[at] })
}

fn written(entries: [Entry]) -> List<u8> {
  entries.map(entry => entry.line()).join("").into_bytes()
}

fn three_entries() -> List<Entry> {
  numbered([
    :opened(PlanText { plan: "edition: Courier\n" }),
    :began(Began { step: "ads", work: :do, tag: 7 }),
    :ended(Ended { step: "ads", outcome: :failed, note: "exit code 3" }),
  ])
}

// The checksum is from Python's zlib.
test "an entry is a checksum and a line of JSON" {
  expect three_entries()[1].line()
    == `66b879b0 {"number":2,"at":"1970-01-01T00:00:00.000Z","event":{"type":"began","step":"ads","work":"do","mark":7}}`
      + "\n"
}

test "an older version's entry still reads, though it doesn't say where its command was begun" {
  line = `66b879b0 {"number":2,"at":"1970-01-01T00:00:00.000Z","event":{"type":"began","step":"ads","work":"do","mark":7}}`
  entries = three_entries()[..2]
  expect read(concat([written(entries[..1]), line, "\n"])).entries == entries
}

test "a journal that's cut anywhere reads as the entries that are whole" (
  events: List<Event>,
  cut: u16,
) {
  entries = numbered(events)
  bytes = written(entries)
  expect read(bytes) == Contents { entries, size: bytes.size }

  kept = bytes[..Int(cut) % (bytes.size + 1)]
  whole = entries[..kept.count(byte => byte == '\n')]
  expect read(kept) == Contents { entries: whole, size: written(whole).size }
}

test "whatever is left in the last entry, the others are read, unless it's more than one" (
  junk: List<u8>,
) {
  entries = three_entries()
  before = written(entries[..2])
  last = written(entries[2..])
  torn = concat([before, last[..20], junk, last[20..last.size - 2], "\n"])
  if junk.has('\n') or junk.contains(` {"number":`) {
    expect read(torn) fails Damage { entry: 3, .. }
  } else {
    expect read(torn) == Contents { entries: entries[..2], size: before.size }
  }
}

test "a power cut may zero any part of the last entry, even one that quotes another" {
  quoted = three_entries()[1].line()
  entries = numbered([:opened(PlanText { plan: "" }), :amended(PlanText { plan: quoted })])
  before = written(entries[..1])
  var bytes = written(entries)
  start = each(before.size..bytes.size)
  for at in start..min(start + each(1, 30, 512), bytes.size) { bytes[at] = 0 }
  expect read(bytes) == Contents { entries: entries[..1], size: before.size }
}

test "a changed byte in an earlier entry is damage, and not a torn end" {
  entries = three_entries()
  var bytes = written(entries)
  bytes[each(0..written(entries[..2]).size)] ^= 1
  expect read(bytes) fails Damage { problem: "its checksum is wrong", .. }
}

test "a bad line is damage whatever follows it, even if that's bad or torn too" {
  lines = three_entries().map(entry => entry.line())
  first_bad = each(0, 1)
  var bytes = lines[..first_bad].join("").into_bytes()
  for line in lines[first_bad..] { bytes.extend("x" + line[1..]) }
  bytes.truncate(bytes.size - each(0, 1, lines[2].size - 1))
  expect read(bytes) fails Damage { entry: first_bad + 1, problem: "its checksum is wrong" }
}

test "entries that have lost the line breaks between them aren't one torn entry" {
  entries = three_entries()
  var bytes = written(entries)
  for at in each(5, written(entries[..2]).size - 1)..written(entries[..2]).size { bytes[at] = 0 }
  expect read(bytes) fails Damage { problem: "its checksum is wrong", .. }
}

test "a missing or repeated entry is damage" {
  [first, second, third] = three_entries() else panic("there are three")
  expect read(written([first, third])) fails Damage { entry: 2, .. }
  expect read(written([first, second, second])) fails Damage { entry: 3, .. }
}

test "a whole entry that this version doesn't know is refused, and not dropped" {
  body = `{"number":1,"at":"2027-01-06T21:00:00Z","event":{"type":"future"}}`
  expect read("{checksum(body)} {body}\n") fails Damage { entry: 1, .. }
}
