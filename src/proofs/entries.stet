// Lemmas about the journal's lines.
part of entries

// Adding the next entry's line to a journal adds that entry, and changes no other.
pub proof fn one_more(bytes: [u8], entries: [Entry], added: [u8], entry: Entry) {
  require spells(bytes, entries), spells_one(added, entry), entry.number == entries.size + 1
  claim spells(bytes + added, entries + [entry])

  spec line = added[..added.size - 1]
  prove added == line + ['\n']
  one_more_line(bytes, line)
}

proof fn one_more_line(bytes: [u8], line: [u8]) {
  require unfinished_line(bytes).is_empty(), not line.has('\n')
  claim (bytes + (line + ['\n'])).parts('\n')
    == bytes.parts('\n')[..bytes.parts('\n').size - 1] + [line, []]
  decreases bytes.size

  cut_is(bytes, '\n')
  if bytes.cut('\n') is (first, some(rest)) {
    parts_join(first, '\n', rest)
    one_more_line(rest, line)
    prove bytes + (line + ['\n']) == first + ['\n'] + (rest + (line + ['\n']))
    parts_join(first, '\n', rest + (line + ['\n']))
  } else {
    parts_one(bytes, '\n')
    prove bytes + (line + ['\n']) == line + ['\n'] + []
    parts_join(line, '\n', [])
  }
}
