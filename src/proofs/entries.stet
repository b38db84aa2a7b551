// Lemmas about the journal's lines.
part of entries

// Adding the next entry's line to a journal adds that entry, and changes no other.
pub proof fn one_more(bytes: [u8], entries: [Entry], added: [u8], entry: Entry) {
  require spells(bytes, entries), spells_one(added, entry), entry.number == entries.size + 1
  claim spells(bytes + added, entries + [entry])

  lines_join(bytes, added)
}

// A line that isn't finished adds no entry.
pub proof fn half_a_line(bytes: [u8], entries: [Entry], torn: [u8]) {
  require spells(bytes, entries), not torn.has('\n')
  claim has_entries(bytes + torn, entries)

  lines_join(bytes, torn)
}

proof fn lines_join(bytes: [u8], more: [u8]) {
  require unfinished_line(bytes).is_empty()
  claim (bytes + more).parts('\n')
    == bytes.parts('\n')[..bytes.parts('\n').size - 1] + more.parts('\n')
  decreases bytes.size

  if bytes.cut('\n') is (first, some(rest)) { lines_join(rest, more) }
}
