fn last_line_of(output: [u8]) -> List<u8> {
  var heard = Heard.new()
  heard.add(output)
  heard.last_line()
}

test "a probe's answer is its whole last line" {
  expect last_line_of(each("done", "done\n", "looking\n done\r\n\n")) == "done"
  expect last_line_of("done\nwarning: stale mount\n") == "warning: stale mount"
  expect last_line_of("chatter\n".repeat(9000) + "not-done\n") == "not-done"
  expect last_line_of("") == ""
}

test "the end of a line is never taken for an answer" {
  expect last_line_of("not-done" + " ".repeat(tail_bytes - 4)) == ""
}

test "the pieces that output arrives in make no difference" (pieces: List<(List<u8>, u8)>) {
  var heard = Heard.new(), whole = List<u8>()
  for (bytes, blanks) in pieces {
    piece = concat([bytes, " ".repeat(Int(blanks) * 20)])
    heard.add(piece)
    whole.extend(piece)
  }

  expect heard.last_line() == last_line_of(whole) and heard.size == whole.size
}
