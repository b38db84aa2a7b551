import system { FakeDisk }

with Fs, Disk, FileInfo, FileControl = FakeDisk.new()

fn last_line_of(output: Str) -> List<u8> {
  io.save("output", output)
  last_line(io.open("output"))
}

test "a probe's answer is its whole last line" {
  expect last_line_of(each("done", "done\n", "looking\n done\r\n\n")) == "done"
  expect last_line_of("done\nwarning: stale mount\n") == "warning: stale mount"
  expect last_line_of("chatter\n".repeat(9000) + "not-done\n") == "not-done"
  expect last_line_of("") == ""
}

test "the end of a line is never taken for an answer" {
  expect last_line_of("not-done" + " ".repeat(tail_bytes - 4)) == ""
}
