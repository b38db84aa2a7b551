// Keeps what a command prints. It goes down a pipe to a relay, which is a process that writes it to
// the output file. The lock on that file shows that the command may still be running.
import exec
import io
import net
import system
import tasks
import unix
import ./desk { Desk }
import ./edition { Attempt }

// An output file keeps this much, and a probe that prints more has no answer.
pub const max_output_bytes = 100 << 20

// Anyone may read and write, as far as the umask allows.
const new_file_mode = 0o666

// Copies its input to its output and its error stream, until the input ends. The command would die
// of SIGPIPE without it, so it ignores signals, and tee goes on while it can write to either.
//
// The error stream is moved to file 3 so that tee's own complaints can be thrown away, and never
// pass for a probe's answer. tee only takes a file by name, and /proc/self/fd/3 is that one's.
const relay_script = """
  trap '' HUP INT QUIT PIPE TERM XFSZ
  PATH=/usr/bin:/bin:$PATH
  exec tee /proc/self/fd/3 3>&2 2> /dev/null
  """

// How long the relay is waited for, once its command has ended.
pub const relay_patience = 3s

// Empties the output file, and returns a stream that appends to it and has its lock.
pub fn open_output(desk: Desk, attempt: Attempt) -> net.Conn {
  path = desk.output_file(attempt)
  file = io.open_to_write(path)  // This makes its name durable.
  appending = match FileControl.open_append(:path(path), new_file_mode) {
    :ok(handle) => io.File.of(handle, file.name)
    :failed(reason) => fail file.error(reason)
  }

  _ = desk.open_folder(attempt)  // Another edition's file mustn't be emptied.
  appending.lock(0s)
  file.resize(0)  // It may have an earlier preview's output.
  match Exec.from_file_at_end(appending.handle) {
    :ok(stream) => stream
    :failed(reason) => fail file.error(reason)
  }
}

// The system refuses a relay's writes past the limit, so that holds with no runner. An operator's
// lower limit stays.
fn output_limit() -> exec.ResourceLimit {
  match unix.Process.resource_limit(:file_size) {
    :ok(soft, hard) => exec.ResourceLimit {
      resource: :file_size,
      soft: min(soft, max_output_bytes),
      hard,
    }
    :failed(reason) => fail reason
  }
}

// A command prints to a pipe, since opening /dev/stderr would empty a file. The relay at the other
// end has no tag, and is outside the command's tree and this program's session. So whatever stops
// either of those leaves it to pass on the last of the output.
//
// Returns the relay and the pipe that feeds it. A `second_copy` that's discarded still keeps the
// relay reading once `output` takes no more.
pub fn start_relay(output: net.Conn, second_copy: exec.Stdio) -> (exec.ChildId, net.Conn) {
  claim before exec.start_detached(_, start) {
    start.limits is [limit] and limit.resource is :file_size and limit.soft <= 104_857_600
  }

  (read_end, write_end) = match Exec.pipe() {
    :ok(from, to) => (from, to)
    :failed(reason) => fail reason
  }

  started = exec.start_detached(exec.any_program("/bin/sh", ["-c", relay_script]), exec.Start {
    input: :conn(read_end.id()),
    output: :conn(output.id()),
    error: second_copy,
    group: :new_session,
    limits: [output_limit()],
  })

  match started {
    :started(child) => (child, write_end)
    :not_runnable => fail system.FsError.invalid
    :failed(reason) => fail reason
  }
}

// Returns whether the relay has ended, having written all that it was given. A late one is left to
// go on, since a process outside the tree may have been handed the command's output.
pub fn finish_relay(relay: exec.ChildId?, patience: Duration) -> Bool {
  claim if result {
    relay is some(child) and exec.wait_for_end(child) returned :exited(0)
  }

  child = relay else return false
  tasks.limit_waits(patience, () => exec.wait_for_end(child)) is :exited(0)
}

fn is_output_full(desk: Desk, attempt: Attempt) -> Bool {
  claim if succeeds and result {
    any io.stat(_) returned some(found) { found.size >= 104_857_600 }
  }

  io.stat(desk.output_file(attempt)) is some(output) and output.size >= max_output_bytes
}

// How much of what a command printed is known to be in its output file.
pub type Kept = all | cut_short | unknown

// What the file alone shows, which is all that a recovery has to go by.
pub fn kept_in_file(desk: Desk, attempt: Attempt) -> Kept {
  if is_output_full(desk, attempt) { :cut_short } else { :unknown }
}

// Waits that long for the relay that writes a command's output file.
pub fn finish(desk: Desk, attempt: Attempt, writer: exec.ChildId?, patience: Duration) -> Kept {
  if finish_relay(writer, patience) { :all } else { kept_in_file(desk, attempt) }
}

// Waits that long for the lock to be released.
pub fn is_output_locked(desk: Desk, attempt: Attempt, patience: Duration = 0s) -> Bool {
  // A file that can't be examined isn't taken to be free.
  claim if succeeds and not result {
    io.File.lock returned _ or io.open failed io.Error { reason: :missing, .. }
  }

  output = io.open(desk.output_file(attempt)) catch io.Error { reason: :missing, .. } {
    return false
  }

  output.lock(patience, shared: true) catch io.Error { reason: :busy, .. } { return true }
  false
}
