// Finds and signals the processes of one command, wherever they've got to.
//
// A process ID can be reused, and a process can leave its group or clear its environment. So each
// command is given limits that are far beyond any machine and have its mark in the low bits.
// Everything that it starts inherits them, and anyone can read them in /proc/PID/limits.
import exec
import io
import unix
import ./entries { Mark }

const marked_limits_start = 1 << 61

pub data Found { pid: Pid, start_time: Int, name: Text }

type Pid = Int where it > 1

// The limits that carry a mark. There are two, since a step or an operator may have a use for one.
table Carrier | resource: unix.Resource | heading: Str {
  file_size   | :file_size              | "Max file size"
  data_size   | :heap                   | "Max data size"
}

// An operator's own limit is left alone, and then it carries no mark.
pub fn limits_that_mark(mark: Mark) -> List<exec.ResourceLimit> {
  Carrier.all.filter_map(carrier => {
    :ok(soft, hard) = Process.resource_limit(carrier.resource) else return none
    if soft < marked_limits_start or hard != unix.unlimited { return none }
    exec.ResourceLimit { resource: carrier.resource, soft: marked_limits_start + mark, hard }
  })
}

fn has_mark(limits: Str, mark: Mark) -> Bool {
  limits.lines().any(line => Carrier.all.any(carrier => {
    soft = line.strip_prefix(carrier.heading)?.words().first() else return false
    soft.to_int() == marked_limits_start + mark
  }))
}

// Returns none if it has ended, or if the system hides it, as it may another user's.
fn look_up(pid: Pid) -> Found? {
  match Machine.process(pid) {
    :ok(info) => {
      start_time = info.start_time else panic("Linux gives every process a start time")
      Found { pid, start_time, name: info.name }
    }
    :failed(:missing | :denied) => none
    :failed(reason) => fail io.error("/proc/{pid}", reason)
  }
}

fn is_marked(pid: Pid, mark: Mark) -> Bool {
  limits = io.read_text("/proc/{pid}/limits") catch e {
    if e.reason is :missing | :denied or look_up(pid) is none { return false }
    fail e
  }

  has_mark(limits, mark)
}

pub fn marked(mark: Mark) -> List<Found> {
  var all = List<Found>()
  for name in io.list_names("/proc") {
    pid = Pid.of(name.to_int() else continue) else continue
    if not is_marked(pid, mark) { continue }

    // The mark is read again after the start time, in case the ID has just been reused.
    if look_up(pid) is some(found) and is_marked(pid, mark) { all.push(found) }
  }

  all
}

// A process may have ended since it was found, or be beyond this user's reach. The caller looks
// again to see what's left.
pub fn signal_marked(mark: Mark, signal: unix.SignalKind) {
  for found in marked(mark) {
    _ = ProcessControl.signal_exact(found.pid, found.start_time, signal)
  }
}

test "only the command's own mark matches" {
  limits = """
    Max cpu time              unlimited            unlimited            seconds
    Max {each("file", "data")} size             2305843009213693959  unlimited            bytes
    """
  expect has_mark(limits, 7) and not has_mark(limits, 0) and not has_mark(limits, 70)
  expect not has_mark(limits.replace("2305843009213693959", each("unlimited", "7")), 7)
}
