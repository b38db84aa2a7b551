// Finds and signals the processes of one command, wherever they've got to.
//
// A process ID can be reused, and a process can leave its group or clear its environment. So each
// command is given limits that are far beyond any machine and have its tag in the low bits.
// Everything that it starts inherits them, and anyone can read them in /proc/PID/limits.
import exec
import io
import unix
import ./entries { Tag }

const tagged_limits_start = 1 << 61

pub data Found { pid: Pid, start_time: Int, name: Text }

type Pid = Int where it > 1

// The limits that carry a tag. There are two, since a step or an operator may have a use for one.
table Carrier | resource: unix.Resource | heading: Str {
  file_size   | :file_size              | "Max file size"
  data_size   | :heap                   | "Max data size"
}

// An operator's own limit is left alone, and then it carries no tag.
pub fn limits_that_tag(tag: Tag) -> List<exec.ResourceLimit> {
  Carrier.all.filter_map(carrier => {
    :ok(soft, hard) = Process.resource_limit(carrier.resource) else return none
    if soft < tagged_limits_start or hard != unix.unlimited { return none }
    exec.ResourceLimit { resource: carrier.resource, soft: tagged_limits_start + tag, hard }
  })
}

fn has_tag(limits: Str, tag: Tag) -> Bool {
  limits.lines().any(line => Carrier.all.any(carrier => {
    soft = line.strip_prefix(carrier.heading)?.words().first() else return false
    soft.to_int() == tagged_limits_start + tag
  }))
}

// Returns none if it has ended, or if the system hides it, as it may another user's.
fn look_up(pid: Pid) -> Found? {
  match Machine.process(pid) {
    :ok(info) => {
      start_time = info.start_time else panic("Linux gives every process a start time")
      Found { pid, start_time, name: info.name }
    }
    :failed(:missing | :denied) => none
    :failed(reason) => fail io.error("/proc/{pid}", reason)
  }
}

fn is_tagged(pid: Pid, tag: Tag) -> Bool {
  limits = io.read_text("/proc/{pid}/limits") catch e {
    if e.reason is :missing | :denied or look_up(pid) is none { return false }
    fail e
  }

  has_tag(limits, tag)
}

pub fn tagged(tag: Tag) -> List<Found> {
  var all = List<Found>()
  for name in io.list_names("/proc") {
    pid = Pid.of(name.to_int() else continue) else continue
    if not is_tagged(pid, tag) { continue }

    // The tag is read again after the start time, in case the ID has just been reused.
    if look_up(pid) is some(found) and is_tagged(pid, tag) { all.push(found) }
  }

  all
}

// What /proc/PID/stat says of a process. One that has exited is listed until its parent reaps it.
pub data Status { pid: Int, parent: Int, group: Int, start_time: Int, has_exited: Bool }

fn parse_status(stat: Str) -> Status? {
  (before, after) = stat.cut_last(')')  // The name may have any characters.
  fields = (try after).words().list()
  thread_count = try fields.get(17)?.to_int()
  Status {
    pid: try before.cut(' ').0.to_int(),
    parent: try fields.get(1)?.to_int(),
    group: try fields.get(2)?.to_int(),
    start_time: try fields.get(19)?.to_int(),
    // It also shows as a zombie if only its first thread has exited.
    has_exited: fields[0] == "Z" and thread_count == 1,
  }
}

// Returns none if it has gone, or can't be examined.
fn status_of(pid: Int) -> Status? {
  stat = io.read("/proc/{pid}/stat") catch _ { return none }
  parse_status(stat.utf8_lossy())
}

// Whether a command's own process is seen to have exited. Its tracker leaves it unreaped for as
// long as anything that it started is left.
pub fn has_exited(pid: Int) -> Bool { status_of(pid) is some(status) and status.has_exited }

// Picks a command's own process from among all that it has started. It leads a group, and is its
// tracker's first child, since the rest are orphans that the tracker has adopted.
fn command_among(all: [Status], has_its_tag: fn(Int) -> Bool fails io.Error) -> Status? {
  leaders = all.filter(one => one.group == one.pid).sorted_by(one => (one.start_time, one.pid))
  for at, leader in leaders {
    if not has_its_tag(leader.pid) { continue }
    return if leaders[..at].any(elder => elder.parent == leader.parent) { none } else { leader }
  }

  none
}

fn is_tracker(pid: Int) -> Bool {
  words = io.read("/proc/{pid}/cmdline") catch _ { return false }
  words.starts_with("stet-exec")
}

// Returns none if there's no telling, as when it has lost its tag or its tracker.
pub fn command_of(tag: Tag) -> Status? {
  all = io.list_names("/proc").filter_map(name => status_of(try name.to_int()))
  command = try command_among(all, number => Pid.of(number) is some(pid) and is_tagged(pid, tag))
  if is_tracker(command.parent) { command } else { none }
}

// Looks at the same process again. Returns none if it has gone, or has lost its parent.
pub fn Status.refreshed(self) -> Status? {
  now = try status_of(@pid)
  if (now.start_time, now.parent) == (@start_time, @parent) { now } else { none }
}

// A process may have ended since it was found, or be beyond this user's reach. The caller looks
// again to see what's left.
pub fn signal_tagged(tag: Tag, signal: unix.SignalKind) {
  for found in tagged(tag) {
    _ = ProcessControl.signal_exact(found.pid, found.start_time, signal)
  }
}

test "only the command's own tag matches" {
  limits = """
    Max cpu time              unlimited            unlimited            seconds
    Max {each("file", "data")} size             2305843009213693959  unlimited            bytes
    """
  expect has_tag(limits, 7) and not has_tag(limits, 0) and not has_tag(limits, 70)
  expect not has_tag(limits.replace("2305843009213693959", each("unlimited", "7")), 7)
}

test "a process has only exited if it's a zombie with no threads left, whatever its name" {
  name = each("sh", "a) Z (b")
  state = each("Z", "S", "T")
  threads = each(1, 2)
  stat = "9 ({name}) {state} 7 9 5 0 -1 4194304 80 0 0 0 0 0 0 0 20 0 {threads} 0 1234 0 0\n"
  expect parse_status(stat) == Status {
    pid: 9,
    parent: 7,
    group: 9,
    start_time: 1234,
    has_exited: (state, threads) == ("Z", 1),
  }
}

test "an orphan is never taken for the command" {
  tracker = Status { pid: 70, parent: 1, group: 70, start_time: 5, has_exited: false }

  command = Status { ..tracker, pid: 71, parent: 70, group: 71 }

  // Process IDs may have wrapped around.
  (pid, start_time) = each((72, 5), (9, 6))
  orphan = Status { ..command, pid, group: pid, start_time, has_exited: each(false, true) }
  expect command_among([orphan, tracker, command], one => one != 70) == command
  expect command_among([orphan, tracker, command], one => one == pid) is none
}
