// Starts a command and watches it to its end. A command's tree is all that it starts, and a process
// of the runtime's, called the tracker, keeps track of that.
import exec
import io
import net
import tasks
import ./answers { Tap }
import ./desk { Desk }
import ./edition { Attempt }
import ./endings
import ./folders
import ./outputs
import ./processes

// How long a command has to clean up, between SIGTERM and SIGKILL.
pub const grace = 3s

// How long what a command leaves in the background has to end by itself.
pub const leftover_patience = 3s

// Where a command finds the lock on its output file. It's above those that shell scripts use.
const lock_fd = 100

// The processes that pass on what a command prints, if they were started. Only a probe has a tap.
pub data Relays { writer: exec.ChildId? = none, tap: Tap? = none }

// How a command ended. Its relays may not have finished.
pub data Ran { run: exec.RunResult, relays: Relays }

fn start_options(attempt: Attempt) -> exec.Start {
  // If the runner dies, work that changes things gets a harmless signal in place of SIGKILL, so
  // that it can finish. The tree still kills it one time limit later, if nobody has settled it.
  outlives_runner = attempt.work is not :probe
  exec.Start {
    env: [exec.Variable { name: "EDITION_STEP", value: attempt.step }],
    limits: processes.limits_that_tag(attempt.tag),
    // A tree ends only when all that the command started has, even what left its process group.
    group: :tree(leftover_patience),
    ends_group: :after(if outlives_runner { attempt.limit } else { grace }),
    parent_death_signal: if outlives_runner { :cont } else { none },
  }
}

// The command starts in that very folder, whatever has its name by then.
fn start_in(folder: io.File, command: Str, options: exec.Start) -> exec.StartResult {
  // `in_folder` holds two open files until its task ends, so it gets a task of its own.
  (_, started) = tasks.all(
    () => {},
    () => {
      pinned = options.in_folder(folder.handle) catch e { return exec.StartResult.failed(e) }
      exec.start(exec.any_program("/bin/sh", ["-c", "--", command]), pinned)
    },
  )

  started
}

// The output file is locked, and the command's tree is handed that lock as a spare file. So the
// file stays locked for as long as the tree lasts, even if this program doesn't. Many programs
// close their spare files, but the relay has the lock too, for as long as any of them can print.
fn start_in_tree(desk: Desk, attempt: Attempt) -> (exec.StartResult, Relays) {
  // Only the relays are detached.
  claim before exec.start(_, start) {
    if not start.is_detached_ {
      io.File.lock returned _
        and start.group is :tree(_)
        and any processes.limits_that_tag(tag) returned limits {
          tag == attempt.tag and limits == start.limits
        }
    }
  }

  // It starts in the folder that its ticket names.
  claim before start_in(place, _, _) {
    any folders.reopen(_, id) returned opened { attempt.folder == id and identical(opened, place) }
  }

  folder = desk.open_folder(attempt)
  lock = outputs.open_output(desk, attempt)
  (writer, pipe) = outputs.start_relay(lock, :discard) catch e { return (:failed(e), Relays {}) }

  var relays = Relays { writer }, tapped: net.Conn? = none
  if attempt.work is :probe {
    (tap, input) = answers.start_tap(pipe) catch e { return (:failed(e), relays) }
    relays.tap = tap
    tapped = input
  }

  command = start_in(folder, attempt.command, exec.Start {
    ..start_options(attempt),
    output: :conn(tapped?.id() else pipe.id()),
    error: :conn(pipe.id()),
    extra_fds: [lock.id()],
    first_extra_fd: lock_fd,
  })

  (command, relays)
}

// Waits for a command's tree to empty. Any status but `exited` or `killed` means that it hasn't.
fn wait_for_tree(child: exec.Child, limit: Duration) -> exec.RunResult {
  claim if result.status is :exited(0) and result.complete {
    Exec.wait returned :exited(0) and Exec.killed_leftovers returned false
  }

  Exec.defer_reaping(child, true)
  status: exec.ExitStatus = match tasks.limit_waits(limit, () => Exec.wait(child)) {
    :exited(code) => :exited(code)
    :killed(signal) => :killed(signal)
    :stopped(_) => :needs_terminal  // With reaping deferred, no other pause is reported.
    else => if tasks.is_canceled() { :canceled } else { :timed_out }
  }

  exec.RunResult { status, complete: status is :exited(_) and not Exec.killed_leftovers(child) }
}

// Listens to a command until it ends, and stops it if it's out of time or this task is canceled.
fn watch(child: exec.Child, attempt: Attempt, edit tap: Tap?) -> exec.RunResult {
  claim before wait_for_tree(_, limit) { limit == attempt.limit }
  claim if endings.is_clean(result) {
    any wait_for_tree(_, _) returned run { endings.is_clean(run) }
  }

  run = tasks.cancel_when_with(
    edit tap,
    () => wait_for_tree(child, attempt.limit),
    meanwhile => {
      if edit meanwhile is some(open) { open.listen() }
      _ = tasks.sleep(forever)
    },
  )

  if run.status is :exited(_) | :killed(_) { return run }
  if tap is some(open) { open.hang_up() }  // A full pipe would hold up its last words.
  has_only_leftovers = run.status is :timed_out and processes.has_exited(Exec.pid(child))
  deadline = Clock.monotonic() + grace
  end = exec.stop(child, :term, grace)

  // The command itself was in time, so it only overran if what it left had to be killed.
  if not has_only_leftovers or Clock.monotonic() >= deadline { return run }
  match end {
    :exited(code) => exec.RunResult { status: :exited(code), complete: false }
    :killed(signal) => exec.RunResult { status: :killed(signal) }
    :gone | :timed_out => run
  }
}

pub fn run_in_tree(desk: Desk, attempt: Attempt) -> Ran {
  claim before start_in_tree(_, started) { started == attempt and start_in_tree never called }
  claim before watch(_, watched, _) { watched == attempt }

  var (command, relays) = start_in_tree(desk, attempt)
  run = match command {
    :started(child) => watch(child, attempt, edit relays.tap)
    :not_runnable => exec.RunResult { status: :not_runnable }
    :failed(reason) => exec.RunResult { status: :failed(reason) }
  }

  Ran { run, relays }
}
