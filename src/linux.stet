// Runs a step's commands as real processes.
import exec
import io
import tasks
import ./desk { Desk }
import ./edition { Attempt }
import ./endings
import ./journal { Ticket }
import ./shell { Ending, Report, Shell }

// How long a command has to clean up, between SIGTERM and SIGKILL.
pub const grace = 3s

// Enough of a probe's output to hold its answer, or its reason for having none.
const tail_bytes = 4096

pub data Linux {}

pub Linux is Shell {
  fn run(self, desk: Desk, ticket: Ticket) -> Shell.run {
    report = run_attempt(desk, ticket.attempt) catch e { :unsettled("{e}") }
    :ok(report)
  }
}

fn start_options(desk: Desk, attempt: Attempt) -> exec.Start {
  exec.Start {
    output: :file(desk.output_file(attempt), :append),
    error: :same_as_output,
    folder: desk.folder,
    env: [exec.Variable { name: "EDITION_STEP", value: attempt.step }],
    // A tree ends only when all that the command started has, even what left its process group.
    group: :tree(0s),
    ends_group: :after(grace),
  }
}

fn last_line(file: io.File) -> List<u8> {
  size = file.size()
  start = max(size - tail_bytes, 0)
  tail = file.read_exact(start, size - start) else fail file.error(:changed)
  match tail.trim_end().cut_last('\n') {
    (_, some(line)) => copy line.trim()
    // With no line break in sight, a tail may be only the end of a longer line.
    (line, none) => if start == 0 { copy line.trim() } else { [] }
  }
}

fn run_attempt(desk: Desk, attempt: Attempt) -> Report {
  output = io.open_to_write(desk.output_file(attempt))
  result = exec.run(
    exec.any_program("/bin/sh", ["-c", "--", attempt.command]),
    start_options(desk, attempt),
    timeout: attempt.limit,
    stop: exec.StopOptions { grace },
  ) catch e {
    e.result
  }

  if tasks.is_canceled() { return :unsettled("the runner was interrupted") }
  answer = if attempt.work is :probe { last_line(output) } else { [] }
  :ended(endings.ending_of(attempt, result, answer))
}
