// Kills the runner, cuts the power and fails the disk at each file operation, in a run and in each
// kind of recovery. The pressroom fails the test if a command ever does harm.
import server/scenarios { power_loss, run_command }
import ./helpers { at_desk, code_of, crash_after, everything, in_effect }
import ./pressroom { FakeShell, Pressroom, Room }
import ./shell { Shell }

with Pressroom = Room {}, Shell = FakeShell {}

// Returns the exit code, or none if the crash came before the journal's first entry was safe.
fn recover(arguments: Str) -> Int? {
  outcome = run_command(arguments)
  if not outcome.stderr.contains("hasn't begun") { return outcome.exit_code }
  expect Pressroom.started.is_empty()
  none
}

fn expect_to_finish() {
  expect (recover("continue night --redo") else code_of("run night")) == 0
  expect in_effect() == everything and Pressroom.live.is_empty()
}

fn expect_to_unwind() {
  code = recover("unwind night") else return
  expect (code, in_effect()) is (0, "") | (1, "ads layout pages plates")
  expect Pressroom.live.is_empty()
}

fn expect_to_finish_or_unwind() {
  if each(true, false) { expect_to_finish() } else { expect_to_unwind() }
}

test "whatever fails in a run, the edition can be finished or unwound" with scenarios {
  set_time_limit(120s)
  at_desk(() => {
    _ = simulate(() => code_of("run night"))
    expect_to_finish_or_unwind()
  })
}

test "whatever fails in a recovery, the same holds" with scenarios {
  set_time_limit(120s)
  at_desk(() => {
    crash_after(15s, "run night")
    command = each("continue night", "unwind night")
    _ = simulate(() => code_of(command))
    expect_to_finish_or_unwind()
  })
}

test "whatever fails in a ruling, it's recorded or can be given again" with scenarios {
  set_time_limit(120s)
  at_desk(() => {
    Pressroom.quirks["probe plates"] = :fails_early
    crash_after(25s, "run night")
    expect Pressroom.finish("plates") is :succeeded  // So the ruling is true.
    ruling = "rule night plates done --by Ann --why looked"
    was_accepted = simulate(() => code_of(ruling)) == 0
    if not was_accepted { _ = code_of(ruling) }
    expect_to_finish()
  })
}

test "a ruling that's reported as known outlasts a failed flush and a power cut" with scenarios {
  set_time_limit(120s)
  at_desk(() => {
    Pressroom.quirks["probe plates"] = :fails_early
    crash_after(25s, "run night")
    expect Pressroom.finish("plates") is :succeeded and code_of("continue night") == 1
    ruling = "rule night plates done --by Ann --why looked"
    _ = simulate(only: [:crash, :error, :power_loss], () => code_of(ruling))
    expect code_of(ruling) is 0 | 2
    power_loss()
    expect_to_finish()
  })
}
