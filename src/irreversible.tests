// Unwinds a plan that has two irreversible steps, with the real main on a simulated machine.
import server/scenarios
import ./editor { expect_to_recover }
import ./helpers { Sketch, at_sketched_desk, code_of, crash_after, in_effect }
import ./pressroom { FakeShell, Pressroom, Room }
import ./shell { Shell }

with Pressroom = Room {}, Shell = FakeShell {}

// s1 and s3 are irreversible, s2 lies between them, and s4 is on a branch of its own.
//
//   s0 ─┬─ s1 ── s2 ── s3 ── s5
//       └─ s4
fn two_releases() -> List<Sketch> {
  [(0, false), (1, true), (2, false), (4, true), (1, false), (8, false)].map(
    ((needs, is_irreversible)) => Sketch { needs: u8(needs), is_irreversible }
  )
}

test "with two irreversible steps, unwinding stops at the latest that's in effect" with scenarios {
  (time, stop, left) = each(
    (15s, "--stop", ""),
    (15s, "", "s0 s1"),
    (35s, "--stop", "s0 s1"),
    (35s, "", "s0 s1 s2 s3"),
  )
  at_sketched_desk(two_releases(), () => {
    crash_after(time, "run night")
    expect code_of("unwind night {stop}") == if left == "" { 0 } else { 1 }
    expect in_effect() == left
  })
}

test "whatever fails while the second of two is in doubt, neither is passed" with scenarios {
  set_time_limit(120s)
  at_sketched_desk(two_releases(), () => {
    crash_after(35s, "run night")
    command = each("unwind night", "unwind night --stop")
    _ = simulate(() => code_of(command))
    expect_to_recover(each(true, false))
  })
}
