// Runs drawn plans through drawn nights of trouble. The pressroom fails the test if a command ever
// does harm, and whatever has happened, the edition has to end up just where the spec says.
import server/scenarios { power_loss, run_command, start_command, wait }
import ./board { Work }
import ./helpers { Sketch, needs_in, plan_text }
import ./main
import ./pressroom { FakeShell, Pressroom, Quirk, Room }
import ./shell { Shell }

with Pressroom = Room {}, Shell = FakeShell {}

fn at_desk(sketches: [Sketch], scene: fn()) {
  Pressroom.rests_on.clear()
  Pressroom.irreversible.clear()
  for at, sketch in sketches {
    needs = needs_in(sketches, at)
    Pressroom.rests_on["s{at}"] = needs + needs.flat_map(need => Pressroom.rests_on[need])
    if sketch.is_irreversible { Pressroom.irreversible.add("s{at}") }
  }

  scenarios.run(main.main, autostart: false, files: [("night/plan", plan_text(sketches))], scene)
}

fn code_of(arguments: Str) -> Int { run_command(arguments).exit_code }

table Crash | exit_code: Int {
  kill      | 137
  interrupt | 130
  power_cut | 137
}

// A command takes ten seconds, so this falls at the end of one as often as in the middle.
type Ticks = Int where 1 <= it <= 8
const tick = 5s

fn crash_during(arguments: Str, ticks: Ticks, crash: Crash) {
  process = start_command(arguments)
  wait(tick * ticks)
  match crash {
    :kill => process.signal(:kill)
    :interrupt => process.signal(:int)
    :power_cut => power_loss()
  }

  // It may have got as far as it could by then.
  expect process.wait_for_exit(5s) is some(code) and (code is 0 | 1 or code == crash.exit_code)
}

table Recovery   | arguments: Str {
  finish         | "continue night --redo"
  finish_at_once | "continue night --redo --stop"
  finish_singly  | "continue night --redo --jobs 1"
  unwind         | "unwind night"
  unwind_at_once | "unwind night --stop"
  unwind_singly  | "unwind night --jobs 1"
}

// The editor looks at each step that needs a ruling, and tells the truth. Returns whether any did.
fn give_rulings() -> Bool {
  rows = run_command("status night").stdout.lines().filter(row => row.contains("NEEDS RULING"))
  for row in rows {
    step = row.cut(' ').0
    ruling = if Pressroom.in_effect.has(step) { "done" } else { "not-done" }
    expect code_of("rule night {step} {ruling} --by Ann --why looked") == 0
  }

  not rows.is_empty()
}

// The irreversible steps that are in effect, and all that they rest on.
fn past_recall() -> Set<Text> {
  steps = Pressroom.in_effect.intersection(Pressroom.irreversible).keys()
  Set.of(steps + steps.flat_map(step => Pressroom.rests_on[step]))
}

fn begun_count() -> Int {
  Pressroom.started.count(command => command.starts_with("do "))
}

// Once the trouble is over, the rulings that are owed and one recovery are always enough.
fn expect_to_recover(is_finishing: Bool) {
  Pressroom.quirks.clear()
  if run_command("status night").stderr.contains("hasn't begun") {
    expect Pressroom.started.is_empty() and code_of("run night") == 0
  }

  _ = give_rulings()
  begun = begun_count()
  if is_finishing {
    expect code_of("continue night --redo") == 0
    expect Pressroom.in_effect == Set.of(Pressroom.rests_on.keys())
  } else {
    code = code_of("unwind night")
    expect Pressroom.in_effect == past_recall() and begun_count() == begun
    expect code == if past_recall().is_empty() { 0 } else { 1 }
  }

  expect Pressroom.live.is_empty()
}

data Fault { step: u8, work: Work, quirk: Quirk }
type Faults = List<Fault> where it.size <= 3

fn cause(faults: Faults) {
  Pressroom.quirks.clear()
  for fault in faults {
    step = Int(fault.step) % Pressroom.rests_on.size
    Pressroom.quirks["{fault.work.name} s{step}"] = fault.quirk
  }
}

// One runner's turn, and what the editor does before the next. If it `is_blind`, no probe can
// tell.
data Turn {
  faults: Faults,
  is_blind: Bool,
  ticks: Ticks,
  crash: Crash,
  previews: Bool,
  rules: Bool,
}

fn take_turn(arguments: Str, turn: Turn) {
  cause(turn.faults)
  if turn.is_blind {
    for step in Pressroom.rests_on.keys() { Pressroom.quirks["probe {step}"] = :fails_early }
  }

  crash_during(arguments, turn.ticks, turn.crash)
  if turn.previews { expect code_of("preview night") == 0 }
  if turn.rules { _ = give_rulings() }
}

type Recoveries = List<(Recovery, Turn)> where it.size <= 4

test "any plan can be finished or unwound, after any crashes and failures" (
  sketches: [Sketch; 6],
  first: Turn,
  recoveries: Recoveries,
) with scenarios {
  set_time_limit(120s)
  at_desk(sketches, () => {
    take_turn("run night", first)
    for (recovery, turn) in recoveries { take_turn(recovery.arguments, turn) }
    expect_to_recover(each(true, false))
  })
}

test "whatever fails as any plan is run and recovered, the same holds" (
  sketches: [Sketch; 4],
  ticks: Ticks,
  recovery: Recovery,
  is_finishing: Bool,
) with scenarios {
  set_time_limit(120s)
  at_desk(sketches, () => {
    simulate(() => {
      process = start_command("run night")
      wait(tick * ticks)
      process.signal(:kill)
      _ = process.wait_for_exit(1s)
      _ = code_of(recovery.arguments)
    })

    expect_to_recover(is_finishing)
  })
}

// s1 and s3 are irreversible, s2 lies between them, and s4 is on a branch of its own.
//
//   s0 ─┬─ s1 ── s2 ── s3 ── s5
//       └─ s4
fn two_releases() -> List<Sketch> {
  [(0, false), (1, true), (2, false), (4, true), (1, false), (8, false)].map(
    ((needs, is_irreversible)) => Sketch { needs: u8(needs), is_irreversible }
  )
}

test "with two irreversible steps, unwinding stops at the latest that's in effect" with scenarios {
  (ticks, stop, left) =
    each((3, "--stop", ""), (3, "", "s0 s1"), (7, "--stop", "s0 s1"), (7, "", "s0 s1 s2 s3"))
  at_desk(two_releases(), () => {
    crash_during("run night", ticks, :kill)
    expect code_of("unwind night {stop}") == if left == "" { 0 } else { 1 }
    expect Pressroom.in_effect.keys().sorted().join(" ") == left
  })
}

test "whatever fails while the second of two is in doubt, neither is passed" with scenarios {
  set_time_limit(120s)
  at_desk(two_releases(), () => {
    crash_during("run night", 7, :kill)
    command = each("unwind night", "unwind night --stop")
    _ = simulate(() => code_of(command))
    expect_to_recover(each(true, false))
  })
}
