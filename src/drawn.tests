// Runs drawn plans through drawn nights of trouble. The pressroom fails the test if a command ever
// does harm, and whatever has happened, the edition has to end up just where the spec says.
import server/scenarios { power_loss, run_command, start_command, wait }
import ./board { Work }
import ./editor {
  expect_to_recover, expect_to_recover_with_approvals, give_approvals, give_correction,
  give_rulings, hand_work_recorded, is_covered,
}
import ./helpers { Sketch, at_sketched_desk, by_hand, code_of, starts_of }
import ./pressroom { FakeShell, Pressroom, Quirk, Room }
import ./shell { Shell }

with Pressroom = Room {}, Shell = FakeShell {}

table Crash | exit_code: Int {
  kill      | 137
  interrupt | 130
  power_cut | 137
}

// A command takes ten seconds, so this falls at the end of one as often as in the middle.
type Ticks = Int where 1 <= it <= 8
const tick = 5s

fn crash_during(arguments: Str, ticks: Ticks, crash: Crash) {
  process = start_command(arguments)
  wait(tick * ticks)
  match crash {
    :kill => process.signal(:kill)
    :interrupt => process.signal(:int)
    :power_cut => power_loss()
  }

  // It may have got as far as it could by then. Only a correction may have been refused.
  code = process.wait_for_exit(5s) else panic("it has been stopped")
  expect code is 0 | 1
    or code == crash.exit_code
    or (code == 2 and arguments.starts_with("correct"))
}

table Recovery   | arguments: Str {
  finish         | "continue night --redo"
  finish_at_once | "continue night --redo --stop"
  finish_singly  | "continue night --redo --jobs 1"
  unwind         | "unwind night"
  unwind_at_once | "unwind night --stop"
  unwind_singly  | "unwind night --jobs 1"
}

data Fault { step: u8, work: Work, quirk: Quirk }
type Faults = List<Fault> where it.size <= 3

fn cause(faults: Faults) {
  Pressroom.quirks.clear()
  for fault in faults {
    step = Int(fault.step) % Pressroom.rests_on.size
    Pressroom.quirks["{fault.work.name} s{step}"] = fault.quirk
  }
}

// One runner's turn, and what the editor does before the next. If it `is_blind`, no probe can
// tell.
data Turn {
  faults: Faults,
  is_blind: Bool,
  ticks: Ticks,
  crash: Crash,
  previews: Bool,
  rules: Bool,
}

fn run_into_trouble(arguments: Str, turn: Turn) {
  cause(turn.faults)
  if turn.is_blind {
    for step in Pressroom.rests_on.keys() { Pressroom.quirks["probe {step}"] = :fails_early }
  }

  crash_during(arguments, turn.ticks, turn.crash)
}

fn look_it_over(turn: Turn) {
  if turn.previews { expect code_of("preview night") == 0 }
  if turn.rules { _ = give_rulings() }
}

fn take_turn(arguments: Str, turn: Turn) {
  run_into_trouble(arguments, turn)
  look_it_over(turn)
}

type Recoveries = List<(Recovery, Turn)> where it.size <= 4

test "any plan can be finished or unwound, after any crashes and failures" (
  sketches: [Sketch; 6],
  first: Turn,
  recoveries: Recoveries,
) with scenarios {
  set_time_limit(120s)
  at_sketched_desk(sketches, () => {
    take_turn("run night", first)
    for (recovery, turn) in recoveries { take_turn(recovery.arguments, turn) }
    expect_to_recover(each(true, false))
  })
}

test "whatever fails as any plan is run and recovered, the same holds" (
  sketches: [Sketch; 4],
  ticks: Ticks,
  recovery: Recovery,
  is_finishing: Bool,
) with scenarios {
  set_time_limit(120s)
  at_sketched_desk(sketches, () => {
    simulate(() => {
      process = start_command("run night")
      wait(tick * ticks)
      process.signal(:kill)
      _ = process.wait_for_exit(1s)
      _ = code_of(recovery.arguments)
    })

    expect_to_recover(is_finishing)
  })
}

// The steps that a number's bits choose.
fn chosen(steps: [Text], bits: u8) -> List<Text> {
  List.filled_by(steps.size, at => at).filter(at => ((bits >> at) & 1) == 1).map(at => steps[at])
}

// Only the last step stays irreversible, or most corrections would come too late.
fn at_proof_desk(sketches: [Sketch], held: u8, scene: fn()) {
  var tamed = copy sketches
  for edit sketch in tamed[..tamed.size - 1] { sketch.is_irreversible = false }
  at_sketched_desk(tamed, chosen(List.filled_by(sketches.size, at => "s{at}"), held), scene)
}

// Some of the steps that are in effect, or the first of the plan if the bits choose none.
fn to_correct(bits: u8) -> List<Text> {
  steps = chosen(Pressroom.in_effect.keys(), bits)
  if steps.is_empty() { ["s0"] } else { steps }
}

type Act = recover(Recovery) | correct(named: u8, stops: Bool)
type Acts = List<(Act, Turn)> where it.size <= 4

fn act_out(act: Act, turn: Turn) {
  match act {
    :recover(recovery) => take_turn(recovery.arguments, turn)
    :correct(named, stops) => {
      give_correction(to_correct(named), command => {
        run_into_trouble(if stops { "{command} --stop" } else { command }, turn)
      })

      look_it_over(turn)  // A preview's probes aren't the correction's.
    }
  }
}

test "approvals and corrections hold on any plan, through any crashes and failures" (
  sketches: [Sketch; 5],
  held: u8,
  first: Turn,
  acts: Acts,
) with scenarios {
  set_time_limit(120s)
  at_proof_desk(sketches, held, () => {
    take_turn("run night", first)
    for (act, turn) in acts {
      _ = give_approvals()
      act_out(act, turn)
    }

    expect_to_recover_with_approvals(each(true, false))
  })
}

// The test above once drew this night and failed on it, so it's kept beside that test.
test "a preview after an interrupted correction may probe what that didn't cover" with scenarios {
  at_proof_desk(List.filled(5, Sketch { needs: 0, is_irreversible: false }), 0, () => {
    turn = Turn {
      faults: [],
      is_blind: false,
      ticks: 1,
      crash: :kill,
      previews: false,
      rules: false,
    }

    take_turn("run night", turn)
    act_out(:recover(:finish), Turn { ..turn, ticks: 2, crash: :interrupt })
    act_out(:recover(:unwind_singly), Turn { ..turn, crash: :power_cut })
    act_out(:correct(0, false), Turn { ..turn, crash: :interrupt, previews: true })
    expect_to_recover_with_approvals(each(true, false))
  })
}

test "with no trouble, a correction and its preview do just what a plain model says" (
  sketches: [Sketch; 6],
  held: u8,
  rounds: u8,
  bits: u8,
) with scenarios {
  at_proof_desk(sketches, held, () => {
    _ = code_of("run night")
    for _ in 0..Int(rounds) % 4 {
      if give_approvals() { _ = code_of("continue night") }
    }

    named = to_correct(bits)
    undone = Pressroom.in_effect.filter(step => is_covered(step, named))
    waiting = undone.intersection(Pressroom.needs_approval).keys()
    redone = undone.filter(step => not is_covered(step, waiting))
    is_refused = not undone.has_all(Set.of(named)) or undone.has_any(Pressroom.irreversible)
    expected_code = if is_refused { 2 } else if waiting.is_empty() { 0 } else { 1 }

    before = Pressroom.started.size
    shown = run_command("preview night {named.join(" ")}")
    give_correction(named, command => { expect code_of(command) == expected_code })
    expect shown.exit_code == if is_refused { 2 } else { 0 }
    if is_refused { return }
    for at, step in Pressroom.rests_on.keys() {
      (cell, undos, dos) = if redone.has(step) {
        ("redo it", 1, 1)
      } else if undone.has(step) {
        ("undo it", 1, 0)
      } else {
        ("-", 0, 0)
      }

      expect shown.stdout.lines()[3 + at].ends_with(cell)
      expect starts_of("undo {step}", since: before) == undos
        and starts_of("do {step}", since: before) == dos
    }
  })
}

// Work that does harm must be refused, and any other must be taken unless a step is in doubt.
fn try_by_hand(step: Str) {
  status = run_command("status night").stdout
  is_all_known = not status.contains("IN DOUBT") and not status.contains("NEEDS RULING")
  is_harmless = Pressroom.may_work_by_hand(step)
  recorded = hand_work_recorded()
  started = Pressroom.started.size
  code = code_of(by_hand(step, if Pressroom.in_effect.has(step) { "not-done" } else { "done" }))
  expect Pressroom.started.size == started
  if code == 0 {
    expect is_harmless and hand_work_recorded() == recorded + 1
    Pressroom.work_by_hand(step)
  } else {
    expect code == 2 and not (is_harmless and is_all_known) and hand_work_recorded() == recorded
  }
}

type ActsWithHandWork = List<(Act, Turn, [u8; 3])> where it.size <= 3

test "work by hand is never repeated on any plan, through any crashes and failures" (
  sketches: [Sketch; 5],
  held: u8,
  first: Turn,
  acts: ActsWithHandWork,
) with scenarios {
  set_time_limit(120s)
  at_proof_desk(sketches, held, () => {
    take_turn("run night", first)
    for (act, turn, steps) in acts {
      _ = give_approvals()
      for step in steps { try_by_hand("s{Int(step) % sketches.size}") }
      act_out(act, turn)
    }

    expect_to_recover_with_approvals(each(true, false))
  })
}
