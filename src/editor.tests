// A make-believe editor, for the tests that can't know in advance what a crash or a fault will
// leave. It goes by what the program shows, and by what has really happened in the pressroom.
import server/scenarios { run_command }
import ./helpers { approve, code_of, correction }
import ./pressroom { Pressroom, Room }

with Pressroom = Room {}  // As in helpers.tests, the room that's used is the test's own.

// The editor looks at each step that needs a ruling, and tells the truth. Returns whether any did.
pub fn give_rulings() -> Bool {
  rows = run_command("status night").stdout.lines().filter(row => row.contains("NEEDS RULING"))
  for row in rows {
    step = row.cut(' ').0
    ruling = if Pressroom.in_effect.has(step) { "done" } else { "not-done" }
    expect code_of("rule night {step} {ruling} --by Ann --why looked") == 0
  }

  not rows.is_empty()
}

// The editor gives each approval that status asks for. Returns whether it asked for any.
pub fn give_approvals() -> Bool {
  asked = run_command("status night").stdout.lines().filter(row => row.contains("edition approve"))
  for row in asked {
    [_, _, _, step, ..] = row.words().list() else panic("it names a step")
    expect approve(step) == 0
  }

  not asked.is_empty()
}

pub fn is_covered(step: Str, named: [Text]) -> Bool {
  named.any(name => name == step or Pressroom.rests_on[step].has(name))
}

pub fn corrections_recorded() -> Int { run_command("history night").stdout.count("Ann corrected") }

// `attempt` gives the command, which may be refused, fail or crash.
pub fn give_correction(named: [Text], attempt: fn(Str)) {
  already_wrong = copy Pressroom.wrong
  recorded = corrections_recorded()
  before = Pressroom.started.size
  Pressroom.wrong.extend(named)
  attempt(correction(named.join(" ")))

  started = Pressroom.started[before..]
  expect started.all(command => is_covered(command.cut(' ').1 else "", named))
  if corrections_recorded() == recorded {
    expect started.all(command => command.starts_with("probe"))
    Pressroom.wrong = Pressroom.wrong.intersection(already_wrong)
  }
}

pub fn hand_work_recorded() -> Int { run_command("history night").stdout.count("by hand by Ann") }

// The irreversible steps that are in effect, and all that they rest on.
fn past_recall() -> Set<Text> {
  steps = Pressroom.in_effect.intersection(Pressroom.irreversible).keys()
  Set.of(steps + steps.flat_map(step => Pressroom.rests_on[step]))
}

fn begun_count() -> Int {
  Pressroom.started.count(command => command.starts_with("do "))
}

// Once the trouble is over, the rulings that are owed and one recovery are always enough.
pub fn expect_to_recover(is_finishing: Bool) {
  Pressroom.quirks.clear()
  if run_command("status night").stderr.contains("hasn't begun") {
    expect Pressroom.started.is_empty() and code_of("run night") == 0
  }

  _ = give_rulings()
  begun = begun_count()
  if is_finishing {
    expect code_of("continue night --redo") == 0
    expect Pressroom.in_effect == Set.of(Pressroom.rests_on.keys())
  } else {
    code = code_of("unwind night")
    expect Pressroom.in_effect == past_recall() and begun_count() == begun
    expect code == if past_recall().is_empty() { 0 } else { 1 }
  }

  expect Pressroom.live.is_empty()
}

pub fn expect_to_recover_with_approvals(is_finishing: Bool) {
  Pressroom.quirks.clear()
  _ = give_rulings()
  while is_finishing and code_of("continue night --redo") != 0 { expect give_approvals() }
  expect_to_recover(is_finishing)
  expect Pressroom.wrong.is_empty()
}
