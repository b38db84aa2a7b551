// What several test files share: plans, and ways to run the real main on a simulated machine.
import server/scenarios { read_file, run_command, start_command, wait }
import ./main
import ./pressroom { Pressroom, Room }

// This only tells the helpers which fake to expect. They use the room of the test that calls them.
with Pressroom = Room {}

// pages and ads come first and are independent. plates is irreversible, and web is on a branch of
// its own.
//
//   pages ─┬─ layout ── plates ── trucks
//   ads ───┤
//          └─ web (after ads alone)
pub fn courier_plan() -> Text {
  steps = [
    ("pages", ""),
    ("ads", ""),
    ("layout", "pages ads"),
    ("web", "ads"),
    ("plates", "layout"),
    ("trucks", "plates"),
  ]

  var text = "edition: Courier\nlimit: 1m\n"
  for (name, needs) in steps {
    text.add("step: {name}\ndo: do {name}\nprobe: probe {name}\n")
    text.add(if name == "plates" { "irreversible: yes\n" } else { "undo: undo {name}\n" })
    if not needs.is_empty() { text.add("after: {needs}\n") }
  }

  text
}

// What `in_effect` gives once that plan is finished.
pub const everything = "ads layout pages plates trucks web"

// The same plan, in which these steps need approval.
pub fn with_approvals(plan: Str, steps: [Text]) -> Text {
  var text = copy plan
  for step in steps {
    text = text.replace("step: {step}\n", "step: {step}\napproval: yes\n")
  }

  text
}

// A step of a drawn plan, whose steps are named s0, s1 and so on. It depends on the earlier ones
// that its bits choose.
pub data Sketch { needs: u8, is_irreversible: Bool }

fn needs_in(sketches: [Sketch], at: Size) -> List<Text> {
  List
    .filled_by(at, need => need)
    .filter(need => ((sketches[at].needs >> need) & 1) == 1)
    .map(need => "s{need}")
}

pub fn plan_text(sketches: [Sketch]) -> Text {
  var text = "edition: Any\n"
  for at, sketch in sketches {
    text.add("step: s{at}\ndo: do s{at}\nprobe: probe s{at}\n")
    text.add(if sketch.is_irreversible { "irreversible: yes\n" } else { "undo: undo s{at}\n" })
    needs = needs_in(sketches, at)
    if not needs.is_empty() { text.add("after: {needs.join(" ")}\n") }
  }

  text
}

// Plays a scene on a machine that has the plan in the folder night. The `held` steps need approval.
pub fn at_desk(plan: Str = courier_plan(), held: [Text] = [], scene: fn()) {
  Pressroom.needs_approval = Set.of(held)
  text = with_approvals(plan, held)
  scenarios.run(main.main, autostart: false, files: [("night/plan", text)], scene)
}

// The same for a sketched plan, whose dependencies the pressroom has to be told.
pub fn at_sketched_desk(sketches: [Sketch], held: [Text] = [], scene: fn()) {
  Pressroom.rests_on.clear()
  Pressroom.irreversible.clear()
  for at, sketch in sketches {
    needs = needs_in(sketches, at)
    Pressroom.rests_on["s{at}"] = needs + needs.flat_map(need => Pressroom.rests_on[need])
    if sketch.is_irreversible { Pressroom.irreversible.add("s{at}") }
  }

  at_desk(plan_text(sketches), held, scene)
}

pub fn code_of(arguments: Str) -> Int { run_command(arguments).exit_code }

// The exit code, and the commands that were started.
pub fn outcome_of(arguments: Str) -> (Int, Text) {
  before = Pressroom.started.size
  code = code_of(arguments)
  (code, Pressroom.started[before..].join(", "))
}

// The reason that a command gives for refusing. It must have recorded and started nothing.
pub fn refusal_of(arguments: Str) -> Text {
  before = journal()
  started = Pressroom.started.size
  result = run_command(arguments)
  expect result.exit_code == 2 and result.stdout == ""
  expect journal() == before and Pressroom.started.size == started
  result.stderr.trim().trim_prefix("edition: ")
}

pub fn crash_after(time: Duration, arguments: Str) {
  process = start_command(arguments)
  wait(time)
  process.signal(:kill)
  expect process.wait_for_exit(1s) == 137
}

// Returns the exit code. The pressroom only lets the step begin if the approval was taken.
pub fn approve(step: Str) -> Int {
  code = code_of("approve night {step} --by Ann")
  if code == 0 { Pressroom.approved.add(step) }
  code
}

pub fn in_effect() -> Text { Pressroom.in_effect.keys().sorted().join(" ") }

pub fn starts_of(command: Str, since: Size = 0) -> Int {
  Pressroom.started[since..].count(started => started == command)
}

pub fn journal() -> Text {
  read_file("night/.edition/journal") else panic("it has begun")
}

// These two give a command's arguments.
pub fn correction(steps: Str) -> Text { "correct night {steps} --by Ann --why typo" }

pub fn by_hand(step: Str, state: Str) -> Text {
  "by-hand night {step} {state} --by Ann --why deadline"
}
