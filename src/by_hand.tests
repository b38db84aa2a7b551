// Records work by hand, with the real main on a simulated machine.
import server/scenarios { read_file, run_command, start_command, wait, write_file }
import ./helpers
import ./main
import ./pressroom { FakeShell, Pressroom, Room }
import ./shell { Shell }

with Pressroom = Room {}, Shell = FakeShell {}

// The plates need approval, so a run with no trouble stops with ads, layout, pages and web done.
fn at_desk(scene: fn()) {
  plan = helpers.with_approvals(helpers.courier_plan(), ["plates"])
  scenarios.run(main.main, autostart: false, files: [("night/plan", plan)], scene)
}

fn code_of(arguments: Str) -> Int { run_command(arguments).exit_code }
fn by_hand(step: Str, state: Str) -> Text { "by-hand night {step} {state} --by Ann --why deadline" }

fn journal() -> Text {
  read_file("night/.edition/journal") else panic("it has begun")
}

// The exit code, and the commands that were started.
fn outcome_of(arguments: Str) -> (Int, Text) {
  before = Pressroom.started.size
  code = code_of(arguments)
  (code, Pressroom.started[before..].join(", "))
}

fn do_by_hand(step: Str) {
  Pressroom.in_effect.add(step)
  expect outcome_of(by_hand(step, "done")) == (0, "")
}

fn undo_by_hand(step: Str) {
  _ = Pressroom.in_effect.swap_remove(step)
  expect outcome_of(by_hand(step, "not-done")) == (0, "")
}

fn run_with_failing(command: Str) {
  Pressroom.quirks[command] = :fails_early
  expect code_of("run night") == 1
}

test "a step that was done by hand is built on, undone and corrected like any other"
    with scenarios {
  at_desk(() => {
    run_with_failing("do pages")
    do_by_hand("pages")
    Pressroom.quirks.clear()
    (command, outcome) = each(
      ("continue night", (1, "do layout")),
      ("unwind night", (0, "undo web, undo pages, undo ads")),
      ("correct night pages --by Ann --why typo", (0, "undo pages, do pages")),
    )
    expect outcome_of(command) == outcome
  })
}

test "a step that was undone by hand is passed by an unwind, and run by continue" with scenarios {
  at_desk(() => {
    expect code_of("run night") == 1
    undo_by_hand("layout")
    (command, outcome) = each(
      ("continue night", (1, "do layout")),
      ("unwind night", (0, "undo web, undo pages, undo ads")),
    )
    expect outcome_of(command) == outcome
  })
}

test "work by hand doesn't turn an unwind around" with scenarios {
  at_desk(() => {
    run_with_failing("undo web")
    expect code_of("unwind night") == 1
    undo_by_hand("web")
    do_by_hand("pages")
    expect outcome_of("continue night") == (2, "")
    expect outcome_of("unwind night") == (0, "undo ads, undo pages")
  })
}

test "an undo by hand ends the approval above it, even if the step is then done by hand"
    with scenarios {
  at_desk(() => {
    expect code_of("run night") == 1 and code_of("approve night plates --by Ann") == 0
    (step, then) = each(("web", (0, "do plates, do trucks")), ("layout", (1, "")))
    undo_by_hand(step)
    do_by_hand(step)
    expect outcome_of("continue night") == then
  })
}

test "plates that were released by hand need no approval, and are never passed" with scenarios {
  at_desk(() => {
    expect code_of("run night") == 1
    do_by_hand("plates")
    expect outcome_of("unwind night") == (1, "undo web")
    expect refusal_of("plates", "not-done")
      == "plates is irreversible, so it can't be recorded as undone"
  })
}

test "a correction whose undo keeps failing can be carried on by hand" with scenarios {
  at_desk(() => {
    run_with_failing("undo pages")
    expect code_of("correct night pages --by Ann --why typo") == 1
    expect refusal_of("pages", "done") == "pages is already done"
    expect refusal_of("layout", "done")
      == "layout can't be recorded as done, since it rests on pages, which is waiting to be corrected"
    undo_by_hand("pages")
    expect outcome_of("continue night") == (1, "do pages, do layout")
  })
}

test "status says who last did or undid a step by hand, and history says why" with scenarios {
  at_desk(() => {
    run_with_failing("do pages")
    do_by_hand("pages")
    undo_by_hand("web")
    do_by_hand("web")
    shown = run_command("by-hand night web not-done --by Bob --why stale").stdout
    expect shown == run_command("status night").stdout
    expect shown.lines()[2..7] == [
      "STEP                   STATE     SINCE     DETAIL",
      "pages                  done      09:00:20  done by hand by Ann",
      "ads                    done      09:00:10  do succeeded",
      "layout                 not done",
      "web                    not done  09:00:20  undone by hand by Bob",
    ]
    expect run_command("history night").stdout.lines().last_items(5) == [
      "0009   2027-03-01 09:00:20  web    do succeeded",
      "0010   2027-03-01 09:00:20  pages  done by hand by Ann: deadline",
      "0011   2027-03-01 09:00:20  web    undone by hand by Ann: deadline",
      "0012   2027-03-01 09:00:20  web    done by hand by Ann: deadline",
      "0013   2027-03-01 09:00:20  web    undone by hand by Bob: stale",
    ]
  })
}

test "once the runner has redone a step, only history says that it was done by hand"
    with scenarios {
  at_desk(() => {
    expect code_of("run night") == 1
    undo_by_hand("web")
    expect not run_command("continue night").stdout.contains("by hand")
    expect run_command("history night").stdout.count("by hand") == 1
  })
}

fn refusal_of(step: Str, state: Str) -> Text {
  before = journal()
  started = Pressroom.started.size
  result = run_command(by_hand(step, state))
  expect result.exit_code == 2 and result.stdout == ""
  expect journal() == before and Pressroom.started.size == started
  result.stderr.trim().trim_prefix("edition: ")
}

test "it refuses a step that's unknown, already in that state or out of order" with scenarios {
  at_desk(() => {
    run_with_failing("do pages")
    expect refusal_of("sports", "done") == "the plan has no step named sports"
    expect refusal_of("ads", "done") == "ads is already done"
    expect refusal_of("pages", "not-done") == "pages is already known not to be done"
    expect refusal_of("layout", "done")
      == "layout can't be recorded as done, since it rests on pages, which isn't known to be done"
    expect refusal_of("ads", "not-done")
      == "ads can't be recorded as undone, since web rests on it and may be in effect"
  })
}

test "it refuses a step that's in doubt or needs a ruling, and neither stops nor probes it"
    with scenarios {
  at_desk(() => {
    process = start_command("run night")
    wait(15s)
    process.signal(:kill)
    expect process.wait_for_exit(1s) == 137
    state = each("done", "not-done")
    expect refusal_of("web", state).starts_with("web is in doubt") and Pressroom.is_live("web")
    Pressroom.quirks["probe web"] = :fails_early
    expect code_of("continue night") == 1
    expect refusal_of("web", state).starts_with("web needs a ruling")
  })
}

test "it needs a begun edition, a state, a name, a reason, the lock and an unchanged plan"
    with scenarios {
  at_desk(() => {
    expect code_of(by_hand("pages", "done")) == 2
    process = start_command("run night")
    wait(15s)
    expect code_of(by_hand("web", "not-done")) == 3 and process.wait_for_exit(1m) == 1
    for rest in ["--by Ann --why late", "not-done --by Ann", "not-done --why late"] {
      expect code_of("by-hand night web {rest}") == 2
    }

    write_file("night/plan", helpers.courier_plan())
    expect refusal_of("web", "not-done").starts_with("the plan has changed")
    expect not journal().contains("by_hand")
  })
}

test "a journal that has lost a record of work by hand is damaged" with scenarios {
  at_desk(() => {
    run_with_failing("do pages")
    before = journal()
    if each(true, false) { do_by_hand("pages") } else { undo_by_hand("web") }
    write_file("night/.edition/journal", before)
    for command in ["status", "continue", "unwind"] {
      expect outcome_of("{command} night") == (4, "")
    }
  })
}
