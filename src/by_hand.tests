// Records work by hand, with the real main on a simulated machine. The plates need approval, so a
// run with no trouble stops with ads, layout, pages and web done.
import tasks
import server/scenarios { power_loss, run_command, start_command, wait, write_file }
import ./editor { expect_to_recover, expect_to_recover_with_approvals, hand_work_recorded }
import ./helpers {
  approve, at_desk, by_hand, code_of, crash_after, journal, outcome_of, refusal_of,
}
import ./pressroom { FakeShell, Pressroom, Room }
import ./shell { Shell }

with Pressroom = Room {}, Shell = FakeShell {}

fn by_hand_refusal(step: Str, state: Str) -> Text { refusal_of(by_hand(step, state)) }

fn do_by_hand(step: Str) {
  Pressroom.in_effect.add(step)
  expect outcome_of(by_hand(step, "done")) == (0, "")
}

fn undo_by_hand(step: Str) {
  _ = Pressroom.in_effect.swap_remove(step)
  expect outcome_of(by_hand(step, "not-done")) == (0, "")
}

fn run_with_failing(command: Str) {
  Pressroom.quirks[command] = :fails_early
  expect code_of("run night") == 1
}

test "a step that was done by hand is built on, undone and corrected like any other"
    with scenarios {
  at_desk(held: ["plates"], () => {
    run_with_failing("do pages")
    do_by_hand("pages")
    Pressroom.quirks.clear()
    (command, outcome) = each(
      ("continue night", (1, "do layout")),
      ("unwind night", (0, "undo web, undo pages, undo ads")),
      ("correct night pages --by Ann --why typo", (0, "undo pages, do pages")),
    )
    expect outcome_of(command) == outcome
  })
}

test "a step that was undone by hand is passed by an unwind, and run by continue" with scenarios {
  at_desk(held: ["plates"], () => {
    expect code_of("run night") == 1
    undo_by_hand("layout")
    (command, outcome) = each(
      ("continue night", (1, "do layout")),
      ("unwind night", (0, "undo web, undo pages, undo ads")),
    )
    expect outcome_of(command) == outcome
  })
}

test "work by hand doesn't turn an unwind around" with scenarios {
  at_desk(held: ["plates"], () => {
    run_with_failing("undo web")
    expect code_of("unwind night") == 1
    undo_by_hand("web")
    do_by_hand("pages")
    expect outcome_of("continue night") == (2, "")
    expect outcome_of("unwind night") == (0, "undo ads, undo pages")
  })
}

test "an undo by hand ends the approval above it, even if the step is then done by hand"
    with scenarios {
  at_desk(held: ["plates"], () => {
    expect code_of("run night") == 1 and approve("plates") == 0
    (step, then) = each(("web", (0, "do plates, do trucks")), ("layout", (1, "")))
    undo_by_hand(step)
    do_by_hand(step)
    expect outcome_of("continue night") == then
  })
}

test "plates that were released by hand need no approval, and are never passed" with scenarios {
  at_desk(held: ["plates"], () => {
    expect code_of("run night") == 1
    do_by_hand("plates")
    expect outcome_of("unwind night") == (1, "undo web")
    expect by_hand_refusal("plates", "not-done")
      == "plates is irreversible, so it can't be recorded as undone"
  })
}

test "a correction whose undo keeps failing can be carried on by hand" with scenarios {
  at_desk(held: ["plates"], () => {
    run_with_failing("undo pages")
    expect code_of("correct night pages --by Ann --why typo") == 1
    expect by_hand_refusal("pages", "done") == "pages is already done"
    expect by_hand_refusal("layout", "done")
      == "layout can't be recorded as done, since it rests on pages, which is waiting to be corrected"
    undo_by_hand("pages")
    expect outcome_of("continue night") == (1, "do pages, do layout")
  })
}

test "status says who last did or undid a step by hand, and history says why" with scenarios {
  at_desk(held: ["plates"], () => {
    run_with_failing("do pages")
    do_by_hand("pages")
    undo_by_hand("web")
    do_by_hand("web")
    shown = run_command("by-hand night web not-done --by Bob --why stale").stdout
    expect shown == run_command("status night").stdout
    expect shown.lines()[2..7] == [
      "STEP                   STATE     SINCE     DETAIL",
      "pages                  done      09:00:20  done by hand by Ann",
      "ads                    done      09:00:10  do succeeded",
      "layout                 not done",
      "web                    not done  09:00:20  undone by hand by Bob",
    ]
    expect run_command("history night").stdout.lines().last_items(5) == [
      "0009   2027-03-01 09:00:20  web    do succeeded",
      "0010   2027-03-01 09:00:20  pages  done by hand by Ann: deadline",
      "0011   2027-03-01 09:00:20  web    undone by hand by Ann: deadline",
      "0012   2027-03-01 09:00:20  web    done by hand by Ann: deadline",
      "0013   2027-03-01 09:00:20  web    undone by hand by Bob: stale",
    ]
  })
}

test "once the runner has redone a step, only history says that it was done by hand"
    with scenarios {
  at_desk(held: ["plates"], () => {
    expect code_of("run night") == 1
    undo_by_hand("web")
    expect not run_command("continue night").stdout.contains("by hand")
    expect run_command("history night").stdout.count("by hand") == 1
  })
}

test "it refuses a step that's unknown, already in that state or out of order" with scenarios {
  at_desk(held: ["plates"], () => {
    run_with_failing("do pages")
    expect by_hand_refusal("sports", "done") == "the plan has no step named sports"
    expect by_hand_refusal("ads", "done") == "ads is already done"
    expect by_hand_refusal("pages", "not-done") == "pages is already known not to be done"
    expect by_hand_refusal("layout", "done")
      == "layout can't be recorded as done, since it rests on pages, which isn't known to be done"
    expect by_hand_refusal("ads", "not-done")
      == "ads can't be recorded as undone, since web rests on it and may be in effect"
  })
}

test "it refuses a step that's in doubt or needs a ruling, and neither stops nor probes it"
    with scenarios {
  at_desk(held: ["plates"], () => {
    crash_after(15s, "run night")
    state = each("done", "not-done")
    expect by_hand_refusal("web", state).starts_with("web is in doubt") and Pressroom.is_live("web")
    Pressroom.quirks["probe web"] = :fails_early
    expect code_of("continue night") == 1
    expect by_hand_refusal("web", state).starts_with("web needs a ruling")
  })
}

test "it needs a begun edition, a state, a name, a reason, the lock and an unchanged plan"
    with scenarios {
  at_desk(held: ["plates"], () => {
    expect code_of(by_hand("pages", "done")) == 2
    process = start_command("run night")
    wait(15s)
    expect code_of(by_hand("web", "not-done")) == 3 and process.wait_for_exit(1m) == 1
    for rest in ["--by Ann --why late", "not-done --by Ann", "not-done --why late"] {
      expect code_of("by-hand night web {rest}") == 2
    }

    write_file("night/plan", helpers.courier_plan())
    expect by_hand_refusal("web", "not-done").starts_with("the plan has changed")
    expect not journal().contains("by_hand")
  })
}

test "a journal that has lost a record of work by hand is damaged" with scenarios {
  at_desk(held: ["plates"], () => {
    run_with_failing("do pages")
    before = journal()
    if each(true, false) { do_by_hand("pages") } else { undo_by_hand("web") }
    write_file("night/.edition/journal", before)
    for command in ["status", "continue", "unwind"] {
      expect outcome_of("{command} night") == (4, "")
    }
  })
}

test "whatever fails as work by hand is recorded, it's kept or can be given again" with scenarios {
  set_time_limit(120s)
  at_desk(held: ["plates"], () => {
    expect code_of("run night") == 1
    (step, state) = each(("web", "not-done"), ("plates", "done"))
    command = by_hand(step, state)
    Pressroom.work_by_hand(step)
    was_accepted = simulate(() => code_of(command)) == 0
    power_loss()
    was_kept = hand_work_recorded() == 1
    expect was_kept or not was_accepted
    expect code_of(command) == if was_kept { 2 } else { 0 }
    expect_to_recover_with_approvals(each(true, false))
  })
}

test "of editors who record the same work together, just one is taken" with scenarios {
  at_desk(held: ["plates"], () => {
    // With a step left to run, `continue` keeps the lock for longer than an editor waits for it.
    if each(true, false) { Pressroom.quirks["do web"] = :fails_early }
    expect code_of("run night") == 1
    Pressroom.quirks.clear()
    command = by_hand("plates", "done")
    Pressroom.work_by_hand("plates")
    commands = [command, "continue night", command]
    codes = simulate(only: [], () => tasks.map(commands, given => code_of(given)))
    expect (codes[0], codes[2]) is (0, 2 | 3) | (2 | 3, 0) | (3, 3) and codes[1] is 0 | 1 | 3
    if (codes[0], codes[2]) is (3, 3) { expect code_of(command) == 0 }  // Neither got the lock.
    expect hand_work_recorded() == 1
    expect_to_recover(true)
  })
}
