// Makes late corrections, with the real main on a simulated machine. Where the plates need
// approval, a run stops with ads, layout, pages and web done.
import tasks
import server/scenarios { CommandResult, power_loss, run_command, start_command, wait, write_file }
import ./editor {
  corrections_recorded, expect_to_recover_with_approvals, give_approvals, give_correction,
}
import ./helpers { approve, at_desk, code_of, correction, crash_after, journal, outcome_of }
import ./pressroom { FakeShell, Pressroom, Room }
import ./shell { Shell }

with Pressroom = Room {}, Shell = FakeShell {}

test "a correction redoes what was done on the named steps, and nothing else" with scenarios {
  at_desk(held: ["plates"], () => {
    expect code_of("run night") == 1
    expect outcome_of(correction("pages")) == (0, "undo layout, undo pages, do pages, do layout")
    expect outcome_of(correction("web layout web"))
      == (0, "undo web, undo layout, do web, do layout")
    expect outcome_of(correction("layout ads --jobs 1"))
      == (0, "undo web, undo layout, undo ads, do ads, do layout, do web")
    expect run_command("history night").stdout.contains("Ann corrected layout, ads: typo\n")
  })
}

test "it begins no step that wasn't done, covered or not" with scenarios {
  at_desk(held: ["plates"], () => {
    for step in ["layout", "web"] { Pressroom.quirks["do {step}"] = :fails_early }
    expect code_of("run night") == 1
    Pressroom.quirks.clear()
    expect outcome_of(correction("pages")) == (0, "undo pages, do pages")
  })
}

test "a correction ends the approval that rested on the old work, and no other" with scenarios {
  at_desk(held: ["plates"], () => {
    expect code_of("run night") == 1 and approve("plates") == 0
    (step, then) = each(("web", (0, "do plates, do trucks")), ("pages", (1, "")))
    expect code_of(correction(step)) == 0 and outcome_of("continue night") == then
  })
}

test "a failure holds only its own branch, and continue takes the correction up" with scenarios {
  at_desk(held: ["plates"], () => {
    expect code_of("run night") == 1
    Pressroom.quirks["undo web"] = :fails_early
    expect outcome_of(correction("pages ads"))
      == (1, "undo web, undo layout, probe web, undo pages, do pages")
    expect outcome_of("continue night") == (1, "undo web, probe web")
    Pressroom.quirks.clear()
    expect outcome_of("continue night") == (1, "undo web, undo ads, do ads, do layout, do web")
  })
}

test "it exits with 1 if a step isn't done again, or was never undone" with scenarios {
  at_desk(held: ["plates"], () => {
    expect code_of("run night") == 1
    (command, started) =
      each(("do web", "undo web, do web, probe web"), ("undo web", "undo web, probe web"))
    Pressroom.quirks[command] = :fails_early
    expect outcome_of(correction("web")) == (1, started)
  })
}

test "a later correction adds marks, and leaves an earlier one that it doesn't cover"
    with scenarios {
  at_desk(held: ["plates"], () => {
    expect code_of("run night") == 1
    for step in ["layout", "web"] { Pressroom.quirks["undo {step}"] = :fails_early }
    expect code_of(correction("ads")) == 1
    Pressroom.quirks.clear()
    expect outcome_of(correction("pages")) == (1, "undo layout, undo pages, do pages")
    expect outcome_of("continue night") == (1, "undo web, undo ads, do ads, do layout, do web")
  })
}

test "a step that an unwind fails to undo keeps its mark" with scenarios {
  at_desk(held: ["plates"], () => {
    expect code_of("run night") == 1
    Pressroom.quirks["undo pages"] = :fails_early
    expect code_of(correction("pages")) == 1 and code_of("unwind night") == 1
    Pressroom.quirks.clear()
    expect outcome_of("continue night --redo --jobs 1")
      == (1, "undo pages, do pages, do ads, do layout, do web")
  })
}

test "it first settles and probes the covered steps that are in doubt, and no others"
    with scenarios {
  at_desk(held: ["plates"], () => {
    crash_after(15s, "run night")
    (stop, started) = each(
      ("", "probe layout, undo layout, undo pages, do pages, do layout"),
      ("--stop", "probe layout, undo pages, do pages"),
    )
    expect outcome_of(correction("pages {stop}")) == (0, started) and Pressroom.is_live("web")
  })
}

// A correction may probe before it refuses. A preview afterward has the same findings, so it
// refuses in the same words.
fn correction_refusal(steps: Str) -> Text {
  result = run_command(correction(steps))
  expect result.exit_code == 2 and not journal().contains("corrected")
  expect run_command("preview night {steps}") == CommandResult { ..result, stdout: "" }
  result.stderr.trim().trim_prefix("edition: ")
}

test "it refuses, and names the step that's in the way" with scenarios {
  at_desk(held: ["plates"], () => {
    Pressroom.quirks["do web"] = :wont_stop
    Pressroom.quirks["probe layout"] = :fails_early
    crash_after(15s, "run night")
    expect correction_refusal("pages sports") == "the plan has no step named sports"
    expect correction_refusal("plates") == "plates isn't done, so there's nothing to correct"
    expect Pressroom.started.size == 4
    expect correction_refusal("pages") == "layout needs a ruling first"
    expect code_of("rule night layout done --by Ann --why looked") == 0
    expect correction_refusal("pages ads").starts_with("web is in doubt")
    expect Pressroom.started[4..] == ["probe layout"]
  })
}

test "it's too late once the plates are out, even if the journal didn't see them go"
    with scenarios {
  at_desk(held: ["plates"], () => {
    expect code_of("run night") == 1 and approve("plates") == 0
    crash_after(5s, "continue night")
    expect correction_refusal(each("web pages", "plates"))
      .starts_with("plates is done and irreversible")
    expect code_of("continue night") == 0
    expect outcome_of(correction("trucks")) == (0, "undo trucks, do trucks")
  })
}

test "it refuses while the edition is being unwound" with scenarios {
  at_desk(held: ["plates"], () => {
    Pressroom.quirks["undo web"] = :fails_early
    expect code_of("run night") == 1 and code_of("unwind night") == 1
    expect correction_refusal("web") == "this edition is being unwound, and takes no correction"
  })
}

test "it needs a step, a name, a reason, the lock and an unchanged plan" with scenarios {
  at_desk(held: ["plates"], () => {
    process = start_command("run night")
    wait(15s)
    expect code_of(correction("pages")) == 3 and process.wait_for_exit(1m) == 1
    for rest in ["--by Ann --why typo", "pages --by Ann", "pages --why typo"] {
      expect outcome_of("correct night {rest}") == (2, "")
    }

    write_file("night/plan", helpers.courier_plan())
    expect correction_refusal("pages").starts_with("the plan has changed")
  })
}

test "a correction's preview probes just what's covered, and records nothing" with scenarios {
  at_desk(held: ["plates"], () => {
    crash_after(15s, "run night")
    before = journal()
    expect run_command("preview night pages").stderr.contains("layout is in doubt")
    for step in ["layout", "web"] { _ = Pressroom.finish(step) }
    expect run_command("preview night pages").stdout == """
      layout: probe found_done

      STEP                   FOUND     IF YOU CORRECT
      pages                  done      redo it
      ads                    done      -
      layout                 done      redo it
      web                    IN DOUBT  -
      plates (irreversible)  not done  -
      trucks                 not done  -

      This is a preview. Nothing was stopped or recorded.

      """
    expect journal() == before and Pressroom.started[4..] == ["probe layout"]
  })
}

test "a step that needs approval is undone and left waiting, as its preview says" with scenarios {
  at_desk(held: ["web", "plates"], () => {
    expect code_of("run night") == 1 and approve("web") == 0
    expect code_of("continue night") == 1
    shown = run_command("preview night ads").stdout
    expect shown.contains("web                    done      undo it")
      and shown.count("redo it") == 2
    expect outcome_of(correction("ads"))
      == (1, "undo web, undo layout, undo ads, do ads, do layout")
    expect run_command("status night").stdout.contains("edition approve FOLDER web --by NAME")
  })
}

test "status and preview show a correction that has stopped halfway" with scenarios {
  at_desk(held: ["plates"], () => {
    expect code_of("run night") == 1 and approve("plates") == 0
    for step in ["layout", "web"] { Pressroom.quirks["undo {step}"] = :fails_early }
    Pressroom.quirks["probe web"] = :fails_early
    expect code_of(correction("pages ads")) == 1
    expect run_command("status night").stdout.lines()[2..8] == [
      "STEP                   STATE         SINCE     DETAIL",
      "pages                  done          09:00:10  do succeeded; marked for correction; kept for layout",
      "ads                    done          09:00:10  do succeeded; marked for correction; kept for layout",
      "layout                 done          09:00:40  undo failed; probe found_done; built on work that's being corrected",
      "web                    NEEDS RULING  09:00:40  undo failed; probe failed; built on work that's being corrected",
      "plates (irreversible)  not done                waits for layout",
    ]
    expect run_command("preview night").stdout.lines()[2..8] == [
      "STEP                   FOUND         IF YOU CONTINUE     IF YOU UNWIND",
      "pages                  done          redo it             undo it",
      "ads                    done          kept for web        kept for web",
      "layout                 done          undo it             undo it",
      "web                    NEEDS RULING  waits for a ruling  waits for a ruling",
      "plates (irreversible)  not done      waits for layout    -",
    ]
  })
}

test "an edition with a mark isn't finished, though every step is done" with scenarios {
  at_desk(() => {
    Pressroom.quirks["undo web"] = :fails_early
    expect code_of("run night") == 0 and code_of(correction("web")) == 1
    result = run_command("continue night")
    expect result.exit_code == 1 and result.stdout.contains("6 of 6 done. No runner is at work.")
  })
}

test "whatever fails in a correction, nothing is built on the old work" with scenarios {
  set_time_limit(120s)
  at_desk(held: ["plates"], () => {
    expect code_of("run night") == 1 and give_approvals()
    give_correction(["pages", "ads"], command => {
      if simulate(() => code_of(command)) is 0 | 1 { expect corrections_recorded() == 1 }
      power_loss()
    })

    expect_to_recover_with_approvals(each(true, false))
  })
}

test "a correction, an approval and a continue that come together take turns" with scenarios {
  at_desk(held: ["plates"], () => {
    expect code_of("run night") == 1
    commands = ["approve night plates --by Ann", "continue night", correction("pages")]
    Pressroom.approved.add("plates")
    codes = simulate(only: [], () => tasks.map(commands, command => code_of(command)))
    expect codes[0] is 0 | 3 and codes[1] is 0 | 1 | 3 and codes[2] is 0 | 3
    expect corrections_recorded() == if codes[2] == 0 { 1 } else { 0 }
    expect Pressroom.in_effect.has("plates") == (codes[1] == 0)
    expect_to_recover_with_approvals(true)
  })
}
