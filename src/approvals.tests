// Holds steps for the editor's approval, with the real main on a simulated machine.
import server/scenarios { power_loss, run_command, start_command, wait, write_file }
import ./editor { expect_to_recover, give_approvals }
import ./helpers { approve, at_desk, code_of, everything, in_effect, journal, refusal_of }
import ./pressroom { FakeShell, Pressroom, Room }
import ./shell { Shell }

with Pressroom = Room {}, Shell = FakeShell {}

fn plan_holding(steps: [Text]) -> Text { helpers.with_approvals(helpers.courier_plan(), steps) }
fn status() -> Text { run_command("status night").stdout }

test "check shows which steps need approval" with scenarios {
  at_desk(held: ["plates"], () => {
    expect run_command("check night").stdout.lines().filter(row => row.contains("approval"))
      == ["plates (needs approval)  1m0s   irreversible  layout"]
  })
}

test "a step that needs approval holds its own branch" with scenarios {
  at_desk(held: ["layout", "plates"], () => {
    expect code_of("run night") == 1 and code_of("continue night") == 1
    expect in_effect() == "ads pages web" and Pressroom.started.size == 3
    expect run_command("preview night").stdout == """
      No step needed a probe.

      STEP                   FOUND     IF YOU CONTINUE     IF YOU UNWIND
      pages                  done      -                   undo it
      ads                    done      -                   undo it
      layout                 not done  waits for approval  -
      web                    done      -                   undo it
      plates (irreversible)  not done  waits for layout    -
      trucks                 not done  waits for plates    -

      This is a preview. Nothing was stopped or recorded.

      """
  })
}

test "an amendment can't add or remove the need for approval" with scenarios {
  at_desk(held: ["plates"], () => {
    expect code_of("run night") == 1
    write_file(
      "night/plan",
      if each(true, false) { plan_holding([]) } else { plan_holding(["plates", "web"]) },
    )
    expect code_of("amend night") == 2 and code_of("continue night") == 2
  })
}

test "approve runs nothing, and the next continue lets the step go" with scenarios {
  at_desk(held: ["plates"], () => {
    expect approve("plates") == 2 and code_of("run night") == 1
    expect approve("plates") == 0 and approve("plates") == 0 and Pressroom.started.size == 4
    expect code_of("continue night") == 0 and in_effect() == everything
    expect run_command("history night").stdout
      .contains("0010   2027-03-01 09:00:20  plates  Ann approved it\n")
  })
}

test "status gives the command for each approval that's due, and shows those that stand"
    with scenarios {
  at_desk(held: ["layout", "web", "plates"], () => {
    expect code_of("run night") == 1
    expect status().count("edition approve FOLDER") == 2 and approve("web") == 0
    expect status() == """
      Courier, begun 2027-03-01 09:00:00 UTC

      STEP                   STATE     SINCE     DETAIL
      pages                  done      09:00:10  do succeeded
      ads                    done      09:00:10  do succeeded
      layout                 not done            waits for approval
      web                    not done            approved by Ann
      plates (irreversible)  not done            waits for layout
      trucks                 not done            waits for plates

      2 of 6 done. No runner is at work. You can `preview` the recovery, and then `continue` or `unwind`.
      To let a waiting step go, approve it while no runner is at work, and then `continue`:
        edition approve FOLDER layout --by NAME

      """
  })
}

fn approval_refusal(step: Str) -> Text { refusal_of("approve night {step} --by Ann") }

test "an approval is refused unless the step needs one and is ready for it" with scenarios {
  at_desk(held: ["layout", "plates"], () => {
    expect code_of("run night") == 1
    expect approval_refusal("sports") == "the plan has no step named sports"
    expect approval_refusal("web") == "web needs no approval"
    expect approval_refusal("plates") == "plates can't be approved while it waits for layout"
    expect code_of("approve night layout") == 2 and approve("layout") == 0

    process = start_command("continue night")
    wait(each(5s, 15s))
    process.signal(:kill)
    _ = process.wait_for_exit(1s)
    expect approval_refusal("layout")
      == "layout can only be approved while it's known not to be done"
  })
}

test "approve needs the lock and an unchanged plan" with scenarios {
  at_desk(held: ["pages"], () => {
    process = start_command("run night")
    wait(5s)
    expect approve("pages") == 3 and process.wait_for_exit(1m) == 1
    write_file("night/plan", plan_holding(["pages"]).replace("do web", "post web"))
    expect approval_refusal("pages").starts_with("the plan has changed")
    expect code_of("amend night") == 0 and approve("pages") == 0
  })
}

test "an approval outlasts a failed attempt, an amendment and a power cut" with scenarios {
  at_desk(held: ["plates"], () => {
    Pressroom.quirks["do plates"] = :fails_early
    expect code_of("run night") == 1 and approve("plates") == 0 and code_of("continue night") == 1
    expect status().contains("approved by Ann") and code_of("amend night") == 0
    Pressroom.quirks.clear()
    _ = start_command("continue night")
    wait(5s)
    power_loss()
    expect code_of("continue night --stop") == 0
  })
}

test "an approval doesn't outlast an unwind, even one whose undo failed" with scenarios {
  at_desk(held: ["plates"], () => {
    expect code_of("run night") == 1 and approve("plates") == 0
    if each(true, false) { Pressroom.quirks["undo layout"] = :fails_early }
    expect not run_command("unwind night").stdout.contains("approv")
    expect code_of("continue night --redo") == 1 and in_effect() == "ads layout pages web"
    expect approve("plates") == 0 and code_of("continue night") == 0
  })
}

test "a journal that has lost an approval is damaged" with scenarios {
  at_desk(held: ["plates"], () => {
    expect code_of("run night") == 1
    before = journal()
    expect approve("plates") == 0
    write_file("night/.edition/journal", before)
    expect code_of("status night") == 4 and code_of("continue night") == 4
  })
}

test "whatever fails in an approval, it's recorded or is asked for again" with scenarios {
  set_time_limit(120s)
  at_desk(held: ["plates"], () => {
    expect code_of("run night") == 1
    Pressroom.approved.add("plates")
    was_accepted = simulate(() => code_of("approve night plates --by Ann")) == 0
    power_loss()
    if give_approvals() { expect not was_accepted }
    expect_to_recover(true)
  })
}
