// Holds steps for the editor's approval, with the real main on a simulated machine.
import server/scenarios { run_command, write_file }
import ./helpers
import ./main
import ./pressroom { FakeShell, Pressroom, Room }
import ./shell { Shell }

with Pressroom = Room {}, Shell = FakeShell {}

fn plan_holding(steps: [Text]) -> Text { helpers.with_approvals(helpers.courier_plan(), steps) }

fn at_desk(held: [Text], scene: fn()) {
  scenarios.run(main.main, autostart: false, files: [("night/plan", plan_holding(held))], scene)
}

fn code_of(arguments: Str) -> Int { run_command(arguments).exit_code }
fn in_effect() -> Text { Pressroom.in_effect.keys().sorted().join(" ") }

test "check shows which steps need approval" with scenarios {
  at_desk(["plates"], () => {
    expect run_command("check night").stdout.lines().filter(row => row.contains("approval"))
      == ["plates (needs approval)  1m0s   irreversible  layout"]
  })
}

test "a step that needs approval holds its own branch" with scenarios {
  at_desk(["layout", "plates"], () => {
    expect code_of("run night") == 1 and code_of("continue night") == 1
    expect in_effect() == "ads pages web" and Pressroom.started.size == 3
    expect run_command("preview night").stdout == """
      No step needed a probe.

      STEP                   FOUND     IF YOU CONTINUE     IF YOU UNWIND
      pages                  done      -                   undo it
      ads                    done      -                   undo it
      layout                 not done  waits for approval  -
      web                    done      -                   undo it
      plates (irreversible)  not done  waits for layout    -
      trucks                 not done  waits for plates    -

      This is a preview. Nothing was stopped or recorded.

      """
  })
}

test "an amendment can't add or remove the need for approval" with scenarios {
  at_desk(["plates"], () => {
    expect code_of("run night") == 1
    write_file(
      "night/plan",
      if each(true, false) { plan_holding([]) } else { plan_holding(["plates", "web"]) },
    )
    expect code_of("amend night") == 2 and code_of("continue night") == 2
  })
}
