// These tests run the real main on a simulated machine.
import server/scenarios { CommandResult, run_command, write_file }

const courier = """
  edition: Courier
  step: pages
    do: do pages
    undo: undo pages
    probe: probe pages
  step: plates
    after: pages
    do: do plates
    irreversible: yes
    probe: probe plates
    limit: 30s
  """

fn at_desk(scene: fn()) {
  scenarios.run(main, autostart: false, files: [("night/plan", courier)], scene)
}

test "check lists the steps, or says what's wrong" with scenarios {
  at_desk(() => {
    expect run_command("check night").stdout == """
      Courier

      STEP    LIMIT  UNDO          AFTER
      pages   10m0s  yes
      plates  30s    irreversible  pages

      """
    write_file("night/plan", "edition: Courier\nstep: pages")
    expect run_command("check night")
      == CommandResult { exit_code: 2, stderr: "edition: plan, line 2: `do:` is missing\n" }
    expect run_command("check day").exit_code == 4
  })
}
