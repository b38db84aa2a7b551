// These tests run the real main on a simulated machine.
import server/scenarios {
  CommandResult, main_host, run_command, read_file, remove_file, set_disk_fault, start_command,
  wait, write_file,
}
import ./helpers { at_desk, code_of, crash_after, everything, in_effect, journal, starts_of }
import ./pressroom { FakeShell, Pressroom, Room }
import ./shell { Shell }

with Pressroom = Room {}, Shell = FakeShell {}

test "check lists the steps, or says what's wrong" with scenarios {
  at_desk(() => {
    expect run_command("check night").stdout == """
      Courier

      STEP    LIMIT  UNDO          AFTER
      pages   1m0s   yes
      ads     1m0s   yes
      layout  1m0s   yes           pages, ads
      web     1m0s   yes           ads
      plates  1m0s   irreversible  layout
      trucks  1m0s   yes           plates

      """
    write_file("night/plan", "edition: Courier\nstep: pages")
    expect run_command("check night")
      == CommandResult { exit_code: 2, stderr: "edition: plan, line 2: `do:` is missing\n" }
    expect run_command("check day").exit_code == 4
  })
}

test "independent steps run side by side, and each runs once" with scenarios {
  at_desk(() => {
    began = Clock.now()
    expect code_of("run night") == 0
    expect (Clock.now() - began).seconds() == 40
    expect in_effect() == everything and Pressroom.started.size == 6
    expect code_of("run night") == 2 and Pressroom.started.size == 6
  })
}

test "--jobs limits how many run at once" with scenarios {
  at_desk(() => {
    expect code_of("run night --jobs 1") == 0
    expect in_effect() == everything and Pressroom.most_at_once == 1
  })
}

test "a step that fails is probed, and holds only its own branch" with scenarios {
  at_desk(() => {
    Pressroom.quirks["do pages"] = :fails_early
    expect code_of("run night") == 1
    expect in_effect() == "ads web" and starts_of("do pages") == 1 and starts_of("probe pages") == 1
  })
}

test "a step that fails after taking effect isn't repeated" with scenarios {
  at_desk(() => {
    Pressroom.quirks["do plates"] = :fails_late
    expect code_of("run night") == 0
    expect in_effect() == everything and starts_of("do plates") == 1
  })
}

test "of three runners that start together, one does the work" with scenarios {
  at_desk(() => {
    codes = simulate(only: [], () => tasks.map_index(3, _ => code_of("run night")))
    expect codes.count(code => code == 0) == 1 and codes.all(code => code is 0 | 2 | 3)
    expect in_effect() == everything and Pressroom.started.size == 6
  })
}

test "a plan with a mistake begins nothing" with scenarios {
  at_desk(() => {
    write_file("night/plan", "edition: Courier")
    expect code_of("run night") == 2 and read_file("night/.edition/journal") is none
  })
}

test "the edition goes on when nobody reads the runner's output" with scenarios {
  at_desk(() => {
    process = start_command("run night")
    process.close_output()
    _ = process.wait_for_exit(5m)
    expect in_effect() == everything
  })
}

test "status shows a run in progress, and then what a crash left in doubt" with scenarios {
  at_desk(() => {
    expect code_of("status night") == 2
    Pressroom.quirks["do pages"] = :fails_early
    process = start_command("run night")
    wait(15s)
    expect run_command("status night").stdout == """
      Courier, begun 2027-03-01 09:00:00 UTC

      STEP                   STATE     SINCE     DETAIL
      pages                  probing   09:00:10  do failed; probe began
      ads                    done      09:00:10  do succeeded
      layout                 not done            waits for pages
      web                    running   09:00:10  do began
      plates (irreversible)  not done            waits for layout
      trucks                 not done            waits for plates

      1 of 6 done. A runner is at work.

      """

    process.signal(:kill)
    expect process.wait_for_exit(1s) == 137
    after = run_command("status night").stdout
    expect after.count("IN DOUBT") == 2 and after.contains("No runner is at work.")
  })
}

// The lock file's mode keeps out any account but the one that made it.
fn status_for_a_colleague() -> CommandResult {
  main_host().edit_disk(disk => { disk.denied = ["night/.edition/lock"] })
  result = run_command("status night")
  main_host().edit_disk(disk => disk.denied.clear())
  result
}

test "an editor who can't open the lock file gets the owner's status" with scenarios {
  at_desk(() => {
    process = start_command("run night")
    wait(15s)
    expect status_for_a_colleague() == run_command("status night")
    expect status_for_a_colleague().stdout.ends_with("A runner is at work.\n")

    process.signal(:kill)
    expect process.wait_for_exit(1s) == 137
    expect status_for_a_colleague() == run_command("status night")
    expect status_for_a_colleague().stdout.contains("No runner is at work.")
  })
}

test "whichever file an editor is denied, status works if history does" with scenarios {
  at_desk(() => {
    process = start_command("run night")
    wait(15s)
    if each(true, false) {
      process.signal(:kill)
      expect process.wait_for_exit(1s) == 137
    }

    owners = run_command("status night")
    name = each("plan", ".edition/lock", ".edition/journal", ".edition/output")
    main_host().edit_disk(disk => { disk.denied = ["night/{name}"] })
    if code_of("history night") == 0 { expect run_command("status night") == owners }
  })
}

test "status leaves no lock file of its own, and editors who watch never turn a runner away"
    with scenarios {
  at_desk(() => {
    crash_after(15s, "run night")
    remove_file("night/.edition/lock")
    expect code_of("status night") == 0 and read_file("night/.edition/lock") is none
    commands = ["status", "status", "continue", "status"]
    codes = simulate(only: [], () => tasks.map(commands, command => code_of("{command} night")))
    expect codes == [0, 0, 0, 0] and in_effect() == everything
  })
}

test "a command that outlived its runner may finish, and isn't repeated" with scenarios {
  at_desk(() => {
    expect code_of("continue night") == 2
    crash_after(25s, "run night")
    expect code_of("continue night") == 0
    expect in_effect() == everything and starts_of("do plates") == 1
    expect starts_of("probe plates") == 1 and Pressroom.started.size == 7
  })
}

test "one that's stopped, by --stop or its time limit, is probed and run again" with scenarios {
  at_desk(() => {
    crash_after(25s, "run night")
    is_late = each(true, false)
    if is_late { wait(1m) }
    expect code_of(if is_late { "continue night" } else { "continue night --stop" }) == 0
    expect in_effect() == everything and starts_of("do plates") == 2
  })
}

test "a process that won't stop holds its branch, and its step isn't probed" with scenarios {
  at_desk(() => {
    Pressroom.quirks["do pages"] = :wont_stop
    crash_after(5s, "run night")
    expect code_of("continue night") == 1
    expect in_effect() == "ads web" and starts_of("probe pages") == 0

    Pressroom.quirks.clear()
    expect code_of("continue night") == 0 and in_effect() == everything
  })
}

test "continue tries a failed step again" with scenarios {
  at_desk(() => {
    Pressroom.quirks["do layout"] = :fails_early
    expect code_of("run night") == 1
    Pressroom.quirks.clear()
    expect code_of("continue night") == 0 and in_effect() == everything
  })
}

test "Ctrl-C at any time is recovered like a crash" with scenarios {
  at_desk(() => {
    process = start_command("run night")
    wait(each(5s, 10s, 15s, 25s, 35s))
    process.signal(:int)
    expect process.wait_for_exit(5s) == 130
    expect code_of("continue night") == 0 and in_effect() == everything
  })
}

test "unwind undoes what was done, including what only a probe can show" with scenarios {
  at_desk(() => {
    crash_after(15s, "run night")
    result = run_command("unwind night")
    expect result.exit_code == 0 and result.stdout.ends_with("The edition is unwound.\n")
    expect in_effect() == "" and starts_of("undo layout") == 1 and starts_of("do plates") == 0
  })
}

test "unwind never passes the plates, even if the journal didn't see them go" with scenarios {
  at_desk(() => {
    if each(true, false) { crash_after(25s, "run night") } else { expect code_of("run night") == 0 }
    result = run_command("unwind night")
    expect result.exit_code == 1 and in_effect() == "ads layout pages plates"
    expect result.stdout.contains("kept for plates") and result.stdout.contains("can't be undone")
    expect result.stdout.ends_with("unwound as far as its irreversible steps allow.\n")
  })
}

test "unwind --stop can catch the plates before they go" with scenarios {
  at_desk(() => {
    crash_after(25s, "run night")
    expect code_of("unwind night --stop") == 0 and in_effect() == ""
  })
}

test "an undo that fails holds what its step depends on, until the next unwind" with scenarios {
  at_desk(() => {
    crash_after(15s, "run night")
    Pressroom.quirks["undo web"] = :fails_early
    expect code_of("unwind night") == 1 and in_effect() == "ads web" and starts_of("undo web") == 1
    Pressroom.quirks["undo web"] = :fails_late
    expect code_of("unwind night") == 0 and in_effect() == ""
  })
}

test "continue doesn't turn an unwind around unless it's told to" with scenarios {
  at_desk(() => {
    crash_after(15s, "run night")
    crash_after(20s, "unwind night")
    expect code_of("continue night") == 2 and starts_of("do plates") == 0
    expect code_of("continue night --redo") == 0 and in_effect() == everything
  })
}

fn rule(step_and_ruling: Str) -> Int {
  code_of("rule night {step_and_ruling} --by Ann --why looked")
}

test "a branch whose probe can't tell waits for a ruling, and the others go on" with scenarios {
  at_desk(() => {
    Pressroom.quirks["probe pages"] = :fails_early
    crash_after(5s, "run night")
    result = run_command("continue night")
    expect result.exit_code == 1 and result.stdout.contains("edition rule FOLDER pages")
    expect in_effect() == "ads pages web"

    Pressroom.quirks.clear()
    expect code_of("continue night") == 1 and starts_of("probe pages") == 1
    expect rule("pages done") == 0 and in_effect() == "ads pages web"
    expect run_command("status night").stdout.contains("Ann ruled it done: looked")
    expect code_of("continue night") == 0 and starts_of("do pages") == 1
  })
}

test "plates that may be out hold an unwind until the editor rules that they aren't"
    with scenarios {
  at_desk(() => {
    Pressroom.quirks["probe plates"] = :fails_early
    crash_after(25s, "run night")
    expect code_of("unwind night --stop") == 1 and in_effect() == "ads layout pages"
    expect rule("plates not-done") == 0
    expect code_of("unwind night") == 0 and in_effect() == ""
  })
}

test "a ruling is refused where there's better evidence, or none was asked for" with scenarios {
  at_desk(() => {
    Pressroom.quirks["do ads"] = :wont_stop
    crash_after(5s, "run night")
    expect rule("pages not-done") == 2
    expect Pressroom.started == ["do pages", "do ads", "probe pages"]
    for step in ["ads", "layout", "sports"] { expect rule("{step} done") == 2 }
    (step, problem) = each(
      ("pages", "is known to be done, and takes no ruling"),
      ("layout", "is known not to be done, and takes no ruling"),
      ("ads", "may still be running, or couldn't be probed"),
    )
    expect run_command("rule night {step} done --by Ann --why looked").stderr
      == "edition: {step} {problem}\n"
    expect not journal().contains("ruled")
  })
}

test "a ruling straight after a crash probes first, and needs a name and a reason" with scenarios {
  at_desk(() => {
    Pressroom.quirks["probe ads"] = :fails_early
    crash_after(5s, "run night")
    expect code_of("rule night ads done --by Ann") == 2
    expect rule("ads done") == 0 and starts_of("probe ads") == 1
  })
}

test "a preview shows both ways on, and changes nothing" with scenarios {
  at_desk(() => {
    crash_after(15s, "run night")
    _ = Pressroom.finish("layout")
    before = journal()
    expect run_command("preview night").stdout == """
      layout: probe found_done
      web: its do may still be running: sh (pid 9)

      STEP                   FOUND     IF YOU CONTINUE            IF YOU UNWIND
      pages                  done      -                          undo it
      ads                    done      -                          kept for web
      layout                 done      -                          undo it
      web                    IN DOUBT  settle and probe it first  settle and probe it first
      plates (irreversible)  not done  run it                     -
      trucks                 not done  run it                     -

      This is a preview. Nothing was stopped or recorded.

      """
    expect journal() == before and Pressroom.is_live("web")
    expect Pressroom.started[4..] == ["probe layout"]
  })
}

test "a preview shows what would wait for a ruling" with scenarios {
  at_desk(() => {
    crash_after(25s, "run night")
    _ = Pressroom.finish("plates")
    Pressroom.quirks["probe plates"] = :fails_early
    shown = run_command("preview night").stdout
    expect shown.contains("NEEDS RULING  waits for a ruling  waits for a ruling")
    expect shown.contains("waits for plates") and shown.contains("kept for plates")
  })
}

test "an edited plan holds the edition until it's adopted or moved aside" with scenarios {
  at_desk(() => {
    Pressroom.quirks["do web"] = :fails_early
    expect code_of("run night") == 1
    write_file("night/plan", "# Only a comment is new.\n" + helpers.courier_plan())
    expect code_of("continue night") == 1

    write_file("night/plan", helpers.courier_plan().replace("do web", "do web again"))
    for command in ["continue", "unwind", "preview"] { expect code_of("{command} night") == 2 }
    if each(true, false) {
      expect code_of("amend night") == 0
      expect code_of("continue night") == 0 and starts_of("do web again") == 1
    } else {
      remove_file("night/plan")
      expect code_of("continue night") == 1 and starts_of("do web") == 3
    }
  })
}

test "an amendment can't change the steps, their order or what's irreversible" with scenarios {
  at_desk(() => {
    expect code_of("run night") == 0
    (from, to) = each(
      ("irreversible: yes", "undo: recall"),
      ("after: layout", ""),
      ("step: trucks", "step: vans"),
      ("after: plates", "after: plates\nstep: extra\ndo: x\nundo: x\nprobe: x"),
    )
    write_file("night/plan", helpers.courier_plan().replace(from, to))
    expect run_command("amend night").stderr.contains("only its commands and limits can change")
  })
}

test "history lists a crash, its recovery and a ruling" with scenarios {
  at_desk(() => {
    Pressroom.quirks["probe pages"] = :fails_early
    crash_after(5s, "run night --jobs 1")
    expect code_of("unwind night") == 1 and rule("pages done") == 0
    expect run_command("history night").stdout == """
      ENTRY  TIME                 STEP   EVENT
      0001   2027-03-01 09:00:00         the edition was begun
      0002   2027-03-01 09:00:00  pages  do began
      0003   2027-03-01 09:00:05         the editor chose to unwind
      0004   2027-03-01 09:00:05  pages  settling began
      0005   2027-03-01 09:00:10  pages  do unseen
      0006   2027-03-01 09:00:10  pages  probe began
      0007   2027-03-01 09:00:20  pages  probe failed
      0008   2027-03-01 09:00:20  pages  Ann ruled it done: looked

      """
  })
}

test "sample makes a valid edition, and never over another" with scenarios {
  at_desk(() => {
    expect run_command("sample practice").stdout.contains("irreversible")
    expect code_of("sample night") == 2 and read_file("night/plan") == helpers.courier_plan()
  })
}

test "a failure points to the command's output" with scenarios {
  at_desk(() => {
    Pressroom.quirks["do ads"] = :fails_early
    expect run_command("run night").stdout
      .contains("ads: do failed (see night/.edition/output/0003.ads.do.log)")
  })
}

test "on a full disk, running commands may finish and nothing more begins" with scenarios {
  at_desk(() => {
    process = start_command("run night")
    wait(5s)
    set_disk_fault(:full)
    expect process.wait_for_exit(1m) == 4
    expect in_effect() == "ads pages" and Pressroom.started.size == 2

    set_disk_fault(:ok)
    expect code_of("continue night") == 0 and in_effect() == everything
  })
}

test "damage to the last few entries is refused, and can't hide a choice to unwind" with scenarios {
  at_desk(() => {
    crash_after(15s, "run night")
    crash_after(1s, "unwind night")
    var lines = journal().lines().map(line => "{line}\n")
    expect lines[lines.size - 3].contains("unwind")
    for at in lines.size - each(2, 3)..lines.size { lines[at] = "x" + lines[at][1..] }
    damaged = lines.join("")
    write_file("night/.edition/journal", damaged)
    for command in ["continue", "unwind", "preview", "status", "history", "amend", "run"] {
      result = run_command("{command} night")
      expect result.exit_code == 4 and result.stderr.contains("its checksum is wrong")
    }

    expect rule("layout done") == 4
    expect journal() == damaged and Pressroom.started.size == 4
  })
}

test "damage to the last entry alone can't hide a choice to unwind" with scenarios {
  at_desk(() => {
    for step in ["pages", "ads"] { Pressroom.quirks["do {step}"] = :fails_early }
    expect code_of("run night") == 1 and code_of("unwind night") == 0
    Pressroom.quirks.clear()
    write_file("night/.edition/journal", journal().replace("unwind", "unwinD"))
    expect code_of("continue night") == 4 and starts_of("do plates") == 0
  })
}

test "the editor is told what a ruling means, since \"done\" could be said of an undo"
    with scenarios {
  at_desk(() => {
    crash_after(15s, "run night")
    Pressroom.quirks["undo ads"] = :fails_late
    Pressroom.quirks["probe ads"] = :fails_early
    expect run_command("unwind night").stdout.ends_with("""
      Look at what ads left, and then record your ruling:
        edition rule FOLDER ads done|not-done --by NAME --why REASON
      Say done if the step is in effect, and not-done if it isn't, as after an undo that worked.

      """)
    expect rule("ads not-done") == 0 and code_of("unwind night") == 0 and starts_of("undo ads") == 1
  })
}
