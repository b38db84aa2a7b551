# edition

Runs a newspaper edition's production steps on Linux. After a crash it settles what's still running,
probes what's uncertain, and lets the editor finish the edition or undo it. It can also hold a step
for the editor's approval, redo just the steps that a late correction touches, and record a step
that the desk did or undid by hand.

Build it with `stet build`, which writes `tmp/main`, and put that on your PATH as `edition`.

## Rehearse a crash

    edition sample night                     # an edition that only touches its own folder
    edition run night --crash-after 8        # dies after its eighth journal entry
    edition status night                     # a step is IN DOUBT
    edition preview night                    # probes it, and shows both ways on
    edition continue night --crash-inside 3  # the recovery dies halfway through an entry
    edition unwind night                     # or `continue` again
    edition history night

And one that needs a ruling:

    edition sample late
    touch late/hang-fill-plate-room
    edition run late & sleep 6; kill -9 $!   # its command lives on, with 2 of 4 pages copied
    edition continue late --stop             # stops it, and the probe can't tell
    rm -r late/hang-fill-plate-room late/plate-room
    edition rule late fill-plate-room not-done --by Ann --why "I emptied the folder"
    edition continue late

## Rehearse a late correction

    edition sample proofs
    sed -i '/^step: release-plates/a\  approval: yes' proofs/plan
    edition run proofs                                # stops short of the plates
    sed -i 's/\[ad\]/[ad] Sale at/' proofs/desk.sh    # fix the ad at its source
    edition preview proofs place-ads                  # the billing and the web edition stay
    edition correct proofs place-ads --by Ann --why "The ad left out the sale"
    edition approve proofs release-plates --by Ann
    edition continue proofs                           # releases the plates

## Rehearse work by hand

    edition sample rush
    touch rush/fail-bill-advertisers
    edition run rush                                  # the billing fails
    echo "charge Hartley's Hardware 400" >> rush/billing
    edition by-hand rush bill-advertisers done --by Ann --why "I entered the charge"
    edition continue rush                             # goes on, and doesn't charge again

`edition --help` lists the commands, and the top of `desk.sh` has more ways to cause trouble.

| Exit code | Meaning |
|-|-|
| 0 | Done: the edition is finished or wholly unwound, or the command did its job |
| 1 | It stopped short, at a failed step, a needed ruling or approval, or an irreversible step |
| 2 | A mistake in the command line or the plan, or the command doesn't suit the edition |
| 3 | Another runner has the lock |
| 4 | A file couldn't be read or written, or the journal is damaged |

## The plan

An edition is a folder with a file named `plan`, which `edition check FOLDER` reads.

    # `limit` applies to each command. It's 10m if you leave it out, and a step can have its own.
    edition: The Evening Courier
    limit: 5m

    step: pages
      do: mkdir pages
      undo: rmdir pages
      probe: if test -d pages; then echo done; else echo not-done; fi

    step: plates
      after: pages
      approval: yes
      do: touch released
      irreversible: yes
      probe: if test -e released; then echo done; else echo not-done; fi
      limit: 90s

- `after` names steps above this one, with spaces between them.
- `approval: yes` holds a step's `do` until you `approve` it. `amend` can't add or remove that.
- A command is one line for `/bin/sh`. It runs in the folder, with its step's name in
  `$EDITION_STEP` and no input.
- **What a command leaves in the background gets 3 s to end by itself,** within the time limit. If it
  does, as a script's `tee` will, its output is kept and the command counts as having left nothing.
  Otherwise it's stopped, and the command isn't believed, even if it exited with 0.
- What a command prints is kept, in order, even after its runner has died. It goes through a pipe to
  a `tee` process, which writes the file. Killing that with SIGKILL breaks the pipe.
- **An output file keeps the first 100 MiB** (104,857,600 bytes). The rest is dropped, the command
  goes on, and once it has ended, `status` and `history` add `output was cut short`. A probe whose
  standard output passes that limit can't tell.
- A `do` or an `undo` that exits with 0 is believed, so it should `sync` work that has to outlast a
  power cut. After any other end, the step is probed.
- A probe must change nothing. It answers by exiting with 0, with `done` or `not-done` as the last
  line of its standard output. Anything else means that it can't tell, which is the right answer for
  half-done work. Its standard error is kept in the same file, and the two may be out of order there.
- In an answer or a ruling, `done` means that the step is in effect. So after an undo that worked,
  it's `not-done`.

The runner keeps its files in `FOLDER/.edition`. `journal` has a line for each entry: a CRC-32, and
then JSON. `output/` has each command's output, and an empty receipt for each of your decisions.
Recovery checks the journal against those, so leave them there. Use a new folder for each night.
Any account that can read the journal and list `output/` gets the same `status` and `history`.

## Approvals and corrections

- `approve` runs nothing, so `continue` afterward. It takes a step that's known not to be done, once
  all that the step rests on is done and unmarked. The approval outlasts crashes and failed
  attempts, and lapses once an undo begins on the step or on anything that it rests on.
- `correct` covers the steps that you name and all that rests on them. It settles and probes those
  that are in doubt, marks the named ones, and then undoes and runs again those that were done. It
  exits with 0 if it redid them all, and with 1 if one failed or now waits for approval.
- It refuses if a named step isn't done, a covered one is still in doubt or needs a ruling, a
  covered irreversible step is done, or the edition is being unwound. **A plain `correct` lets a
  release of the plates that outlived its runner go through,** so use `--stop` to cut it off.
- A mark lasts until its step is known not to be done, and nothing that rests on it begins until
  then. After a failure or a crash, `continue` takes up the correction and finishes the edition. If
  `history` doesn't show the correction, it wasn't recorded, so give it again.
- A second `correct` redoes only what's done when it's recorded. `continue` runs what a failed first
  one had already undone, so give that afterward, even if the second exits with 0.

## Work by hand

- `by-hand` takes your word, and runs no command or probe. `done` says that you did a step that was
  known not to be done, and `not-done` that you undid one that was done. The step is then like any
  other in that state, and the edition is still being finished or unwound, as it was before.
- Record steps in the order that the runner would take them. `done` is refused until all that the
  step rests on is done and unmarked. `not-done` is refused while anything that rests on the step
  may be in effect, and always for an irreversible step.
- A step that's in doubt or needs a ruling is refused too, so use `rule` on it. If you redid a
  marked step yourself, record `not-done` and then `done`.
- **Work that isn't recorded may be repeated.** After a refusal or a crash, see that `history` shows
  it before you `continue` or `unwind`.

## After a crash

- A command that outlived its runner may finish, unless you give `--stop`. **So a plain `unwind`
  lets a release of the plates that's under way go through.** Use `unwind --stop` to cut it off.
- An irreversible step holds itself and all that it rests on. Other branches still unwind.
- Once such a command has itself ended, a recovery treats what it left as a live runner would. That
  gets 3 s from when the recovery sees the end, and is then stopped, and the step is probed. If the
  command has lost its tag (see below) or its tracker (stet-exec) was killed, there's no telling
  leftovers from work, so they get the rest of the time limit.
- **While no runner watches, what a command leaves in the background goes on working,** and the
  command may run for up to twice its limit. One limit after the runner's death, both are killed by
  SIGKILL, **with no chance to clean up,** so the step may need a ruling. A probe is stopped when its
  runner dies. A runner that's suspended (Ctrl-Z) enforces no limit at all.
- You can rehearse on a copy of an edition, even while it runs. A recovery waits for a command that
  was begun in another folder, but never stops it. With `--stop`, or at the time limit, it leaves
  that step in doubt and exits with 1. Recover again once the command has gone.
- A folder that's renamed on the same disk is still the same edition. One that's moved to another
  disk may count as a copy, and then its recovery can't stop the commands from before the move.
- If the folder is renamed mid-run, or its link is pointed elsewhere, the run stops with 4. A step
  that was being probed or settled stays in doubt, and a preview shows no answer for it. Recover
  under the folder's new name.
- Recovery can miss a process, and its step could then be repeated. There's no cgroup, so it finds
  one by a tag in its resource limits, or by the lock on its output file. It's missed only if it
  has lost both, as `sudo` with its output redirected may (that hasn't been tried).
  - The tag is lost if both `ulimit -f` and `ulimit -d` are set, by the operator or the step.
    A step that runs another edition does that to the inner edition's commands.
  - The lock is lost if the output file is removed. It's also lost if the process has closed both
    its output and file 100, and its tracker (stet-exec) has been killed or has given up on it.
    Killing its `tee` counts as closing its output.

## What's proved, and what's tested

The proofs say what may be done and recorded. That a command then does all that you asked is only
tested: for example, that `unwind` and `approve` record your decision, and that `by-hand` refuses no
more than these rules do. REVIEWS.md has the known bugs.

Proved, for any plan, of the rules that the runner consults:
- A step may begin exactly when it's known not to be done, all that it depends on is done and isn't
  waiting to be corrected, and it has any approval that it needs. It may be undone exactly when it's
  done, is reversible, and all that depends on it is known not to be.
- A step can be recorded as done by hand exactly when it could begin, approval aside, and as undone
  by hand exactly when it could be undone. Like any undo, that ends approvals and its mark.
- An approval is taken exactly when the step needs one and could otherwise begin. It stands only
  while all that the step rests on, however indirectly, is done. It ends when an undo begins on any
  of that or on the step, and at no other time.
- Steps can be marked for correction exactly when they're all done and reversible, and each step
  that rests on them is too, or is known not to be done. A mark lasts until its step is known not to
  be done. Until then, nothing that rests on it, however indirectly, may be run or approved.
- Once an irreversible step may be in effect, neither it nor anything that it rests on, however
  indirectly, can be undone. Amending the plan can't change dependencies, what's irreversible or
  what needs approval.
- A step becomes known only by its command's success, a probe's answer, a ruling or a record of work
  by hand. After a probe that can't tell, only a ruling moves it on.
- A command that fails, times out or leaves processes behind never counts as a success or an answer.

Proved of the journal:
- A step's do, undo or probe starts only once the rules have allowed it and its own entry has been
  written and flushed. The one exception is a preview's probe, since a preview records nothing.
- Reading gives just the entries that the lines hold, in order, and leaves out one last line at
  most.
- What a runner has written reads back as the state that the runner had. Half a line after it can't
  turn that into another state. This takes it that the file holds what was written to it.
- The only ruling, approval, correction or work by hand that's recorded is the one on the command
  line. While the journal says that the edition is being unwound, `continue` records nothing without
  `--redo`.
- `by-hand` runs nothing and stops nothing. It writes no entry but its own, has flushed that if it
  succeeds, and writes none if it refuses. That entry doesn't change the edition's direction.
- Once the journal says that a step was done by hand, no later entry begins its do until one has
  begun to undo it, or says that it was undone by hand. The same holds the other way around.
- A correction's entry marks just the steps that it names, and isn't taken during an unwind.
  `correct` begins no command for a step that it doesn't cover, and no do or undo until that entry
  is on disk. It may stop a command that outlived its runner before then, even if it then refuses.
- `approve` runs nothing and stops nothing.
- `status` and `history` only read files. They change none, and take no lock.

Proved of processes:
- Once a command has begun, the runner begins nothing else for its step until it has recorded how
  that command ended.
- A command only counts as ended if it exited with 0 and left nothing to kill, or if the latest
  search found it gone: no lock on its output file, and no process with its tag (see "After a
  crash"). A search that fails doesn't count. A command that outlived its runner is never taken for
  a success just because it has gone.
- Recovery only signals a command if the device, inode and creation time that were recorded for its
  folder are this folder's. That they tell a copy from a renamed folder is only tested, as is what
  happens with an older version's journal, which doesn't have them.
- Recovery signals nothing until it has seen the command itself exit, or a wait for it has run out.
  That it picks the right process to watch, and how long it waits, are only tested.
- If the system couldn't start a probe's shell, that's never recorded as a probe that can't tell.
  A probe whose own script is missing is recorded so, and needs a ruling.
- A probe's answer is taken from a pipe that was made for that run of it, and is only believed once
  the pipe has ended within 100 MiB, and the process that feeds it has exited with 0. So must the
  one that writes its output file, unless that's full. That the pipe carries just its standard
  output is only tested.
- The process that writes an output file is started with a limit on file size of 100 MiB at most.
- A command is only started once its folder has been opened and found to be the edition's own. A
  probe's answer is only recorded or previewed after another such check.
- A preview doesn't probe a step until its last command has ended or been found gone, and no probe
  begins while an earlier preview's probe of that step still has its lock.

These proofs stop at the operating system. That the tracker, the lock and the tag between them show
every live process, and that what has gone is in fact reported so, is only tested. "After a crash"
has the case in which a process is missed.

Checked on every call: that an end is recorded for the very command that its step is busy with, and
that nothing is written to the journal after a write has failed.

Only tested:
- Reading the plan, the command line and a probe's last line.
- That a half-written entry is dropped and not refused, and that damage is noticed. The loss of a
  decision can go unnoticed if the command that recorded it crashed before it left its receipt.
- The runner's lock, and that `status` sees it, even when it's denied other files (on a simulated
  disk).
- Picking the next work, so that an unwind only undoes, `continue` undoes only what a correction
  covers, and `correct` redoes just what was done. That `correct` settles only covered steps, and
  its exit code.
- That `/bin/sh` gets the plan's command, once. Time limits, and finding and stopping processes,
  with their tags or without.
- That output is kept, that its file stops at 100 MiB, and that leftovers get their 3 s.
- What the previews and the displays show, such as how `history` words work by hand.

Recovery as a whole is tested by simulated kills, power cuts and disk errors, and by killing the
real program after and inside journal entries. Both try each such point on a fixed plan, and some of
them on drawn plans, which may have several irreversible steps. Corrections and work by hand get the
same, but only the simulation draws plans for them. That a probe, a ruling or a record of work by
hand tells the truth is up to you.
