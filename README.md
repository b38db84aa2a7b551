# edition

`edition` runs the steps that produce a night's newspaper, such as gathering the pages, placing the
ads and releasing the plates. It's a command for Linux. You give each step a command that does it,
one that undoes it, and a *probe*, which looks at whether it took effect.

The runner starts independent steps side by side, and writes what it's about to do in a journal.
After a crash it finds out what really happened, and lets you finish the edition or undo it. It
doesn't repeat or undo a step on a guess. It can also hold a step for your approval, redo just the
steps that a late correction touches, and record a step that you did by hand.

## Write a plan and run it

Build the program with `stet build`, which writes `tmp/main`, and put that on your PATH as
`edition`.

An edition is a folder with a file named `plan`. Use a new folder for each night. In this plan, the
pages and the ads are made side by side, and the plates wait for both.

```sh
mkdir tonight
cat > tonight/plan <<'END'
edition: The Evening Courier
limit: 5m

step: pages
  do: touch pages
  undo: rm pages
  probe: if test -e pages; then echo done; else echo not-done; fi

step: ads
  do: touch ads
  undo: rm ads
  probe: if test -e ads; then echo done; else echo not-done; fi

step: plates
  after: pages ads
  irreversible: yes
  limit: 90s
  do: touch plates
  probe: if test -e plates; then echo done; else echo not-done; fi
END
edition check tonight
edition run tonight
```

`check` lists the steps, or says what's wrong with the plan. `run` prints a line as each command
begins and ends, and then shows the status, with your own date and times:

```text
The Evening Courier, begun 2027-01-07 21:30:00 UTC

STEP                   STATE  SINCE     DETAIL
pages                  done   21:30:00  do succeeded
ads                    done   21:30:00  do succeeded
plates (irreversible)  done   21:30:00  do succeeded

3 of 3 done. The edition is finished.
```

### The lines of a plan

- `after` names the steps that this one depends on, which have to be above it. A step *rests on*
  those, and on all that they rest on.
- `limit` is how long each command may take. It's 10m if you leave it out, and a step can have its
  own.
- `irreversible: yes` is for a step that can't be taken back. Such a step can't have an `undo`.
- `approval: yes` holds a step's `do` until you `approve` it.
- A line that begins with `#` is a comment.

### A step's commands

- A command is one line for `/bin/sh`. It runs in the folder, with its step's name in
  `$EDITION_STEP` and no input.
- A `do` or an `undo` that exits with 0 is believed, so it should `sync` work that has to outlast a
  power cut. After any other end, the step is probed, and the probe is believed.
- A probe must change nothing. It answers by exiting with 0, with `done` or `not-done` as the last
  line of its standard output. Anything else means that it can't tell, which is the right answer for
  half-done work. The step then waits for you to look and give a *ruling*.
- In an answer or a ruling, `done` means that the step is in effect. So after an undo that worked,
  it's `not-done`.
- What a command leaves in the background gets 3 s to end by itself, within the time limit. If it
  does, as a script's `tee` will, its output is kept and the command counts as having left nothing.
  Otherwise it's stopped, and the command isn't believed, even if it exited with 0.
- What a command prints is kept in a file, in order, even after its runner has died. A probe's
  standard error is kept in the same file as its standard output, and the two may be out of order.
- An output file keeps the first 100 MiB (104,857,600 bytes). The rest is dropped, the command goes
  on, and once it has ended, `status` and `history` add `output was cut short`. A probe whose
  standard output passes that limit can't tell.

The runner keeps its files in `FOLDER/.edition`. `journal` has a line for each entry, with a CRC-32
and then JSON. `output/` has each command's output, and an empty file for each of your decisions.
Recovery checks the journal against those, so leave them there.

## Rehearsals

`edition sample` makes an edition that only touches its own folder. The top of its `desk.sh` has
more ways to cause trouble than are shown here.

### A crash

```sh
edition sample night
edition run night --crash-after 8        # dies after its eighth journal entry
edition status night                     # a step is IN DOUBT
edition preview night                    # probes it, and shows both ways on
edition continue night --crash-inside 3  # the recovery dies halfway through an entry
edition unwind night                     # or `continue` again
edition history night
```

### A crash that needs a ruling

```sh
edition sample late
touch late/hang-fill-plate-room
edition run late & sleep 6; kill -9 $!   # its command lives on, with 2 of 4 pages copied
edition continue late --stop             # stops it, and the probe can't tell
rm -r late/hang-fill-plate-room late/plate-room
edition rule late fill-plate-room not-done --by Ann --why "I emptied the folder"
edition continue late
```

### A late correction

```sh
edition sample proofs
sed -i '/^step: release-plates/a\  approval: yes' proofs/plan
edition run proofs                                # stops short of the plates
sed -i 's/\[ad\]/[ad] Sale at/' proofs/desk.sh    # fix the ad at its source
edition preview proofs place-ads                  # the billing and the web edition stay
edition correct proofs place-ads --by Ann --why "The ad left out the sale"
edition approve proofs release-plates --by Ann
edition continue proofs                           # releases the plates
```

### A step done by hand

```sh
edition sample rush
touch rush/fail-bill-advertisers
edition run rush                                  # the billing fails
echo "charge Hartley's Hardware 400" >> rush/billing
edition by-hand rush bill-advertisers done --by Ann --why "I entered the charge"
edition continue rush                             # goes on, and doesn't charge again
```

## The other commands

`edition --help` lists the commands, and `edition COMMAND --help` gives each one's options.

`status` shows each step's state, and `history` lists the journal's entries. Both work during a run,
and from any account that can read the journal and list `output/`. The commands below need the
runner's lock, so you can't give them during a run.

| Exit code | Meaning |
|-|-|
| 0 | The edition is finished or wholly unwound, or the command did its job. |
| 1 | It stopped short, at a failed step, a needed ruling or approval, or an irreversible step. |
| 2 | The command line or the plan has a mistake, or the command doesn't suit the edition. |
| 3 | Another runner has the lock. |
| 4 | A file couldn't be read or written, or the journal is damaged. |

### After a crash or a failure

A step is *in doubt* when nobody knows whether it took effect. A recovery first *settles* such a
step, by waiting for its command to end or stopping it, and then probes it.

- `preview` runs the probes, and shows what `continue` and `unwind` would do. It records nothing and
  stops nothing, and the recovery probes again.
- `continue` recovers the edition and finishes it. After an `unwind` it needs `--redo`, so that it
  can't be mistaken for "go on unwinding".
- `unwind` recovers the edition and undoes it. An irreversible step holds itself and all that it
  rests on, and other branches still unwind.
- `rule` records your ruling. It first settles and probes a step that's in doubt, and refuses if
  that answers the question.
- `amend` adopts a plan that you've edited since the run began. Only the title, the commands and the
  limits can change. Until you amend it or move the file aside to keep the old plan, the other
  commands that need the lock refuse.

A command that outlived its runner may finish within its time limit, unless you give `--stop`. **So
a plain `unwind` or `correct` lets a release of the plates that's under way go through.** Use
`--stop` to cut it off. Once a recovery sees that such a command has itself ended, what it left in
the background gets 3 s and is then stopped, and the step is probed.

You can rehearse on a copy of an edition, even while it runs. A recovery waits for a command that
was begun in another folder, but never stops it. With `--stop`, or at the time limit, it leaves that
step in doubt and exits with 1. Recover again once the command has gone.

A folder that's renamed on the same disk is still the same edition. If it's renamed during a run, or
its link is pointed elsewhere, the run stops with 4. A step that was being probed or settled stays
in doubt, and a preview shows no answer for it. Recover under the folder's new name.

### Approvals and corrections

- `approve` runs nothing, so `continue` afterward. It takes a step that's known not to be done, once
  all that the step rests on is done and isn't marked for correction. The approval outlasts crashes
  and failed attempts, and lapses once an undo begins on the step or on anything that it rests on.
- `correct` *covers* the steps that you name and all that rests on them. It settles and probes those
  that are in doubt, *marks* the named ones, and then undoes and runs again those that were done. It
  exits with 0 if it redid them all, and with 1 if one failed or now waits for approval.
- It refuses if a named step isn't done, a covered one is still in doubt or needs a ruling, a
  covered irreversible step is done, or the edition is being unwound.
- A mark lasts until its step is known not to be done, and nothing that rests on it begins until
  then. After a failure or a crash, `continue` takes up the correction and finishes the edition. If
  `history` doesn't show the correction, it wasn't recorded, so give it again.
- A second `correct` redoes only what's done when it's recorded. `continue` runs what a failed first
  one had already undone, so give that afterward, even if the second exits with 0.

### Work by hand

- `by-hand` takes your word, and runs no command or probe. `done` says that you did a step that was
  known not to be done, and `not-done` that you undid one that was done. The step is then like any
  other in that state, and the edition is still being finished or unwound, as it was before.
- Record steps in the order that the runner would take them. `done` is refused until all that the
  step rests on is done and unmarked. `not-done` is refused while anything that rests on the step
  may be in effect, and always for an irreversible step.
- A step that's in doubt or needs a ruling is refused too, so use `rule` on it. If you redid a
  marked step yourself, record `not-done` and then `done`.
- **Work that isn't recorded may be repeated.** After a refusal or a crash, see that `history` shows
  it before you `continue` or `unwind`.

## What's proved, and what's only tested

The compiler proves these statements for every plan. They limit what the program may do and record.

- A step only begins when it's known not to be done, all that it rests on is done and unmarked, and
  it has any approval that it needs. An approval ends when an undo begins on its step, or on
  anything that the step rests on.
- A step is only undone when nothing that depends on it may be in effect. Once an irreversible step
  may be in effect, neither it nor anything that it rests on is undone, even after `amend`.
- A step only becomes known to be done or not done by its command's success, a probe's answer or
  your word. A command that fails or runs out of time is never believed. Once a probe can't tell,
  only a ruling moves its step on.
- No command starts until its journal entry has been flushed to disk, except for a preview's probe.
  If the disk keeps what was written, a half-written entry can't change what the earlier ones say.
- Nothing else starts for a step until its last command has exited cleanly, or the runner has looked
  for that command's processes and found none.
- A probe's answer comes from a pipe that was made for that run of it, and is only recorded after a
  check that the folder is still this edition's.
- Every ruling, approval, correction and piece of work by hand that's recorded came from your
  command line. Work that's recorded as done or undone by hand isn't repeated, unless something has
  since begun to reverse it.
- `correct` starts no command for a step that it doesn't cover, and only probes until the correction
  is on disk. `continue` doesn't turn an unwind around without `--redo`.
- `approve` and `by-hand` run nothing, and `status` and `history` only read files.

Two rules are checked on every call: an end is only recorded for the command that its step is busy
with, and nothing is written to the journal after a write has failed.

`stet prove --list-claims` has the exact statements, and some finer ones. These are only tested:

- Whether `edition` does all that you asked, and picks the right work to do next.
- Reading the plan, the command line and a probe's last line, and all that's shown to you.
- Noticing a damaged journal, dropping a half-written entry, and keeping a second runner out.
- All that depends on Linux: starting commands, keeping their output, enforcing time limits, finding
  and stopping their processes, and telling a copy of a folder from the original.

Recovery as a whole is tested with simulated crashes, power cuts and disk errors, and by killing the
real program after and inside journal entries, on both fixed and random plans. Corrections and work
by hand get the same, but their random plans are only simulated. Whether a probe, a ruling or a
record of work by hand tells the truth is up to you.

## Known limits

### Your decisions

- A mistaken `by-hand … done` on an irreversible step can't be taken back. The runner will never run
  that step, or undo what it rests on.
- An approval outlasts `amend`, so a changed `do` runs on the earlier approval.
- A probe that couldn't tell isn't asked again, even after `amend` has mended it, so its step still
  needs a ruling. That goes for a probe whose script was missing, too.
- `correct` may stop a command that outlived its runner, and then refuse the correction.
- If a command crashes just as it records a decision, and the journal then loses that last entry,
  the loss can go unnoticed. Work that you did by hand may then be repeated.

### Accounts, files and the status

- `.edition/lock` is private to the account that made it. A colleague gets exit code 4 from
  `approve`, `continue` or any other command that needs the lock, until you widen its mode.
- Just as a large run ends, `status` may show a step in doubt and no runner. Asking again gives the
  right answer.
- A folder that's moved to another disk may count as a copy, and then its recovery can't stop the
  commands from before the move.
- The 100 MiB is a limit on what a command prints. It doesn't stop one that writes to an output file
  itself, by its name or through file descriptor 100, which holds that file's lock.
- Once an output file can't be written, as on a full disk, the rest of that output is dropped and
  the command goes on. `status` doesn't say so of a `do` or an `undo`.
- Output reaches its file through a `tee` process. Killing that with SIGKILL breaks the command's
  pipe.
- Each running command takes about four open files, and those that don't fit are left for the next
  recovery. None can start under a hard `ulimit -n` of about 100 or less.

### Commands that outlive their runner

- While no runner watches, what a command leaves in the background goes on working, and the command
  may run for up to twice its limit. One limit after the runner's death, both are killed by SIGKILL,
  **with no chance to clean up,** so the step may need a ruling.
- A runner that's suspended (Ctrl-Z) enforces no time limit at all.
- **Recovery can miss a process, and its step could then be repeated.** It finds a process by a
  *tag* in its resource limits, or by the lock on its output file. It only misses one that has lost
  both, as `sudo` with its output redirected may, though that hasn't been tried.
  - The tag is lost if you or the step set both `ulimit -f` and `ulimit -d`. A step that runs
    another edition has the same effect on the inner edition's commands. Recovery can wait for a
    command with no tag, but can't stop it, and a copy's recovery doesn't see it at all.
  - The lock is lost if the output file is removed. It's also lost if the process has closed both
    its output and file descriptor 100, and the `stet-exec` process that watches the command has
    been killed or has given up on it. Killing its `tee` counts as closing its output.
- If a command has lost its tag or its `stet-exec`, recovery can't tell what it left behind from its
  work, so that gets the rest of the time limit. If it has lost the two together, no time limit
  holds.
