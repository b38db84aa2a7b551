# Notes

## Open questions
None.

## Rules that must always hold
1. No step is run again, or undone, on a guess. Only a clean exit, a probe's answer, my recorded
   ruling or my record of work by hand says whether it took effect, and once a probe can't tell,
   only my ruling does.
2. A step runs only when all that it depends on is done, and is undone only when nothing that
   depends on it may be in effect.
3. Once the plates may be out, neither their release nor anything that it rests on is undone.
4. Nothing is done to my edition until the journal on disk says that it's about to be.
5. Only one runner works on an edition, and a step isn't probed, run or undone while a process from
   an earlier attempt at it is still running.
6. A crash at any moment, even during recovery or halfway through a journal entry, leaves an edition
   that I can still finish or unwind.
7. Nothing that a command has printed is lost because of how it, or something it started, writes to
   its output, within README.md's limits of 100 MiB and 3 s. No output file grows past 100 MiB.
8. Working on a copy of my edition never stops a command of the original.
9. Looking at an edition's status, from any account, never changes it or turns its runner away.
10. A step that needs approval never begins on work that has been undone or redone since I approved
    it.
11. Once my correction is recorded, nothing more is built on the old work, whatever crashes or
    fails.
12. A correction never runs or undoes a step that it doesn't cover.
13. Once I've recorded doing or undoing a step by hand, the runner doesn't repeat that piece of
    work, whatever crashes.
14. History always tells what I did by hand from what the runner did.
15. A probe's answer comes only from what that very probe printed on its standard output.
16. Without `--stop`, recovery never stops a `do` or an `undo` that's itself still running within
    its time limit.

## Other rules
- A step that fails, or needs a ruling or an approval, holds only its own branch. Its do and its
  undo are each tried at most once by each `run`, `continue`, `unwind` or `correct`.
- An approval lapses when the undo begins, even if that undo then fails. A mark alone doesn't end
  it. Approving a step again is allowed, and so is approving during an unwind, though `status`
  doesn't ask for it then.
- `approve`, `correct` and `by-hand` need the lock, so mid-run they exit with 3. `approve` and
  `by-hand` don't probe, so they refuse a step that's in doubt or needs a ruling.
- Rules 2, 3 and 11 outrank my word, so `by-hand` refuses work that would break them.
- An undo by hand ends approvals and the step's mark, as the runner's would. A step can be recorded
  as done by hand without the approval that the runner would need to begin it.
- `correct` settles and probes before it refuses, unless a step is unknown. It leaves an uncovered
  step alone even if that's in doubt or has an earlier mark, and so does its preview. A covered step
  that rests on such a mark is undone, and waits for `continue`.
- The preview of a correction refuses while a covered step's command is running, since it can't know
  how that will end. `correct` itself would wait for it.
- An edition isn't finished while a step is marked for correction, even if every step is done.
- If a command fails and its probe then finds that it took effect, the probe is believed.
- A probe that couldn't tell isn't asked again. One that couldn't be started is, as is one whose
  output couldn't all be written, and its step takes no ruling until then.
- The limit of 100 MiB is on what a command prints. It doesn't stop one that writes to an output
  file itself, by its name or through file 100, which holds its lock.
- A probe's two streams share its file's 100 MiB. Its answer counts even if its standard error has
  filled the file.
- A recovery only has the file to go by, so it also says `output was cut short` of a command that
  outlived its runner and printed exactly 100 MiB.
- Once an output file can't be written, as on a full disk, the rest of that output is dropped and
  the command goes on. The output of a `do` or an `undo` is waited for 3 s at most after it ends,
  and what comes later is still kept.
- `rule` first settles and probes a step that's in doubt, and refuses if that answers the question.
  It needs the lock, so it can't be given mid-run.
- `preview` runs probes, but records nothing and stops nothing. The recovery probes again.
  If a preview's probe outlives it, that holds its step for as long as it keeps its output's lock.
- While any command holds the lock, even `preview`, `status` says that a runner is at work, and
  shows each command whose end isn't recorded as running.
- `run` refuses an edition that has begun. After an `unwind`, `continue` needs `--redo`, so that it
  can't be mistaken for "go on unwinding".
- The journal keeps the plan as it was begun. If the file has changed, recovery, `approve`,
  `correct` and `by-hand` refuse until `amend` adopts it or it's moved aside. Only the title,
  commands and limits can be amended.
- A command that's stopped gets SIGTERM, and SIGKILL 3 s later. What a `do` or an `undo` leaves in
  the background gets SIGTERM after its 3 s, and has until the time limit. If it has to be killed
  then, the command is said to have run past its limit.
- Ctrl-C and SIGTERM stop the commands that this runner began, and leave them in doubt. An earlier
  runner's that it was waiting for go on. Any other death of the runner leaves a `do` or an `undo`
  running.
- The work goes on while the runner's output is stuck or closed. It waits for stuck output before it
  exits, and exits with 4 if its last status couldn't be written.
- A process that can't be stopped, or belongs to another folder, holds its branch. Until it has
  gone, `rule` refuses with exit code 2.
- An older version didn't record where a command was begun. One that it began counts as another
  folder's unless it still has the lock on its output file here, and that file has no other name.
- Commands are tagged by huge limits on file size and data size (src/processes.stet). If one has
  lost its tag, recovery only sees it by the lock on its output, and can wait for it but not stop
  it. A copy's recovery doesn't see it at all. Its time limit still holds, unless the process that
  tracks it (stet-exec) is killed.
- If the journal can't be written, nothing more begins, and running commands may finish.
- A torn last entry is dropped. Any other damage makes every command that reads the journal refuse,
  since no crash explains it. That includes a bad line with anything after it, two entries that have
  run together, and a file in `output/` whose name begins with the number of a missing entry and a
  dot. Each command, choice, ruling, amendment, approval, correction and record of work by hand
  leaves such a file. Other entries can be lost from the end unnoticed, to one bad line or to a cut,
  and then their steps are probed again.
- Commands run with no limit on how many at once, unless `--jobs` gives one. Each takes about four
  open files, and those that don't fit are left for the next recovery. None can start under a hard
  `ulimit -n` of about 100 or less.
- `plan` and `.edition` can't be links that lead out of the edition's folder.
- A step's name is up to 200 letters, digits, `-` and `_`. An irreversible step can't have an
  `undo`.
