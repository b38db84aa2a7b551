# Notes

## Rules that must always hold
1. No step is run again, or undone, on a guess. Only a clean exit, a probe's answer, my recorded
   ruling or my record of work by hand says whether it took effect. A probe's answer comes only from
   what that very probe printed on its standard output, and once it can't tell, only my ruling does.
2. A step runs only when all that it depends on is done, and is undone only when nothing that
   depends on it may be in effect. Once the plates may be out, neither their release nor anything
   that it rests on is undone.
3. Nothing is done to my edition until the journal on disk says that it's about to be.
4. Only one runner works on an edition, and a step isn't probed, run or undone while a process from
   an earlier attempt at it is still running.
5. A crash at any moment, even during recovery or halfway through a journal entry, leaves an edition
   that I can still finish or unwind.
6. Without `--stop`, recovery never stops a `do` or an `undo` that's itself still running within its
   time limit. With it or without, working on a copy of my edition never stops a command of the
   original.
7. Nothing that a command has printed is lost because of how it, or something it started, writes to
   its output, within README.md's limits of 100 MiB and 3 s. No output file grows past 100 MiB.
8. Looking at an edition's status, from any account, never changes it or turns its runner away.
9. A step that needs approval never begins on work that has been undone or redone since I approved
   it.
10. Once my correction is recorded, nothing more is built on the old work, whatever crashes or
    fails. A correction never runs or undoes a step that it doesn't cover.
11. Once I've recorded doing or undoing a step by hand, the runner doesn't repeat that piece of
    work, whatever crashes, and history always tells it from what the runner did. Rules 2 and 10
    outrank my word, so work that would break them isn't recorded.

## Other rules

### Running
- `run` refuses an edition that has begun.
- Commands run with no limit on how many at once, unless `--jobs` gives one.
- A step that fails, or needs a ruling or an approval, holds only its own branch. Its do and its
  undo are each tried at most once by each `run`, `continue`, `unwind` or `correct`.
- A probe that couldn't be started is asked again by the next recovery, as is one whose output
  couldn't all be written. Its step takes no ruling until then.
- While any command holds the lock, even `preview`, `status` says that a runner is at work, and
  shows each command whose end isn't recorded as running.
- The work goes on while the runner's output is stuck or closed. It waits for stuck output before it
  exits, and exits with 4 if its last status couldn't be written.

### Approvals and corrections
- An approval lapses even if the undo then fails, and a mark alone doesn't end it. Approving a step
  again is allowed, and so is approving during an unwind, though `status` doesn't ask for it then.
- An undo by hand ends approvals and the step's mark, as the runner's would. A step can be recorded
  as done by hand without the approval that the runner would need to begin it.
- `correct` settles and probes before it refuses, unless a step is unknown. Its preview refuses
  while a covered step's command is running, since it can't know how that will end.
- `correct` and its preview leave an uncovered step alone, even if that's in doubt or has an earlier
  mark. A covered step that rests on such a mark is undone, and waits for `continue`.
- An edition isn't finished while a step is marked for correction, even if every step is done.

### Stopping commands
- A command that's stopped gets SIGTERM, and SIGKILL 3 s later. What a `do` or an `undo` leaves in
  the background gets SIGTERM after its 3 s, and has until the time limit. If it has to be killed
  then, the command is said to have run past its limit.
- Ctrl-C and SIGTERM stop the commands that this runner began, and leave them in doubt. An earlier
  runner's that it was waiting for go on. Any other death of the runner stops a probe, and leaves a
  `do` or an `undo` running.
- A process that can't be stopped, or belongs to another folder, holds its branch. Until it has
  gone, `rule` refuses with exit code 2. A probe that outlives its preview holds its step for as
  long as it keeps its output's lock.
- An older version didn't record where a command was begun. One that it began counts as another
  folder's unless it still has the lock on its output file here, and that file has no other name.

### Output
- A probe's two streams share its file's 100 MiB. Its answer counts even if its standard error has
  filled the file.
- A recovery only has the file to go by, so it also says `output was cut short` of a command that
  outlived its runner and printed exactly 100 MiB.
- The output of a `do` or an `undo` is waited for 3 s at most after it ends, and what comes later is
  still kept.

### The journal and the plan
- If the journal can't be written, nothing more begins, and running commands may finish.
- A torn last entry is dropped. Any other damage makes every command that reads the journal refuse,
  since no crash explains it. That includes a bad line with anything after it, two entries that have
  run together, and a file in `output/` whose name begins with the number of a missing entry and a
  dot. Each command, choice, ruling, amendment, approval, correction and record of work by hand
  leaves such a file. Other entries can be lost from the end unnoticed, to one bad line or to a cut,
  and then their steps are probed again.
- `plan` and `.edition` can't be links that lead out of the edition's folder.
- A step's name is up to 200 letters, digits, `-` and `_`.
