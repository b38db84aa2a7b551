# Notes

## Open questions
- Does an irreversible step stop all undoing, or only its own branch? Here it holds itself and every
  step that it depends on. Steps after it, and other branches, are still undone.
- Does "settling" a child mean killing it? Here a command that outlived its runner may finish within
  its time limit, since work that's cut off halfway is what needs rulings. `--stop` ends it at once.

## Rules that must always hold
1. No step is run again, or undone, on a guess. Only a clean exit, a probe's answer or my recorded
   ruling says whether it took effect, and once a probe can't tell, only my ruling does.
2. A step runs only when all that it depends on is done, and is undone only when nothing that
   depends on it may be in effect.
3. Once the plates may be out, neither their release nor anything that it rests on is undone.
4. Nothing is done to my edition until the journal on disk says that it's about to be.
5. Only one runner works on an edition, and a step isn't probed, run or undone while a process from
   an earlier attempt at it is still running.
6. A crash at any moment, even during recovery or halfway through a journal entry, leaves an edition
   that I can still finish or unwind.
