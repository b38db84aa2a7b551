# Reviews

## 2027-01-06, at e6252d4

Three bugs, each seen in the built program. None is fixed.

### Bugs, worst first

**1. If the folder is replaced during a probe, another edition's answer is recorded, and the
advertiser is charged twice.**

    mkdir mon tue
    cat > mon/plan <<'END'
    edition: Courier
    step: bill
      do: test -e down || echo charge >> ledger; exit 1
      undo: rm ledger
      probe: sleep 2; if test -e ledger; then echo done; else echo not-done; fi
    END
    cp mon/plan tue; touch tue/down; edition run tue
    ln -s mon tonight
    edition run tonight & sleep 1; ln -sfn tue tonight; wait
    edition continue mon; cat mon/ledger

- Right: one charge. Monday's probe printed `done`, as its `0004.bill.probe.log` shows. So the step
  is done, or at worst in doubt (SPEC.md's "No step is repeated or undone on a guess", and rule 1).
- Seen: two charges. The run exits with 4 and says that the journal "has changed since it was read",
  but it has recorded "probe found it not done" for Monday. `continue` then charges again, and exits
  with 0. Renaming one folder away and the other into its place does the same, with no link.
- It takes two editions that probed the same step at the same entry number, as two nights with one
  plan and one flaky step do. A swap during a `do` stopped the run safely.

**2. A script that logs through `tee` or a time stamper loses its last output.**

    mkdir night
    cat > night/plan <<'END'
    edition: Courier
    step: pages
      do: bash job.sh
      undo: true
      probe: echo not-done
    END
    cat > night/job.sh <<'END'
    exec > >(while read -r line; do echo "$(date +%T) $line"; done) 2>&1
    echo starting; sleep 1; echo "font Times missing"; exit 7
    END
    edition run night; cat night/.edition/output/0002.pages.do.log

- Right: both lines, as `bash night/job.sh | cat` gives. Rule 7 says that nothing printed is lost
  "because of how it, or something it started, writes to its output", and README.md that all is kept.
  It also says that background processes are stopped, but not that this loses output.
- Seen: only "starting", in 10 runs of 10. The reason for the failure is gone, and `status` says
  nothing of lost output or a stopped process. A script that begins with
  `exec > >(tee -a job.log) 2>&1` and fails at once lost its message in 20 runs of 20.

**3. After a crash in `by-hand`, losing its record isn't damage, and the work is repeated.**

    edition sample rush; touch rush/fail-bill-advertisers; edition run rush
    echo "charge Hartley's Hardware 400" >> rush/billing
    edition by-hand rush bill-advertisers done --by Ann --why entered --crash-after 1
    edition history rush                # shows the record
    edition by-hand rush bill-advertisers done --by Ann --why entered  # "is already done"
    edition preview rush
    sed -i '$d' rush/.edition/journal   # the record is lost
    rm rush/fail-bill-advertisers; edition continue rush; cat rush/billing

- Right: `continue` refuses with 4, as it does if there was no crash. The ticket says that losing
  this record counts as damage, and NOTES.md that each one leaves a file that shows its loss. The
  editor has made the check that README.md asks for, which is that `history` shows it.
- Seen: `continue` charges again, and exits with 0. It takes two faults: that crash, and then the loss
  of the line while it's still the journal's last.

### Named gaps, for the owner to decide
I tried each of these, and each could hurt.
- **A refused `by-hand` leads to the repeat that the ticket is about** (NOTES.md's open question).
  In the sample with `fail-fill-plate-room`, I refunded by hand. `not-done` was refused because the
  ads were placed, and `unwind` refunded again. Likewise, `done` was refused for a billing step that
  rests on a failed one, and `continue` charged again. No command takes the runner up to a step and
  stops, so the other steps have to be done by hand too, or the step's command amended.
- **A step that runs another edition loses its mark,** though nobody wrote a `ulimit`. With
  `do: exec edition run sub`, I killed both runners and both trackers. `unwind --stop` said "was
  stopped" and "The edition is unwound", and the inner step's script charged some seconds later.
- A step that sets both `ulimit -f` and `ulimit -d` ran twice, once I had killed its runner and
  removed its output file.
- A plain `unwind` after a crash let a release of the plates go through.
- An approval outlasts `amend`. An irreversible step ran a changed `do` on the earlier approval.
- A second `correct` exited with 0 while a covered step was still undone. You've settled this one.
- A 5 s command with a 3 s limit finished after its runner was killed, and a 3 s command with a 1 s
  limit finished while its runner was suspended.
- When its output file couldn't grow, a step kept 4,317 lines of 100,000, and `status` said only
  "do succeeded".
- A probe whose script is missing needs a ruling, though NOTES.md says that one that couldn't be
  started is asked again. So did a probe that printed `done` through `exec > >(tee -a probe.log)`,
  in 20 runs of 20, since it "left processes behind".
- `by-hand` exits with 3 if the lock is held, where the ticket says that any refusal exits with 2.

### What else I tried, and found right
- README.md's four rehearsals.
- 300 drawn plans on the real program, with 22,181 commands that mixed `by-hand`, `correct`,
  `approve`, `rule`, `preview`, `unwind` and `continue` with failing steps, blind probes, and crashes
  after and inside entries. No step was repeated or out of order, and each edition could be finished.
- Six `by-hand`s at once, a changed plan, a torn record, and a record that's lost or cut short.
  Blank names, and line breaks, escapes and journal-like text in a name or a reason.
- Ctrl-C, Ctrl-\ and a hang-up on a terminal, and commands that ignore SIGTERM, leave their session
  or suspend themselves.
- A chain of 3,000 steps: `run` and `unwind` took 10 s each, `correct` 21 s and `by-hand` 0.1 s.
  400 steps at once under `ulimit -n 1024` stopped with 4, and `continue` finished with no repeat.
