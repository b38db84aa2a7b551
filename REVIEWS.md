# Reviews

Each review describes the program as it was then. Of their bugs, these are still open: the first
review's 3, and the second's 3 (which README.md now describes) and 4. Of the gaps, a probe's standard
error no longer counts toward its answer, and a probe can answer through `tee`.

## 2027-01-06, at e6252d4

Three bugs, each seen in the built program. None is fixed.

### Bugs, worst first

**1. If the folder is replaced during a probe, another edition's answer is recorded, and the
advertiser is charged twice.**

    mkdir mon tue
    cat > mon/plan <<'END'
    edition: Courier
    step: bill
      do: test -e down || echo charge >> ledger; exit 1
      undo: rm ledger
      probe: sleep 2; if test -e ledger; then echo done; else echo not-done; fi
    END
    cp mon/plan tue; touch tue/down; edition run tue
    ln -s mon tonight
    edition run tonight & sleep 1; ln -sfn tue tonight; wait
    edition continue mon; cat mon/ledger

- Right: one charge. Monday's probe printed `done`, as its `0004.bill.probe.log` shows. So the step
  is done, or at worst in doubt (SPEC.md's "No step is repeated or undone on a guess", and rule 1).
- Seen: two charges. The run exits with 4 and says that the journal "has changed since it was read",
  but it has recorded "probe found it not done" for Monday. `continue` then charges again, and exits
  with 0. Renaming one folder away and the other into its place does the same, with no link.
- It takes two editions that probed the same step at the same entry number, as two nights with one
  plan and one flaky step do. A swap during a `do` stopped the run safely.

**2. A script that logs through `tee` or a time stamper loses its last output.**

    mkdir night
    cat > night/plan <<'END'
    edition: Courier
    step: pages
      do: bash job.sh
      undo: true
      probe: echo not-done
    END
    cat > night/job.sh <<'END'
    exec > >(while read -r line; do echo "$(date +%T) $line"; done) 2>&1
    echo starting; sleep 1; echo "font Times missing"; exit 7
    END
    edition run night; cat night/.edition/output/0002.pages.do.log

- Right: both lines, as `bash night/job.sh | cat` gives. Rule 7 says that nothing printed is lost
  "because of how it, or something it started, writes to its output", and README.md that all is kept.
  It also says that background processes are stopped, but not that this loses output.
- Seen: only "starting", in 10 runs of 10. The reason for the failure is gone, and `status` says
  nothing of lost output or a stopped process. A script that begins with
  `exec > >(tee -a job.log) 2>&1` and fails at once lost its message in 20 runs of 20.

**3. After a crash in `by-hand`, losing its record isn't damage, and the work is repeated.**

    edition sample rush; touch rush/fail-bill-advertisers; edition run rush
    echo "charge Hartley's Hardware 400" >> rush/billing
    edition by-hand rush bill-advertisers done --by Ann --why entered --crash-after 1
    edition history rush                # shows the record
    edition by-hand rush bill-advertisers done --by Ann --why entered  # "is already done"
    edition preview rush
    sed -i '$d' rush/.edition/journal   # the record is lost
    rm rush/fail-bill-advertisers; edition continue rush; cat rush/billing

- Right: `continue` refuses with 4, as it does if there was no crash. The ticket says that losing
  this record counts as damage, and NOTES.md that each one leaves a file that shows its loss. The
  editor has made the check that README.md asks for, which is that `history` shows it.
- Seen: `continue` charges again, and exits with 0. It takes two faults: that crash, and then the loss
  of the line while it's still the journal's last.

### Named gaps, for the owner to decide
I tried each of these, and each could hurt.
- **A refused `by-hand` leads to the repeat that the ticket is about** (NOTES.md's open question).
  In the sample with `fail-fill-plate-room`, I refunded by hand. `not-done` was refused because the
  ads were placed, and `unwind` refunded again. Likewise, `done` was refused for a billing step that
  rests on a failed one, and `continue` charged again. No command takes the runner up to a step and
  stops, so the other steps have to be done by hand too, or the step's command amended.
- **A step that runs another edition loses its mark,** though nobody wrote a `ulimit`. With
  `do: exec edition run sub`, I killed both runners and both trackers. `unwind --stop` said "was
  stopped" and "The edition is unwound", and the inner step's script charged some seconds later.
- A step that sets both `ulimit -f` and `ulimit -d` ran twice, once I had killed its runner and
  removed its output file.
- A plain `unwind` after a crash let a release of the plates go through.
- An approval outlasts `amend`. An irreversible step ran a changed `do` on the earlier approval.
- A second `correct` exited with 0 while a covered step was still undone. You've settled this one.
- A 5 s command with a 3 s limit finished after its runner was killed, and a 3 s command with a 1 s
  limit finished while its runner was suspended.
- When its output file couldn't grow, a step kept 4,317 lines of 100,000, and `status` said only
  "do succeeded".
- A probe whose script is missing needs a ruling, though NOTES.md says that one that couldn't be
  started is asked again. So did a probe that printed `done` through `exec > >(tee -a probe.log)`,
  in 20 runs of 20, since it "left processes behind".
- `by-hand` exits with 3 if the lock is held, where the ticket says that any refusal exits with 2.

### What else I tried, and found right
- README.md's four rehearsals.
- 300 drawn plans on the real program, with 22,181 commands that mixed `by-hand`, `correct`,
  `approve`, `rule`, `preview`, `unwind` and `continue` with failing steps, blind probes, and crashes
  after and inside entries. No step was repeated or out of order, and each edition could be finished.
- Six `by-hand`s at once, a changed plan, a torn record, and a record that's lost or cut short.
  Blank names, and line breaks, escapes and journal-like text in a name or a reason.
- Ctrl-C, Ctrl-\ and a hang-up on a terminal, and commands that ignore SIGTERM, leave their session
  or suspend themselves.
- A chain of 3,000 steps: `run` and `unwind` took 10 s each, `correct` 21 s and `by-hand` 0.1 s.
  400 steps at once under `ulimit -n 1024` stopped with 4, and `continue` finished with no repeat.

## 2027-01-06, a second review, at 0a2b88c

Four more bugs, each seen in the built program. None is fixed, and none made it repeat a step.

### Bugs, worst first

**1. A step that searches its folder, or gathers the logs, reads its own output without end, and
writes gigabytes.** Keep the short limit when you try this.

    mkdir night
    cat > night/plan <<'END'
    edition: Courier
    limit: 1s
    step: pages
      do: seq -f 'warning: line %g is overset' 20000
      undo: true
      probe: echo not-done
    step: report
      after: pages
      do: grep -h warning .edition/output/*.log
      undo: true
      probe: echo not-done
    END
    edition run night; ls -lh night/.edition/output; rm -r night

- Right: the step ends at once, with about 600 KB of output, as that command does at a prompt. The
  plan doesn't send its output anywhere. Even `grep warning *.log > report.log` ends, since grep
  then sees that it's reading its own output.
- Seen: it runs until its time limit and fails, and its log grows by hundreds of megabytes a second.
  At that rate, the default limit of 10m is enough to fill the disk that the journal is on.
- The step needn't name `.edition`. `do: grep -rn TK .`, with 1,000 matching lines in
  `web/front.txt`, wrote over 800 MB in 1 s, in 10 runs of 10. With 200 lines it did so in 3 of 10.
  That form depends on the order in which the disk lists the folder: with `pages/`, it ended well.

**2. Once the runner has died, what a `do` leaves in the background isn't stopped, and the recovery
waits out the whole time limit for it.**

    mkdir night
    cat > night/plan <<'END'
    edition: Courier
    limit: 2m
    step: send
      do: eval "$(ssh-agent)"; sleep 2; touch sent
      undo: rm sent
      probe: if test -e sent; then echo done; else echo not-done; fi
    END
    edition run night & sleep 1; kill -9 $!
    time edition continue night

- Right: a second or two. The command has ended by then, and README.md and NOTES.md both say that
  what it leaves in the background is stopped. With no crash, the whole run takes 2 s.
- Seen: 119 s, which would be ten minutes at the default limit. `--stop` would avoid the wait, but
  it also cuts off every other surviving command.
- The leftover also goes on working. With `do: (sleep 3; echo charge >> ledger) & sleep 1; exit 1`,
  there's no charge while the runner lives, and there is one if it's killed.

**3. With no runner watching, a command that's out of time is killed with no SIGTERM, so it can't
clean up.**

    mkdir night
    cat > night/plan <<'END'
    edition: Courier
    limit: 2s
    step: fill
      do: trap 'rm half; exit 1' TERM; touch half; sleep 60; mv half whole
      undo: rm whole
      probe: if test -e whole; then echo done; elif ! test -e half; then echo not-done; fi
    END
    edition run night & sleep 1; kill -9 $!
    sleep 7; ls night; edition unwind night

- Right: `half` is removed and the edition unwinds, as when the runner lives. NOTES.md says "A command
  that's stopped gets SIGTERM, and SIGKILL 3 s later". README.md only adds that it may get more time.
- Seen: the trap never runs, `half` stays, and the step needs a ruling. Nothing tells the editor that
  it ran out of time: `status` says "do wasn't seen to end".

**4. `status` can report a crash when a run has just finished well.**

    mkdir night
    step() { printf 'step: %s\ndo: %s\nundo: true\nprobe: echo not-done\n' "$1" "$2"; }
    { echo 'edition: Courier'; for n in $(seq 1500); do step p$n true; done
      step last 'sleep 1'; } > night/plan
    edition run night -j 4 > /dev/null & sleep 1
    while edition status night > seen; grep -q 'A runner is at work' seen; do :; done
    tail -n 3 seen

- Right: "A runner is at work" until "The edition is finished", since nothing went wrong.
- Seen, in 3 runs of 10: `last` is "IN DOUBT", and "No runner is at work. You can `preview` the
  recovery". The next `status` is right. It takes a large plan to be likely: 100 runs of the sample
  never showed it.

### Gaps, for the owner to decide
I tried each of these, and the first review doesn't list them.
- **`correct --stop` cuts off work for a correction that it then refuses** (README.md names this).
  With the sample's plates already out and `call-trucks` surviving a crash, it stopped that call, and
  then said that it was too late to correct `place-ads`. The journal showed that from the start.
- A mistaken `by-hand release-plates done` can't be taken back. `by-hand` and `rule` both refuse
  `not-done`, so the runner will never release those plates, or undo what they rest on.
- A probe's standard error counts toward its answer, which README.md doesn't say. One that printed
  `not-done`, and then logged `done` to standard error, had its failed step recorded as done.
- A probe that's mended by `amend` isn't asked again, so its step still needs a ruling.
- `.edition/lock` has mode 600 even under `umask 002`, where the journal has 664. That looks as if it
  shuts a colleague out of `approve` and `rule` in a shared folder. I saw only the modes, since I
  couldn't use a second account.

### What else I tried, and found right
- 5,400 previews on 150 drawn plans, after failures, blind probes, approvals, corrections and crashes.
  Each matched what `continue`, `unwind` or `correct` then ran, undid or refused on a copy.
- 256 commands that outlived their runner: `preview` took 3 s and `unwind --stop` 7 s, or 15 s if they
  ignored SIGTERM. Waiting for 200 didn't hold up another branch.
- `--stop` on a script that keeps forking, after process IDs had wrapped, and on a process with an odd
  name. Time limits on children that clean up, ignore SIGTERM or have their own process group.
- `status` on 3,500 copies of the running sample, made by `cp -a` and `tar`. None was damaged.
- Limits up to the largest allowed, a 200 KB command, plans with CRLF, odd Unicode or Latin-1 (which
  is refused), odd folder names, time zones, and mistaken options.
- A runner with its three streams closed, with SIGCHLD ignored, or with its program replaced mid-run.
  Steps that run `kill 0`, print 50 MB, or run `chmod -R`, `chown -R`, `cp -al` or `tar` on the folder.
