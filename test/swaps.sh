#!/bin/sh
# Another edition takes the folder's name while this one is at work.
set -e
. "$(dirname "$0")/lib.sh"

plan_for tue <<'END'
edition: Courier
# The probe renames the folders once, only so that it happens at the right moment.
step: bill
  do: test -e down || echo charge >> ledger; exit 1
  undo: true
  probe: if test -e swap; then rm swap; mv ../tonight ../mon; mv ../tue ../tonight; fi; if test -e ledger; then echo done; else echo not-done; fi
step: verify
  after: bill
  do: test "$(cat ledger)" = charge
  undo: true
  probe: echo not-done
END
cp -r tue tonight
touch tue/down tonight/swap
expect_exit 1 run tue
expect_exit 4 run tonight
expect_exit 0 continue mon
