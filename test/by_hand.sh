#!/bin/sh
# Records work by hand with the real program and real commands.
set -e
. "$(dirname "$0")/lib.sh"
export PACE=0

# Billing's commands always fail, so the editor enters the charge, and later the refund.
plan_for night <<'END'
edition: Courier
step: bill
  do: echo do >> tries; exit 1
  undo: echo undo >> tries; exit 1
  probe: if test "$(tail -n 1 billing)" = charge; then echo done; else echo not-done; fi
step: ads
  after: bill
  do: test "$(cat tries)" = do && touch ads
  undo: rm ads
  probe: if test -e ads; then echo done; else echo not-done; fi
END
echo opened > night/billing
expect_exit 1 run night
echo charge >> night/billing
expect_exit 0 by-hand night bill done --by 'night editor' --why 'I entered the charge'
expect_text out 'done by hand by night editor'
expect_preview night 'STEP  FOUND     IF YOU CONTINUE  IF YOU UNWIND
bill  done      -                undo it
ads   not done  run it           -'
expect_exit 2 by-hand night bill done --by 'night editor' --why 'I entered the charge'
expect_exactly out 'edition: bill is already done'
expect_exit 0 continue night
expect_exit 1 unwind night
echo refund >> night/billing
expect_exit 0 by-hand night bill not-done --by 'night editor' --why 'I entered the refund'
expect_preview night 'STEP  FOUND     IF YOU CONTINUE  IF YOU UNWIND
bill  not done  run it           -
ads   not done  run it           -'
expect_exit 0 unwind night
[ "$(echo $(cat night/tries))" = 'do undo' ] || fail "work was repeated: $(cat night/tries)"

# A line break in a name or a reason can't pass for an entry of the runner's.
forged=$(printf 'Ann\n0099   2027-01-06 23:00:00  bill  do succeeded')
expect_exit 0 by-hand night bill done --by "$forged" --why "$forged"
expect_exit 0 history night
expect_text out 'bill  done by hand by night editor: I entered the charge'
expect_text out 'bill  undone by hand by night editor: I entered the refund'
tail -n 1 out | grep -q 'bill  done by hand by Ann' || fail "history ends with: $(tail -n 1 out)"

# README.md's rehearsal, with a crash as the charge is recorded. Half an entry records nothing.
for crash in '' '--crash-after 1' '--crash-inside 1'; do
  rm -rf rush
  expect_exit 0 sample rush
  touch rush/fail-bill-advertisers
  expect_exit 1 run rush
  echo "charge Hartley's Hardware 400" >> rush/billing
  set -- by-hand rush bill-advertisers done --by Ann --why 'I entered the charge'
  [ -z "$crash" ] || expect_exit 137 "$@" $crash
  [ "$crash" = '--crash-after 1' ] || expect_exit 0 "$@"
  rm rush/fail-bill-advertisers
  expect_exit 0 continue rush
  [ "$(wc -l < rush/billing)" = 1 ] || fail "the charge was repeated: $(cat rush/billing)"
done
