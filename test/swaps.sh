#!/bin/sh
# Another edition takes the folder's name while this one is at work.
set -e
. "$(dirname "$0")/lib.sh"

plan_for tue <<'END'
edition: Courier
# The probe renames the folders once, only so that it happens at the right moment.
step: bill
  do: test -e down || echo charge >> ledger; exit 1
  undo: true
  probe: if test -e swap; then rm swap; mv ../tonight ../mon; mv ../tue ../tonight; fi; if test -e ledger; then echo done; else echo not-done; fi
step: verify
  after: bill
  do: test "$(cat ledger)" = charge
  undo: true
  probe: echo not-done
END
cp -r tue tonight
touch tue/down tonight/swap
expect_exit 1 run tue
expect_exit 4 run tonight
expect_exit 0 continue mon

# Pauses once, if it's at the point that the file pause names. It gives up after a minute.
cat > pause <<'END'
grep -qsx "$1" pause || exit 0
rm pause
echo $$ > pid
for i in $(seq 1200); do [ ! -e ../go ] || break; sleep 0.05; done
END

swap() {
  case $how in
    link) ln -sfn tue tonight ;;
    rename) mv tonight mon; mv tue tonight ;;
  esac
}

# unmixed HOW WHEN LEDGER COMMAND: Monday has charged and is in doubt, and Tuesday hasn't charged.
# Whenever Tuesday takes the name, nothing of its own is taken for Monday's, and it's left as it was.
unmixed() {
  how=$1 when=$2 command=$4
  case $3 in relative) ledger=ledger ;; named) ledger=../tonight/ledger ;; esac
  plan_for tue <<END
edition: Courier
step: bill
  do: ulimit -f 100000; ulimit -d $vast; sh ../../pause settling; test -e down || echo charge >> ledger; exit 1
  undo: true
  probe: sh ../../pause probing; if test -e $ledger; then echo done; else echo not-done; fi
END
  cp -r tue mon
  echo $when > mon/pause
  if [ $when = settling ]; then crash_during mon; else expect_exit 137 run mon --crash-after 3; fi
  touch tue/down
  expect_exit 137 run tue --crash-after 3
  expect_exit 0 preview tue
  expect_exit 1 continue tue
  cp -a tue before

  # A probe waits for an earlier preview's lock before it starts.
  exec 3> mon/.edition/output/preview.bill.probe.log
  [ $when != starting ] || flock 3
  if [ $how = link ]; then ln -s mon tonight; else mv mon tonight; fi
  if [ $command = preview ]; then code=0; else code=4; fi
  (exec 3>&-; expect_exit $code $command tonight) &
  runner=$!
  case $when in
    settling) eventually grep -qs 'giving whatever' out ;;
    starting) eventually has_open tonight/.edition/output/preview.bill.probe.log ;;
    probing) eventually test -s tonight/pid ;;
  esac

  swap
  exec 3>&-
  [ $when = settling ] || touch go
  trap 'touch go' EXIT
  wait $runner
  ! grep 'found it not done' out mon/.edition/journal || fail "that's Tuesday's answer"
  ! grep unseen mon/.edition/journal || fail "Monday's command hasn't ended"
  diff -r before tonight/
  touch go
  rm -r tonight
  ln -s mon tonight
  expect_exit 0 continue tonight
  expect_exactly mon/ledger charge
}

# Whether the program has a file open.
has_open() {
  for fd in /proc/[0-9]*/fd/*; do
    if [ "$fd" -ef "$1" ] && [ "${fd%/fd/*}/exe" -ef "$PROGRAM" ]; then return 0; fi
  done
  return 1
}

for how in link rename; do
  aside unmixed $how settling relative continue
  for command in continue preview; do
    aside unmixed $how starting relative $command
    for ledger in relative named; do aside unmixed $how probing $ledger $command; done
  done
done
expect_asides_passed
