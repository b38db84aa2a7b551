#!/bin/sh
# A command loses its tag under `ulimit -f` and `ulimit -d` together, the operator's or its own.
# Recovery then can't stop it, but still mustn't probe, repeat or undo its step while it runs.
set -e
. "$(dirname "$0")/lib.sh"

# edition_that FOLDER LIMIT COMMAND: has a step that loses its tag, and one that comes after it.
edition_that() {
  new_edition "$1" "$2"
  add_step work "$own_limit ulimit -f > limit; $3"
  add_step next 'touch next' work
}

expect_unprobed() {
  ! ls "$1/.edition/output" | grep -q 'work.probe\|work.undo\|next' ||
    fail "$1 went on: $(ls "$1/.edition/output")"
}

# This gives up after a minute, so that a failed test leaves nothing running.
until_go='for i in $(seq 1200); do [ ! -e go ] || break; sleep 0.05; done; echo once >> work'

# --stop can't end it, so its branch holds. Then it's waited for, and its work isn't repeated.
held() {
  edition_that held 60s "echo \$\$ > pid; $until_go"
  crash_during held
  [ "$(cat held/limit)" = 100000 ] || fail "the limit became $(cat held/limit)"
  expect_exit 0 preview held
  expect_text out 'work: its do may still be running: its output file is in use'
  expect_exit 1 unwind held --stop
  expect_text out "work: left in doubt: a process won't stop"
  if has_ended held/pid; then fail "it was stopped, so it still had its tag"; fi
  expect_unprobed held

  "$PROGRAM" continue held --redo > recovery &
  recovery=$!
  eventually grep -q 'giving whatever is left' recovery
  sleep 1
  expect_unprobed held
  touch held/go
  wait $recovery
  expect_text recovery 'work: do outlived its runner, and ended'
  [ "$(cat held/work)" = once ] && [ -e held/next ]
}

# If the tracker dies too, what the command started still holds the lock, unless it has closed both
# its output and its spare files. No ruling is taken.
redirected() { untracked '> /dev/null 2>&1'; }
tidied() { untracked '100>&-'; }
untracked() {
  child="bash -c 'exec $1; echo \$\$ > pid; $until_go'"
  edition_that untracked 4s "echo \$PPID > tracker; $child & wait"
  crash_during untracked
  kill -KILL "$(cat untracked/tracker)"
  expect_exit 2 rule untracked work not-done --by Ann --why guessed
  expect_text out 'work may still be running'
  expect_unprobed untracked
  touch untracked/go
  eventually flock -n untracked/.edition/output/0002.work.do.log true
  expect_exit 0 continue untracked
  [ "$(cat untracked/work)" = once ]
}

# Its time limit needs no tag, with a runner or without one.
limited() {
  stubborn='trap "" TERM; setsid sleep 60 & echo $! > pid; wait'
  edition_that attended 2s "$stubborn"
  expect_exit 1 run attended
  expect_text out 'work: do ran past its limit of 2s'
  expect_text out 'work: probe found it not done'
  has_ended attended/pid

  edition_that forgotten 3s "$stubborn"
  crash_during forgotten
  eventually has_ended forgotten/pid
}

# under_limits_of WHOSE CASE
under_limits_of() {
  own_limit="ulimit -f 100000; ulimit -d $vast;"
  if [ $1 = operator ]; then eval "$own_limit"; own_limit=; fi
  $2
}

# Each spends its time waiting, so they run side by side.
for whose in operator step; do
  for case in held redirected tidied limited; do aside under_limits_of $whose $case; done
done
expect_asides_passed
