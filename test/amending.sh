#!/bin/sh
# Rules on a step and amends the plan, with the real program and real commands.
set -e
. "$(dirname "$0")/lib.sh"

plan_for night <<'END'
edition: Courier
limit: 5m
step: pages
  do: touch pages
  undo: rm pages
  probe: if test -e pages; then echo done; else echo not-done; fi
step: web
  after: pages
  do: touch web
  undo: exit 1
  probe: if test -e web; then echo done; else echo not-done; fi
step: plates
  after: pages
  irreversible: yes
  limit: 90s
  do: touch plates; exit 1
  probe: echo "the plate room isn't answering"
END
expect_exit 0 check night
expect_exactly out 'Courier

STEP    LIMIT  UNDO          AFTER
pages   5m0s   yes
web     5m0s   yes           pages
plates  1m30s  irreversible  pages'
expect_exit 1 run night
expect_exit 0 rule night plates done --by 'night editor' --why 'the plates are on the press'

# expect_refusal WORDS ARGUMENT...: it exits with 2, and only prints a message with those words.
expect_refusal() {
  words=$1
  shift
  code=0
  "$PROGRAM" "$@" > out 2> message || code=$?
  [ $code = 2 ] && [ ! -s out ] || fail "$*: exited with $code: $(cat out message)"
  expect_text message "$words"
}

# The editor changes the title and the limit, and mends the undo that would fail.
sed -i 's/Courier/Courier, late/; s/limit: 5m/limit: 2m/; s/undo: exit 1/undo: rm web/' night/plan
expect_refusal amend unwind night
expect_exit 0 amend night
expect_exactly out 'Courier, late

STEP    LIMIT  UNDO          AFTER
pages   2m0s   yes
web     2m0s   yes           pages
plates  1m30s  irreversible  pages'
expect_exit 1 unwind night
expect_refusal --redo continue night
expect_preview night "STEP                   FOUND     IF YOU CONTINUE  IF YOU UNWIND
pages                  done      -                kept for plates
web                    not done  run it           -
plates (irreversible)  done      -                can't be undone"
