#!/bin/sh
# Asks for the status of real runners. The scripts have one account, so src/main.tests has the tests
# in which files are denied.
set -e
. "$(dirname "$0")/lib.sh"

expect_status() {
  expect_exit 0 status night
  expect_text out "$1"
}

# It needs no lock file, and makes none. A command that outlives its runner isn't taken for it.
new_edition night 60s
add_step work 'echo $$ > pid; exec sleep 60'
"$PROGRAM" run night > /dev/null &
runner=$!
eventually test -s night/pid
rm night/.edition/lock
expect_status 'A runner is at work.'
kill -KILL $runner
wait $runner 2> /dev/null || true
expect_status 'No runner is at work.'
[ ! -e night/.edition/lock ]
expect_exit 0 unwind night --stop

# An older version's runner holds the journal in this way.
exec 3< night/.edition/journal
flock 3
expect_status 'A runner is at work.'
exec 3<&-
expect_status 'The edition is unwound.'

# Runners come and go while four editors watch without a pause, for a minute at most.
trap 'touch enough; wait' EXIT
for editor in 1 2 3 4; do
  timeout 60 sh -c 'until [ -e enough ]; do "$PROGRAM" status night > seen || touch failed; done' &
done
for turn in $(seq 100); do expect_exit 0 unwind night; done
[ ! -e failed ]
