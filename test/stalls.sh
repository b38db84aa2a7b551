#!/bin/sh
# Recovery waits for a command that's still at work, and only briefly for what it has left behind.
set -e
. "$(dirname "$0")/lib.sh"

# This takes about 4 s, and waiting out the limit would take 19.
sent() {
  new_edition night 20s
  add_step sent 'echo $$ > pid; sleep 40 >/dev/null 2>&1 & sleep 2; touch sent'
  crash_during night
  sleep 1
  began=$(date +%s)
  expect_exit 0 continue night
  [ $(($(date +%s) - began)) -lt 15 ] || fail "it stalled: $(cat out)"
  expect_text out 'sent: probe found it done'
}

aside sent
expect_asides_passed
