#!/bin/sh
# A probe's answer is the last line of its standard output, and nothing else.
set -e
. "$(dirname "$0")/lib.sh"

plan_for night <<'END'
edition: Two streams
step: bill
  do: exit 1
  undo: true
  probe: echo not-done; echo done >&2
step: ads
  do: exit 1
  undo: true
  probe: echo done; echo 'Connection to adserver closed.' >&2
step: web
  do: exit 1
  undo: true
  probe: echo done >&2
END
expect_exit 1 run night
expect_preview night 'STEP  FOUND         IF YOU CONTINUE     IF YOU UNWIND
bill  not done      run it              -
ads   done          -                   undo it
web   NEEDS RULING  waits for a ruling  waits for a ruling'
expect_text night/.edition/output/*.ads.probe.log 'Connection to adserver closed.'
