#!/bin/sh
# Commands that write to their output by name, as shell scripts often do.
set -e
. "$(dirname "$0")/lib.sh"

new_edition fonts 20s
add_step pages \
  'echo "page 1 ok"; echo "page 2: font Times missing"; echo "giving up" > /dev/stderr; exit 1'
expect_exit 1 run fonts
expect_exactly fonts/.edition/output/0002.pages.do.log 'page 1 ok
page 2: font Times missing
giving up'

# The next step finds the output whole.
plan_for kept <<'END'
edition: Kept output
step: pages
  do: echo one; echo two > /dev/stderr; echo three > /dev/stdout; echo four | tee /dev/stderr > /dev/null; echo five
  undo: echo removing; echo removed > /dev/stderr
  probe: echo not-done
step: verify
  after: pages
  do: printf 'one\ntwo\nthree\nfour\nfive\n' | cmp - .edition/output/0002.pages.do.log
  undo: true
  probe: echo not-done
END
expect_exit 0 run kept
expect_preview kept 'STEP    FOUND  IF YOU CONTINUE  IF YOU UNWIND
pages   done   -                undo it
verify  done   -                undo it'

# So does the probe, and the exit code is still the command's own.
plan_for reason <<'END'
edition: A failure's reason
step: pages
  do: echo "font Times missing"; echo "giving up" > /dev/stderr; exit 7
  undo: true
  probe: if grep -q 'font Times missing' .edition/output/0002.pages.do.log && grep -q 'exited with code 7' .edition/journal; then echo not-done; else echo lost; fi
END
expect_exit 1 run reason
expect_preview reason 'STEP   FOUND     IF YOU CONTINUE  IF YOU UNWIND
pages  not done  run it           -'

plan_for last <<'END'
edition: Last words
step: ads
  limit: 1s
  do: trap 'sleep 0.3; echo "cleaned up" > /dev/stderr; exit 1' TERM; echo started; sleep 8 & wait
  undo: true
  probe: if grep -qx started .edition/output/0002.ads.do.log && grep -qx 'cleaned up' .edition/output/0002.ads.do.log; then echo done; else echo lost; fi
END
expect_exit 0 run last

plan_for answer <<'END'
edition: A probe's answer
step: bill
  do: exit 1
  undo: true
  probe: seq 1 50000; echo checking > /dev/stdout; echo done > /dev/stdout
step: verify
  after: bill
  do: test "$(wc -l < .edition/output/0004.bill.probe.log)" -eq 50002
  undo: true
  probe: echo not-done
END
expect_exit 0 run answer
