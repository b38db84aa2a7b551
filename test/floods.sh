#!/bin/sh
# An output file keeps its first 100 MiB. The cases take turns, so that they need little room.
set -e
. "$(dirname "$0")/lib.sh"

plan_for night <<'END'
edition: Runaway output
step: pages
  do: seq -f 'warning: line %g is overset' 20000
  undo: true
  probe: echo not-done
# It reads its own output. `head` only protects the disk if there's no limit.
step: report
  after: pages
  do: grep -h warning .edition/output/*.log | head -c 200000000
  undo: true
  probe: echo not-done
step: flood
  after: report
  do: head -c 105000000 /dev/zero && touch went-on
  undo: true
  probe: echo not-done
step: verify
  after: flood
  do: test -e went-on && test "$(cat .edition/output/*.report.do.log | wc -c)" -le 104857600 && test "$(cat .edition/output/*.flood.do.log | wc -c)" -eq 104857600
  undo: true
  probe: echo not-done
END
expect_exit 0 run night
rm -r night
