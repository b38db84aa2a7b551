#!/bin/sh
# Trouble between a command and its output file: no room, a slow disk, or another writer.
set -e
. "$(dirname "$0")/lib.sh"

# A command goes on when its output no longer fits. A probe's answer may be in the part that's lost,
# so the last line that did fit isn't believed, and it's asked again.
plan_for cramped <<'END'
edition: No room
step: work
  do: seq 100000 && touch work; exit 1
  undo: true
  probe: yes '' | head -c $((16 * 512 - 9)); echo not-done; echo done
END
(ulimit -f 16; expect_exit 1 run cramped)
expect_text out "work: left in doubt: the probe's output couldn't all be kept"
[ -e cramped/work ]
[ "$(tail -n 1 cramped/.edition/output/0004.work.probe.log)" = not-done ]
expect_exit 0 continue cramped

# Finds the process that has a file as its output.
writer_of() {
  for fd in /proc/[0-9]*/fd/1; do
    if [ "$fd" -ef "$1" ]; then echo "$fd" | cut -d / -f 3; fi
  done
}

# Nor is an answer read while the rest is on its way, as it may be on a slow disk.
plan_for slow <<'END'
edition: A slow disk
limit: 60s
step: work
  do: exit 1
  undo: true
  probe: echo not-done; until [ -e go ]; do sleep 0.05; done; echo done
END
"$PROGRAM" run slow > shown &
runner=$!
eventually test -s slow/.edition/output/0004.work.probe.log
relay=$(writer_of slow/.edition/output/0004.work.probe.log)
kill -TERM $relay  # As at a shutdown, which mustn't end it before the command.
kill -STOP $relay
touch slow/go
sleep 4
kill -CONT $relay
wait $runner
expect_text shown 'work: probe found it done'

# Another program that has been handed a command's output doesn't hold the edition, and may go on
# printing.
new_edition shared 60s
add_step work 'echo $$ > pid; until [ -e go ]; do sleep 0.05; done'
"$PROGRAM" run shared > /dev/null &
runner=$!
eventually test -s shared/pid
exec 3> "/proc/$(cat shared/pid)/fd/1"
touch shared/go
wait $runner
echo late >&3
exec 3>&-
eventually grep -qx late shared/.edition/output/0002.work.do.log
