#!/bin/sh
# A step or an operator may set limits of their own. Recovery still has to find a command by its mark,
# even when the lock on its output no longer shows it.
set -e
. "$(dirname "$0")/lib.sh"

# The first time, it leaves a child that has closed its files. The second time, it only succeeds if
# that child has gone.
cat > quiet <<'END'
if [ -e pid ]; then
  ! grep -qs '^State:[[:space:]]*[^Z[:space:]]' "/proc/$(cat pid)/status" && touch work
  exit
fi
bash -c 'exec 100>&- >&- 2>&-; echo $$ > pid; exec sleep 20' &
wait
END

new_edition night 60s
add_step work 'ulimit -f 100000; echo $PPID > tracker; exec sh ../quiet'
crash_during night
kill -KILL "$(cat night/tracker)"
expect_exit 0 continue night --stop
expect_text out 'work: do outlived its runner, and was stopped'
