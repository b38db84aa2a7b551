#!/bin/sh
# A step or an operator may set limits of their own. Recovery still has to find a command by its
# tag, even when the lock on its output no longer shows it.
set -e
. "$(dirname "$0")/lib.sh"

# The first time, it leaves a child that has closed its files. The second time, it only succeeds if
# that child has gone.
cat > quiet <<'END'
if [ -e pid ]; then
  ! grep -qs '^State:[[:space:]]*[^Z[:space:]]' "/proc/$(cat pid)/status" && touch work
  exit
fi
bash -c 'exec 100>&- >&- 2>&-; echo $$ > pid; exec sleep 20' &
wait
END

# found WHOSE LIMIT MISHAP
found() {
  own_limit=
  if [ "$1" = operator ]; then ulimit $2; else own_limit="ulimit $2;"; fi
  new_edition night 60s
  add_step work "$own_limit ulimit ${2% *} > limit; echo \$PPID > tracker; exec sh ../../quiet"
  crash_during night
  [ "$(cat night/limit)" = "${2#* }" ] || fail "the limit became $(cat night/limit)"
  case $3 in
    untracked) kill -KILL "$(cat night/tracker)" ;;
    tidied) rm night/.edition/output/*.log ;;
  esac

  expect_exit 0 continue night --stop
  expect_text out 'work: do outlived its runner, and was stopped'
}

for limit in '-f 100000' "-d $vast" '-t 1000' '-s 8000' '-c 0' '-l 64' '-n 512'; do
  for whose in operator step; do
    for mishap in untracked tidied; do aside found $whose "$limit" $mishap; done
  done
  expect_asides_passed
done
