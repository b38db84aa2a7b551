#!/bin/sh
# Whichever command prints, in whichever way and whatever becomes of it, its output file holds just
# what it printed, in order. A probe's two streams are only in order each by itself.
set -e
. "$(dirname "$0")/lib.sh"

# Prints in each way, and puts the same in the file said. The last is more than a pipe holds.
cat > talk <<'END'
while read -r way; do
  eval "echo \"\$way\" $way"
  printf '%s\n' "$way" >> said
done <<'WAYS'
>&1
>&2
> /dev/stdout
> /dev/stderr
>> /dev/stderr
1<> /dev/stdout
> /dev/fd/2
> /proc/self/fd/1
| tee /dev/stderr > /dev/null
| dd of=/dev/stdout status=none
| sort -o /dev/stderr
| (cat > /proc/$$/fd/2)
| env -i setsid -w sh -c 'cat > /dev/stderr'
WAYS
seq 30000 >> said
seq 30000
END

# The command talks, lets something happen to it, and talks again.
cat > command <<'END'
talk() { sh ../../talk; }
ready() { echo $$ > pid; }
talk
case $1 in
  plain) talk ;;
  left_behind) sh -c 'trap ". ../../talk; exit" TERM; echo $$ > pid; sleep 60 & wait' &
    until [ -s pid ]; do sleep 0.05; done ;;
  self_killed) talk; kill -KILL 0 ;;
  orphaned) ready; timeout 60 sh -c 'until [ -e go ]; do sleep 0.05; done'; talk ;;
  timed_out | interrupted | stopped) trap 'talk; exit 1' TERM; sleep 60 & ready; wait ;;
  stubborn) trap '' TERM; ready; talk; sleep 60 ;;
esac
END

# Begins a runner in a process group of its own, which gets as far as the command.
start() {
  limit=60s
  [ $fate != timed_out ] || limit=5s
  edition_whose $work $limit "exec sh ../../command $fate $merge"
  setsid "$PROGRAM" $way night > shown 2>&1 &
  runner=$!
}

signal_runner() {
  eventually test -s night/pid
  kill -$1 -$runner
  wait $runner 2> /dev/null || true
}

# expect_all_kept WORK FATE STREAMS
expect_all_kept() {
  work=$1 fate=$2 streams=$3
  case $streams in both) merge= ;; output) merge='2>&1' ;; error) merge='>&2' ;; esac

  # A recovery in the other direction doesn't run the command again.
  if [ $work = do ]; then recovery=unwind; else recovery='continue --redo'; fi
  start
  case $fate in
    interrupted) signal_runner TERM ;;
    orphaned) signal_runner KILL; touch night/go; "$PROGRAM" $recovery night > out || true ;;
    stopped | stubborn) signal_runner KILL; "$PROGRAM" $recovery night --stop > out || true ;;
    *) wait $runner || true ;;
  esac

  [ "$(grep -cx 30000 night/said)" = 2 ] || fail "$work, $fate: it didn't get to talk twice"
  log=$(ls night/.edition/output/*.$work.log | tail -n 1)
  if [ $work-$streams = probe-both ]; then
    [ "$(count_bytes night/said)" = "$(count_bytes "$log")" ] || fail "$fate: $log isn't whole"
  else
    cmp night/said "$log"
  fi
}

count_bytes() { od -An -v -w1 -tx1 "$1" | LC_ALL=C sort | uniq -c; }

# A probe dies with its runner.
for work in do undo probe; do
  for fate in plain left_behind self_killed timed_out interrupted orphaned stopped stubborn; do
    case $work-$fate in probe-orphaned | probe-stopped | probe-stubborn) continue ;; esac
    aside expect_all_kept $work $fate both
    if [ $work = probe ]; then
      for streams in output error; do aside expect_all_kept $work $fate $streams; done
    fi
  done
done
expect_asides_passed
