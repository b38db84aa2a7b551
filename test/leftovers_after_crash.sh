#!/bin/sh
# Recovery waits for a command that's still at work, and only briefly for what it has left behind.
set -e
. "$(dirname "$0")/lib.sh"

# This takes about 4 s, and waiting out the limit would take 19.
sent() {
  new_edition night 20s
  add_step sent 'echo $$ > pid; sleep 40 >/dev/null 2>&1 & sleep 2; touch sent'
  crash_during night
  sleep 1
  began=$(date +%s)
  expect_exit 0 continue night
  [ $(($(date +%s) - began)) -lt 15 ] || fail "it stalled: $(cat out)"
  expect_text out 'sent: probe found it done'
}

aside sent
expect_asides_passed

# Runs until it's stopped, or for half a second more once the file `finish` is there.
cat > helper <<'END'
trap 'echo stopped; exit' TERM
echo $$ > helper
for i in $(seq 900); do [ ! -e finish ] || break; sleep 0.1; done 2> /dev/null
sleep 0.5
echo finished
END

# Leaves a helper, and is at work until it's told to end. Other processes of its own come and go.
cat > command <<'END'
case $1 in
  child) sh ../../helper & ;;
  orphan) (sh ../../helper &) ;;
  group) (timeout 100 sh ../../helper &) ;;
  session) env -i setsid bash -c 'exec 100>&-; exec sh ../../helper' & ;;
esac
until [ -s helper ]; do sleep 0.05; done
echo $$ > pid
for i in $(seq 400); do [ ! -e go ] || break; (timeout 5 sleep 0.1 &); sleep 0.2; done
echo once >> $2
END

# outlive WORK PLACE: kills the runner during that work, and sets $way to the recovery's command.
outlive() {
  edition_whose $1 90s "echo \$PPID > tracker; sh ../../command $2 $1; ${3:-true}" \
    'test -e do && ! test -e undo && echo done || echo not-done'
  [ $1 = do ] || touch night/do
  crash_during night $way
  [ $1 = undo ] || way=continue
  log=$(echo night/.edition/output/*.work.$1.log)
  trap 'touch night/go night/finish' EXIT
}

# Starts a recovery, and sees that it leaves everything alone for longer than leftovers would get.
expect_patience() {
  timeout 45 "$PROGRAM" $way $1 > out 2>&1 &
  recovery=$!
  eventually grep -qs 'giving whatever is left' out
  sleep 4.5
  if has_ended night/helper; then fail "its helper was stopped: $(cat out)"; fi
}

# left WORK PLACE WHEN: the command ends before the recovery, or during it.
left() {
  outlive $1 $2
  if [ $3 = during ]; then expect_patience night; fi
  touch night/go
  eventually has_ended night/pid
  if [ $3 = during ]; then wait $recovery; else timeout 45 "$PROGRAM" $way night > out; fi
  expect_text out "work: $1 outlived its runner, and left processes behind, which were stopped"
  expect_text $log stopped
  expect_exactly night/$1 once
}

# What ends by itself is as good as never left.
brief() {
  outlive $1 child 'touch finish'
  expect_patience night
  touch night/go
  wait $recovery
  expect_text out "work: $1 outlived its runner, and ended"
  expect_text $log finished
}

# The command's shell dies with its tracker, but the script that it ran is still at work.
untracked() {
  outlive $1 group
  [ $2 = during ] || kill -KILL "$(cat night/tracker)"
  expect_patience night
  if [ $2 = during ]; then kill -KILL "$(cat night/tracker)"; sleep 4.5; fi
  touch night/go night/finish
  wait $recovery
  expect_text out "work: $1 outlived its runner, and ended"
  expect_exactly night/$1 once
}

copied() {
  outlive $1 child
  touch night/go
  eventually has_ended night/pid
  cp -a night trial
  expect_patience trial
  touch night/finish
  wait $recovery
  eventually grep -q finished $log
}

for work in do undo; do
  aside brief $work
  aside copied $work
  for when in before during; do
    aside untracked $work $when
    for place in child orphan group session; do aside left $work $place $when; done
  done
done
expect_asides_passed
