#!/bin/sh
# An output file keeps its first 100 MiB. The cases take turns, so that they need little room.
set -e
. "$(dirname "$0")/lib.sh"

plan_for night <<'END'
edition: Runaway output
step: pages
  do: seq -f 'warning: line %g is overset' 20000
  undo: true
  probe: echo not-done
# It reads its own output. `head` only protects the disk if there's no limit.
step: report
  after: pages
  do: grep -h warning .edition/output/*.log | head -c 200000000
  undo: true
  probe: echo not-done
step: flood
  after: report
  do: head -c 105000000 /dev/zero && touch went-on
  undo: true
  probe: echo not-done
step: verify
  after: flood
  do: test -e went-on && test "$(cat .edition/output/*.report.do.log | wc -c)" -le 104857600 && test "$(cat .edition/output/*.flood.do.log | wc -c)" -eq 104857600
  undo: true
  probe: echo not-done
END
expect_exit 0 run night
rm -r night

most=104857600

# sh ../flood SIZE: prints that many bytes. They end with an answer, and so do the first 100 MiB.
cat > flood <<'END'
echo first
head -c $((104857600 - 12)) /dev/zero
printf '\ndone\n'
yes '' | head -c $(($1 - 104857600))
END

# flooded WORK STREAM SIZE FATE
flooded() {
  work=$1 stream=$2 size=$3 fate=$4
  command="sh ../flood $size >&$stream && touch went-on"
  ending=0 note="$work succeeded"
  case $work-$stream in
    probe-1) note='probe found it done'; [ $size = $most ] || ending=1 note="probe can't tell" ;;
    # Its answer is past the end of the file, and takes the two streams over the limit.
    probe-2) note='probe found it done' size=$((size + 5))
      command="$command; until [ \$(cat .edition/output/*.probe.log | wc -c) -ge $most ]; do :; done"
      command="$command; echo done" ;;
  esac

  if [ $fate = orphaned ]; then
    command="echo \$\$ > pid; until [ -e go ]; do sleep 0.05; done; $command"
    note='probe found it done'
  fi

  edition_whose $work 60s "$command" 'echo done'
  if [ $fate = orphaned ]; then
    crash_during night
    touch night/go
    eventually test -e night/went-on
    way=continue
  fi

  expect_exit $ending $way night
  [ -e night/went-on ] || fail "it didn't go on"
  sh flood $most | cmp - night/.edition/output/*.$work.log
  for view in status history; do
    expect_exit 0 $view night
    expect_text out "$note"
    [ "$(grep -c 'output was cut short' out)" = $((size > most)) ] || fail "$view: $(cat out)"
  done

  [ $ending = 0 ] || expect_exit 0 rule night work done --by Ann --why looked
  rm -r night
}

for excess in 0 1 1000000; do
  for kind in do undo probe; do
    for number in 1 2; do flooded $kind $number $((most + excess)) watched; done
  done
done
flooded do 1 $((most + 1000000)) orphaned

# A probe that never stops printing is still held to its time limit.
edition_whose probe 1s 'yes done'
expect_exit 1 run night
expect_text out 'work: probe ran past its limit of 1s'
[ "$(wc -c < night/.edition/output/0004.work.probe.log)" -le $most ]
