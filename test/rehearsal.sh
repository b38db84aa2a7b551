#!/bin/sh
# Crashes the real program on the sample edition, after and inside each journal entry. Then it
# crashes the recovery too, and checks from the sample's diary that no work was repeated.
set -e
. "$(dirname "$0")/lib.sh"
export PACE=0

# Recovers with `continue` or `unwind`, and crashes each time one entry later, until it gets through.
recover_with_crashes() {
  entry=1
  while :; do
    code=0
    { "$PROGRAM" "$1" night "$2" $entry; } > out 2>&1 || code=$?
    [ $code = 137 ] || return 0
    entry=$((entry + 1))
  done
}

rehearse() {
  rm -rf night
  expect_exit 0 sample night
  expect_exit 137 run night "$1" "$2"
  if [ "$1" = --crash-inside ]; then [ -n "$(tail -c 1 night/.edition/journal)" ]; fi
  if [ "$1 $2" = "--crash-inside 1" ]; then
    expect_exit 2 "$3" night
    expect_exit 0 run night
  fi

  recover_with_crashes "$3" "$1"
  touch night/diary
  [ -z "$(sort night/diary | uniq -d)" ] || fail "$*: work was repeated: $(cat night/diary)"
  left=$(cd night && echo $(ls | grep -v 'billing\|desk.sh\|diary\|^plan$'))
  if [ "$3" = continue ]; then
    [ "$code $left" = "0 laid-out pages plate-room press-orders trucks web" ] || fail "$*: $(cat out)"
    [ "$(cat night/billing night/press-orders | wc -l)" = 2 ]
  elif [ -e night/press-orders ]; then
    [ "$code $left" = "1 laid-out pages plate-room press-orders" ] || fail "$*: $(cat out)"
    [ "$(wc -l < night/billing)" = 1 ]
  else
    [ "$code $left" = "0 " ] || fail "$*: $(cat out)"
    [ ! -e night/billing ] || tail -n 1 night/billing | grep -q refund
  fi
}

# A run has one entry for the plan, and two for each of its seven steps.
for crash in --crash-after --crash-inside; do
  for first in $(seq 15); do
    for way in continue unwind; do rehearse $crash "$first" $way; done
  done
done

# A half-filled plate room needs a ruling.
rm -rf night
expect_exit 0 sample night
touch night/hang-fill-plate-room
"$PROGRAM" run night > /dev/null &
runner=$!
eventually test -s night/plate-room/2-city.txt
kill -KILL $runner
wait $runner 2> /dev/null || true
expect_exit 1 continue night --stop
expect_text out "probe can't tell: the plate room has 2 of 4 pages"
[ ! -e night/press-orders ]
rm -r night/hang-fill-plate-room night/plate-room
expect_exit 0 rule night fill-plate-room not-done --by Ann --why 'I emptied the folder'
expect_exit 0 continue night
[ "$(ls night/plate-room | wc -l)" = 4 ]
