#!/bin/sh
# Working on a copy of an edition never stops a command of the original.
set -e
. "$(dirname "$0")/lib.sh"

# This gives up after a minute, so that a failed test leaves nothing running.
until_go='echo $$ > pid; for i in $(seq 1200); do [ ! -e go ] || break; sleep 0.05; done'

# The copy leaves that step in doubt, and unwinds its other branch.
new_edition night 60s
add_step ads 'touch ads'
add_step work "$until_go; echo once >> work"
"$PROGRAM" run night > shown &
runner=$!
eventually test -s night/pid
eventually grep -q 'ads: do succeeded' shown
cp -a night trial
expect_exit 1 unwind trial --stop
expect_text out 'work: left in doubt: its do belongs to another folder'
expect_text out 'ads: undo succeeded'
touch night/go
wait $runner
expect_text shown 'work: do succeeded'
[ "$(cat night/work)" = once ]

# Once the command has gone, the copy recovers as usual.
expect_exit 0 unwind trial --stop
expect_text out 'work: probe found it not done'

# Whatever would stop a command only does so in the folder that it was begun in. The command notes
# any signal that it can catch, and works in another folder, so that can't show whose it is.
cat > listen <<'END'
[ ! -e pid ] || exit 0
for signal in HUP INT QUIT TERM; do trap "echo $signal >> signals; exit 1" $signal; done
echo $$ > pid
for i in $(seq 600); do [ ! -e go ] || break; sleep 0.1; done
END

# An older version's journal doesn't say where a command was begun. Its checksum is the one in gzip.
make_older() {
  while read -r _ body; do
    body=$(printf %s "$body" | sed 's/,"folder":"[^"]*"//')
    sum=$(printf %s "$body" | gzip | tail -c 8 | od -An -N4 -tx1 | awk '{ print $4 $3 $2 $1 }')
    printf '%s %s\n' "$sum" "$body"
  done < night/.edition/journal > older
  mv older night/.edition/journal
}

# Kills the runner during the command. A probe would die with it, so its runner is only paused.
begin() {
  limit=60s
  case $how in at_limit | ruling) limit=6s ;; esac
  command='cd ..; echo $PPID > tracker; sh ../listen; echo not-done'
  edition_whose $work $limit "$command" 'echo not-done'
  "$PROGRAM" $way night > /dev/null &
  runner=$!
  trap 'touch go; [ $work != probe ] || kill -KILL $runner; eventually has_ended pid' EXIT
  eventually test -s pid
  if [ $work = probe ]; then
    kill -STOP $runner
  else
    kill -KILL $runner
    wait $runner 2> /dev/null || true
  fi

  # The tracker would end the command at about the same limit as the recovery.
  [ $limit = 60s ] || kill -KILL "$(cat tracker)"
  [ $journal = new ] || make_older
}

recover() {
  case $how in
    stop) expect_exit $1 continue trial --redo --stop ;;
    unwind) expect_exit $1 unwind trial --stop ;;
    at_limit) expect_exit $1 unwind trial ;;
    ruling) expect_exit 2 rule trial work done --by Ann --why looked ;;
  esac
}

expect_spared() {
  recover 1
  expect_text out "work: left in doubt: its $work belongs to another folder"
  [ ! -e signals ] || fail "it was sent $(cat signals)"
  if has_ended pid; then fail "it was killed"; fi
}

expect_stopped() {
  recover 0
  expect_text out "work: $work outlived its runner, and was stopped"
  has_ended pid
}

copied() { cp -a night trial; expect_spared; }
hard_linked() { cp -al night trial; expect_spared; }
renamed() { mv night trial; expect_stopped; }
linked() { ln -s night trial; expect_stopped; }

# The copy takes the original's name, or is all that's left of it.
swapped() { mv night moved; cp -a moved night; ln -s night trial; expect_spared; }
reborn() { cp -a night spare; rm -r night; cp -a spare trial; expect_spared; }

# try JOURNAL FOLDER WORK HOW
try() {
  journal=$1 folder=$2 work=$3 how=$4
  begin
  $folder
}

for journal in new older; do
  for folder in copied hard_linked swapped reborn renamed linked; do
    aside try $journal $folder do stop
  done

  for work in do undo; do
    for how in unwind at_limit ruling; do aside try $journal copied $work $how; done
    for how in unwind at_limit; do aside try $journal renamed $work $how; done
  done

  aside try $journal copied probe unwind
done
expect_asides_passed
