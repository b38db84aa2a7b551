#!/bin/sh
# Kills a real runner, and checks what becomes of the commands that it had started.
set -e
. "$(dirname "$0")/lib.sh"

# Hangs the first time, with a child that's hard to find and to stop, and succeeds the second time.
cat > stubborn <<'END'
if [ -e pid ]; then
  ! grep -qs '^State:[[:space:]]*[^Z[:space:]]' "/proc/$(cat pid)/status" && touch work
  exit
fi
env -i setsid bash -c 'trap "" TERM; exec 100>&- >&- 2>&-; echo $$ > pid; exec sleep 60' &
wait
END

# A survivor doesn't hold the runner's lock. It's waited for, and its work isn't repeated.
new_edition patient 60s
add_step work 'echo $$ > pid; until [ -e go ]; do sleep 0.05; done; echo once >> work; echo late'
crash_during patient
expect_exit 0 status patient
expect_text out 'IN DOUBT'
expect_exit 0 preview patient
expect_text out "(pid $(cat patient/pid))"
"$PROGRAM" continue patient > recovery &
recovery=$!
eventually grep -q 'giving whatever is left' recovery
sleep 1
touch patient/go
wait $recovery
expect_text recovery 'work: do outlived its runner, and ended'
[ "$(cat patient/work)" = once ]
expect_text patient/.edition/output/0002.work.do.log late

# With --stop it's ended first, and then run again. Another edition's survivor is left alone.
for folder in hurried bystander; do
  new_edition $folder 60s
  add_step work 'exec sh ../stubborn'
  crash_during $folder
done
expect_exit 0 continue hurried --stop
expect_text out 'work: do outlived its runner, and was stopped'
if has_ended bystander/pid; then fail "another edition's process was stopped"; fi
expect_exit 0 continue bystander --stop

# If the tracker dies too, nothing holds the output's lock, and only the tag finds the process. It
# gets the rest of its time limit.
new_edition untracked 4s
add_step work 'echo $PPID > tracker; exec sh ../stubborn'
crash_during untracked
kill -KILL "$(cat untracked/tracker)"
expect_exit 0 continue untracked
expect_text out 'work: do outlived its runner, and was stopped'

# If nobody recovers the edition, a survivor still doesn't run forever.
new_edition forgotten 3s
add_step work 'exec sh ../stubborn'
crash_during forgotten
eventually has_ended forgotten/pid

# A preview never takes an earlier preview's answer for its own.
new_edition twice 60s
printf 'step: work\ndo: %s\nundo: true\nprobe: cat answer\n' 'echo $$ > pid; exec sleep 60' >> $plan
crash_during twice
kill -KILL "$(cat twice/pid)"
eventually flock -n twice/.edition/output/0002.work.do.log true
echo done > twice/answer
expect_exit 0 preview twice
expect_text out 'work: probe found it done'
: > twice/answer
expect_exit 0 preview twice
expect_text out 'work: probe gave no answer'

# A preview's probe has no entry, but it too holds its step if it outlives the preview and the tracker.
new_edition glance 60s
printf 'step: work\ndo: touch work\nundo: true\nprobe: %s\n' \
  'if [ -e pid ]; then echo not-done; else echo $PPID > tracker; sleep 60 & echo $! > pid; wait; fi' \
  >> $plan
expect_exit 137 run glance --crash-after 2
"$PROGRAM" preview glance > /dev/null &
previewer=$!
eventually test -s glance/pid
kill -STOP $previewer
kill -KILL "$(cat glance/tracker)" $previewer
wait $previewer 2> /dev/null || true
expect_exit 1 continue glance
expect_text out 'preview.work.probe.log open'
[ ! -e glance/work ]
kill -KILL "$(cat glance/pid)"
expect_exit 0 continue glance
