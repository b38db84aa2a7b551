#!/bin/sh
# Runs real commands: side by side, under time limits, with their output kept.
set -e
. "$(dirname "$0")/lib.sh"

# Each of these two waits for the other, so they only finish if they run together.
new_edition pair 20s
add_step a 'touch a; until [ -e b ]; do sleep 0.05; done; echo "from $EDITION_STEP"; echo oops >&2'
add_step b 'touch b; until [ -e a ]; do sleep 0.05; done'
add_step c 'tail -n 1 .edition/journal > c' 'a b'
expect_exit 0 run pair
[ "$(cat pair/.edition/output/0002.a.do.log)" = "$(printf 'from a\noops')" ]
expect_text pair/c '"type":"began","step":"c","work":"do"'

# Output is kept in order, even if part of it is written by name.
new_edition chatty 20s
add_step talk 'echo one; echo two >> /dev/stderr; echo three'
expect_exit 0 run chatty
[ "$(echo $(cat chatty/.edition/output/0002.talk.do.log))" = 'one two three' ]

# The time limit also ends a process that ignores SIGTERM and has a session of its own.
new_edition slow 2s
add_step stuck 'trap "" TERM; setsid sleep 60 & echo $! > pid; sleep 60'
add_step next 'touch next' stuck
expect_exit 1 run slow
expect_text out 'stuck: do ran past its limit of 2s'
expect_text out 'stuck: probe found it not done'
has_ended slow/pid
[ ! -e slow/next ]

# An exit code of 0 isn't believed if the work was left running in the background.
new_edition hasty 20s
add_step early '(sleep 60; touch early) &'
expect_exit 1 run hasty
expect_text out 'early: do left processes behind'

# If the process that tracks a command is killed, what the command started is still found. This one
# has left the session, cleared its environment and closed its files.
new_edition untracked 20s
add_step stray "env -i setsid bash -c 'echo \$\$ > pid; exec 100>&- >&- 2>&-; exec sleep 60' & \
  until [ -s pid ]; do sleep 0.05; done; kill -KILL \$PPID; wait"
expect_exit 1 run untracked
expect_text out 'stray: probe found it not done'
has_ended untracked/pid

# A second runner is kept out, and SIGTERM stops the first one's commands.
new_edition busy 60s
add_step long 'echo $$ > pid; sleep 60'
"$PROGRAM" run busy > first 2>&1 &
runner=$!
eventually test -s busy/pid
expect_exit 3 run busy
kill -TERM $runner
code=0
wait $runner || code=$?
[ $code = 143 ]
expect_text first interrupted
has_ended busy/pid

# A probe that the system couldn't start hasn't been asked, so the step needs no ruling.
new_edition starved 20s
add_step work 'touch work'
expect_exit 137 run starved --crash-after 2
(ulimit -n 64; expect_exit 1 continue starved)
expect_text out "probe couldn't be started"
expect_exit 0 continue starved

# A probe takes no more than four open files.
new_edition crowded 60s
for number in $(seq 55); do
  printf 'step: s%s\ndo: false\nundo: true\nprobe: sleep 2; echo done\n' $number >> $plan
done
(ulimit -n 256; expect_exit 0 run crowded)

# The edition goes on while its output is stuck, as it is after Ctrl-S or behind a pager.
new_edition paused 20s
add_step a 'touch a'
add_step b 'touch b' a
mkfifo screen
exec 3<> screen
dd if=/dev/zero of=screen bs=1 oflag=nonblock 2> /dev/null || true  # This fills it.
"$PROGRAM" run paused > screen 3<&- &
runner=$!
eventually test -e paused/b
exec 4< screen 3<&-
tr -d '\0' <&4 > shown
wait $runner
[ "$(echo $(head -n 4 shown | cut -c 11-))" = 'a: do began a: do succeeded b: do began b: do succeeded' ]
