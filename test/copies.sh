#!/bin/sh
# Working on a copy of an edition never stops a command of the original.
set -e
. "$(dirname "$0")/lib.sh"

# This gives up after a minute, so that a failed test leaves nothing running.
until_go='echo $$ > pid; for i in $(seq 1200); do [ ! -e go ] || break; sleep 0.05; done'

# The copy leaves that step in doubt, and unwinds its other branch.
new_edition night 60s
add_step ads 'touch ads'
add_step work "$until_go; echo once >> work"
"$PROGRAM" run night > shown &
runner=$!
eventually test -s night/pid
eventually grep -q 'ads: do succeeded' shown
cp -a night trial
expect_exit 1 unwind trial --stop
expect_text out 'work: left in doubt: its do belongs to another folder'
expect_text out 'ads: undo succeeded'
touch night/go
wait $runner
expect_text shown 'work: do succeeded'
[ "$(cat night/work)" = once ]

# Once the command has gone, the copy recovers as usual.
expect_exit 0 unwind trial --stop
expect_text out 'work: probe found it not done'
