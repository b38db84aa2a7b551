#!/bin/sh
# What a command leaves in the background gets 3 s to end by itself, and is then stopped.
set -e
. "$(dirname "$0")/lib.sh"

helpers() {
  plan_for night <<'END'
edition: Logging helpers
step: pages
  do: bash tee.sh
  undo: true
  probe: grep -qx 'font Times missing' .edition/output/*.pages.do.log && echo done
step: ads
  do: bash stamp.sh
  undo: true
  probe: grep -qx 'stamped no ad copy' .edition/output/*.ads.do.log && echo done
step: bill
  do: exit 1
  undo: true
  probe: bash probe.sh
END
  cat > night/tee.sh <<'END'
exec > >(tee -a job.log) 2>&1
echo "font Times missing"; exit 7
END
  cat > night/stamp.sh <<'END'
exec > >(while read -r line; do sleep 0.2; echo "stamped $line"; done) 2>&1
echo starting; echo "no ad copy"; exit 7
END
  cat > night/probe.sh <<'END'
exec > >(tee -a probe.log)
echo done
END
  expect_exit 0 run night
}

brief_and_lasting() {
  plan_for night <<'END'
edition: Leftovers
# What it leaves ends by itself, so its exit code is believed and it isn't probed.
step: brief
  do: (sleep 1; touch brief) &
  undo: true
  probe: echo not-done
# What it leaves is stopped after 3 s, so it's probed.
step: lasting
  do: (sleep 20; touch lasting) &
  undo: true
  probe: echo done
step: verify
  after: brief lasting
  do: test -e brief && ! test -e lasting && grep -qx done .edition/output/*.lasting.probe.log
  undo: true
  probe: echo not-done
END
  expect_exit 0 run night
}

aside helpers
aside brief_and_lasting
expect_asides_passed

# run_as WORK LIMIT COMMAND: runs it as that work of a step, and puts the history in the file out.
run_as() {
  edition_whose "$@"
  "$PROGRAM" $way night > shown || [ $? = 1 ]
  expect_exit 0 history night
}

# leave PLACE SCRIPT: prints a command that leaves the script running there.
leave() {
  case $1 in
    child) echo "sh -c '$2' &" ;;
    orphan) echo "(sh -c '$2' &);" ;;
    group) echo "timeout 60 sh -c '$2' &" ;;
    session) echo "setsid sh -c '$2' &" ;;
  esac
}

# brief WORK PLACE CODE: the command ends just as if it had done that work itself.
brief() {
  run_as $1 60s "$(leave $2 'sleep 0.5; echo done') exit $3"
  expect_exactly night/.edition/output/*.work.$1.log done
  case $1-$3 in
    probe-0) expect_text out 'probe found it done' ;;
    *-0) expect_text out "$1 succeeded" ;;
    *) expect_text out "$1 exited with code $3" ;;
  esac
}

# lasting WORK PLACE CODE LIMIT: it gets SIGTERM after 3 s, or at the time limit if that's sooner.
lasting() {
  script='trap "echo done; exit" TERM; echo $$ > pid'
  script="$script; sleep 1; touch early; sleep 1.5; touch late; sleep 30 & wait"
  run_as $1 $4 "$(leave $2 "exec 2> /dev/null; $script") exit $3"
  has_ended night/pid
  expect_text night/.edition/output/*.work.$1.log done
  if [ $4 = 1s ]; then [ ! -e night/late ]; else [ -e night/early ]; fi
  case $3 in
    0) expect_text out "$1 left processes behind, which were stopped" ;;
    *) expect_text out "$1 exited with code $3" ;;
  esac
}

# It gets that time too if the command died with its tracker.
untracked() {
  run_as do 60s "sleep 1; $(leave child 'sleep 0.5; echo done') kill -KILL \$PPID; wait"
  expect_exactly night/.edition/output/*.work.do.log done
}

# With 3 s for each command, this would take two minutes.
undelayed() {
  new_edition night 60s
  for number in $(seq 20); do add_step s$number "touch s$number; exit 1"; done
  timeout 30 "$PROGRAM" run night --jobs 1 > out
}

aside untracked
aside undelayed
for kind in do undo probe; do
  for place in child orphan group session; do
    for status in 0 7; do
      aside brief $kind $place $status
      for limit in 60s 1s; do aside lasting $kind $place $status $limit; done
    done
  done
  expect_asides_passed
done
