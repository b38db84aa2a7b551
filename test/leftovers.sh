#!/bin/sh
# What a command leaves in the background gets 3 s to end by itself, and is then stopped.
set -e
. "$(dirname "$0")/lib.sh"

helpers() {
  plan_for night <<'END'
edition: Logging helpers
step: pages
  do: bash tee.sh
  undo: true
  probe: grep -qx 'font Times missing' .edition/output/*.pages.do.log && echo done
step: ads
  do: bash stamp.sh
  undo: true
  probe: grep -qx 'stamped no ad copy' .edition/output/*.ads.do.log && echo done
step: bill
  do: exit 1
  undo: true
  probe: bash probe.sh
END
  cat > night/tee.sh <<'END'
exec > >(tee -a job.log) 2>&1
echo "font Times missing"; exit 7
END
  cat > night/stamp.sh <<'END'
exec > >(while read -r line; do sleep 0.2; echo "stamped $line"; done) 2>&1
echo starting; echo "no ad copy"; exit 7
END
  cat > night/probe.sh <<'END'
exec > >(tee -a probe.log)
echo done
END
  expect_exit 0 run night
}

brief_and_lasting() {
  plan_for night <<'END'
edition: Leftovers
# What it leaves ends by itself, so its exit code is believed and it isn't probed.
step: brief
  do: (sleep 1; touch brief) &
  undo: true
  probe: echo not-done
# What it leaves is stopped after 3 s, so it's probed.
step: lasting
  do: (sleep 20; touch lasting) &
  undo: true
  probe: echo done
step: verify
  after: brief lasting
  do: test -e brief && ! test -e lasting && grep -qx done .edition/output/*.lasting.probe.log
  undo: true
  probe: echo not-done
END
  expect_exit 0 run night
}

aside helpers
aside brief_and_lasting
expect_asides_passed
