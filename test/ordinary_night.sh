#!/bin/sh
# README.md's first example.
set -e
. "$(dirname "$0")/lib.sh"

plan_for tonight <<'END'
edition: The Evening Courier
limit: 5m

step: pages
  do: touch pages
  undo: rm pages
  probe: if test -e pages; then echo done; else echo not-done; fi

step: ads
  do: touch ads
  undo: rm ads
  probe: if test -e ads; then echo done; else echo not-done; fi

step: plates
  after: pages ads
  irreversible: yes
  limit: 90s
  do: touch plates
  probe: if test -e plates; then echo done; else echo not-done; fi
END
expect_exit 0 check tonight
expect_exit 0 run tonight
tail -n 8 out | sed 's/, begun .*//; s/[0-9:]\{8\}/21:30:00/' > status
expect_exactly status 'The Evening Courier

STEP                   STATE  SINCE     DETAIL
pages                  done   21:30:00  do succeeded
ads                    done   21:30:00  do succeeded
plates (irreversible)  done   21:30:00  do succeeded

3 of 3 done. The edition is finished.'
[ "$(echo $(ls tonight))" = 'ads pages plan plates' ]
