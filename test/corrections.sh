#!/bin/sh
# Holds, corrects and approves with the real program and real commands.
set -e
. "$(dirname "$0")/lib.sh"
export PACE=0

# A correction whose undo fails on one branch, and which `continue` takes up.
plan_for night <<'END'
edition: Late news
step: pages
  do: touch pages && echo do pages >> diary
  undo: rm pages && echo undo pages >> diary
  probe: if test -e pages; then echo done; else echo not-done; fi
step: bill
  do: touch bill && echo do bill >> diary
  undo: rm bill && echo undo bill >> diary
  probe: if test -e bill; then echo done; else echo not-done; fi
step: ads
  after: pages bill
  do: touch ads && echo do ads >> diary
  undo: rm ads && echo undo ads >> diary
  probe: if test -e ads; then echo done; else echo not-done; fi
# The first try at undoing this step fails.
step: web
  after: pages
  do: touch web && echo do web >> diary
  undo: if ! test -e tried; then touch tried; exit 1; fi; rm web && echo undo web >> diary
  probe: if test -e web; then echo done; else echo not-done; fi
# This succeeds only if pages, ads and web were each redone once, and bill was left alone.
step: plates
  after: ads
  approval: yes
  irreversible: yes
  do: test "$(LC_ALL=C sort diary | tr '\n' ,)" = 'do ads,do ads,do bill,do pages,do pages,do web,do web,undo ads,undo pages,undo web,' && touch plates
  probe: if test -e plates; then echo done; else echo not-done; fi
END
expect_exit 1 run night
expect_exit 0 approve night plates --by 'night editor'
expect_preview 'night pages' 'STEP                   FOUND     IF YOU CORRECT
pages                  done      redo it
bill                   done      -
ads                    done      redo it
web                    done      redo it
plates (irreversible)  not done  -'
expect_exit 1 correct night pages --by 'night editor' --why 'wrong score on page 4'
expect_preview night 'STEP                   FOUND     IF YOU CONTINUE     IF YOU UNWIND
pages                  done      redo it             undo it
bill                   done      -                   undo it
ads                    not done  run it              -
web                    done      redo it             undo it
plates (irreversible)  not done  waits for approval  -'
expect_exit 1 continue night
expect_exit 0 approve night plates --by 'night editor'
expect_exit 0 continue night

# README.md's rehearsal, as far as the fix to the ad.
read_proofs() {
  rm -rf proofs
  expect_exit 0 sample proofs
  sed -i '/^step: release-plates/a\  approval: yes' proofs/plan
  expect_exit 1 run proofs
  expect_text out 'edition approve FOLDER release-plates --by NAME'
  sed -i 's/\[ad\]/[ad] Sale at/' proofs/desk.sh
}

# The plates wait for an approval of the new ad, and nothing else has been done twice.
expect_corrected() {
  expect_exit 1 continue proofs
  [ ! -e proofs/press-orders ]
  expect_exit 0 approve proofs release-plates --by Ann
  expect_exit 0 continue proofs
  expect_text proofs/plate-room/1-front.txt 'Sale at'
  [ "$(echo $(sort proofs/diary | uniq -d))" = 'do fill-plate-room do place-ads' ]
  [ "$(wc -l < proofs/diary)" = 11 ] || fail "work was repeated: $(cat proofs/diary)"
}

read_proofs
expect_exit 0 preview proofs place-ads
expect_exit 0 correct proofs place-ads --by Ann --why 'The ad left out the sale'
expect_corrected

# The correction has one entry for its marks, and two for each of its two undos and two dos. An
# approval of the old ad never lets the plates go.
for crash in --crash-after --crash-inside; do
  for entry in $(seq 9); do
    read_proofs
    expect_exit 0 approve proofs release-plates --by Ann
    expect_exit 137 correct proofs place-ads --by Ann --why sale $crash "$entry"
    if [ "$crash $entry" = '--crash-inside 1' ]; then
      expect_exit 0 correct proofs place-ads --by Ann --why sale
    fi

    expect_corrected
  done
done
