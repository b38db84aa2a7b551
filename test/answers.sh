#!/bin/sh
# A probe's answer is the last line of its standard output, and nothing else.
set -e
. "$(dirname "$0")/lib.sh"

plan_for night <<'END'
edition: Two streams
step: bill
  do: exit 1
  undo: true
  probe: echo not-done; echo done >&2
step: ads
  do: exit 1
  undo: true
  probe: echo done; echo 'Connection to adserver closed.' >&2
step: web
  do: exit 1
  undo: true
  probe: echo done >&2
END
expect_exit 1 run night
expect_preview night 'STEP  FOUND         IF YOU CONTINUE     IF YOU UNWIND
bill  not done      run it              -
ads   done          -                   undo it
web   NEEDS RULING  waits for a ruling  waits for a ruling'
expect_text night/.edition/output/*.ads.probe.log 'Connection to adserver closed.'

# sh ../../probe WAY ANSWER WORD: prints ANSWER, and gets WORD into its output file in some other way
# before, during and after that.
cat > probe <<'END'
interject() {
  case $1 in
    stream) echo "$3" >&2 ;;
    unfinished) printf %s "$3" >&2 ;;
    name) echo "$3" > /dev/stderr ;;
    flood) yes "$3" | head -n 30000 >&2 ;;
    lock) bash -c 'echo "$0" >&100' "$3" ;;
    file) for log in .edition/output/*."$EDITION_STEP".probe.log; do echo "$3" >> "$log"; done ;;
  esac
}

interject "$@"
[ "$2" = nothing ] || printf %s "${2%ne}"
interject "$@"
[ "$2" = nothing ] || echo ne
interject "$@"
END

# unswayed WAY ANSWER: a preview and a recovery both go by the answer, whatever the word is.
unswayed() {
  case $2 in
    done) finding='found it done' ending=0 ;;
    not-done) finding='found it not done' ending=0 ;;
    nothing) finding='gave no answer' ending=1 ;;
  esac

  for word in done not-done goodbye; do
    new_edition $word 60s
    printf 'step: work\ndo: true\nundo: true\nprobe: sh ../../probe %s\n' "$1 $2 $word" >> $plan
    expect_exit 137 run $word --crash-after 2
    expect_exit 0 preview $word
    expect_text out "work: probe $finding"
    expect_exit $ending continue $word
    expect_text out "work: probe $finding"
    expect_text $word/.edition/output/0*.work.probe.log $word
  done
}

for way in stream unfinished name flood lock file; do
  for answer in done not-done nothing; do aside unswayed $way $answer; done
done
expect_asides_passed
