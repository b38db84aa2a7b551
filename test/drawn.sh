#!/bin/sh
# Crashes the real program at drawn entries of drawn plans, and then crashes its recoveries. The
# commands check for themselves that they're never run at a time that would do harm.
set -e
. "$(dirname "$0")/lib.sh"

# sh ../step WORK PAUSE. A step is in effect while it has a file in effect/, and needs/ says what it
# depends on. Each command holds its step's lock for as long as it has a process.
cat > step <<'END'
step=$EDITION_STEP
harm() { echo "$step: $*" >> harm; }
pause() { trap - TERM; sleep "$1"; }
is_idle() { flock -ns "locks/$1" true; }

trap '' TERM  # A check that's stopped halfway would look like harm.
exec 9> "locks/$step"
flock -n 9 || harm "its $1 began while an earlier command was running"
grep -qF "\"type\":\"began\",\"step\":\"$step\",\"work\":\"$1\"" .edition/journal ||
  harm "its $1 isn't in the journal"
case $1 in
  do)
    [ ! -e "effect/$step" ] || harm "it was repeated"
    for need in $(cat "needs/$step"); do
      { [ -e "effect/$need" ] && is_idle "$need"; } || harm "it began without $need"
    done
    pause "$2"
    : > "effect/$step" ;;
  undo)
    [ -e "effect/$step" ] || harm "it was undone, but wasn't done"
    for other in $(cd needs && grep -lw "$step" *); do
      { [ ! -e "effect/$other" ] && is_idle "$other"; } || harm "it was undone under $other"
    done
    pause "$2"
    exec rm "effect/$step" ;;
  probe) if [ -e "effect/$step" ]; then echo done; else echo not-done; fi ;;
esac
END

# draw N: sets $drawn to a number below N. A seed gives the same numbers on any machine.
draw() {
  random=$(((random * 1103515245 + 12345) % 2147483648))
  drawn=$((random / 65536 % $1))
}

draw_plan() {
  rm -rf night
  new_edition night 60s
  mkdir night/effect night/needs night/locks
  steps= irreversible=
  for step in s1 s2 s3 s4 s5 s6; do
    needs=
    for earlier in $steps; do
      draw 3
      [ $drawn != 0 ] || needs="$needs $earlier"
    done

    echo "$needs" > night/needs/$step
    : > night/locks/$step
    draw 8
    printf 'step: %s\ndo: sh ../step do 0.0%s\nprobe: sh ../step probe\n' $step $drawn >> $plan
    [ -z "$needs" ] || echo "after:$needs" >> $plan
    draw 3
    if [ $drawn = 0 ]; then
      echo 'irreversible: yes' >> $plan
      irreversible="$irreversible $step"
    else
      echo "undo: sh ../step undo 0.0$drawn" >> $plan
    fi

    steps="$steps $step"
  done
}

in_effect() { echo $(ls night/effect); }

released() {
  for step in $irreversible; do [ ! -e night/effect/$step ] || echo $step; done
}

# Prints these steps and all that they rest on.
footing() {
  for step; do
    echo $step
    footing $(cat night/needs/$step)
  done
}

# Runs a recovery. Unless it crashes, as $1 says that it may, it has to end where the spec says.
recover() {
  code=0
  { "$PROGRAM" $2 night $1; } > out 2>&1 || code=$?
  [ ! -e night/harm ] || fail "seed $seed: $(cat night/harm $plan night/.edition/journal)"
  if [ -n "$1" ] && [ $code = 137 ]; then return; fi

  case $2 in
    continue*) expected="0$steps" ;;
    unwind*)
      kept=$(echo $(footing $(released) | sort -u))
      if [ -z "$kept" ]; then expected="0 "; else expected="1 $kept"; fi ;;
  esac
  [ "$code $(in_effect)" = "$expected" ] ||
    fail "seed $seed: $2: expected $expected, but got $code $(in_effect): $(cat out $plan)"
}

# draw_crash N: sets $crash to options that die at one of N entries, from the second on.
draw_crash() {
  draw 2
  if [ $drawn = 0 ]; then crash=--crash-after; else crash=--crash-inside; fi
  draw "$1"
  crash="$crash $((drawn + 2))"
}

draw_way() {
  draw 4
  set -- 'continue --redo' 'continue --redo --stop' unwind 'unwind --stop'
  shift $drawn
  way=$1
}

held_by_two=0
for seed in $(seq 30); do
  random=$((seed * 7919))
  draw_plan
  draw_crash 12  # A run has one entry for the plan, and two for each step.
  expect_exit 137 run night $crash
  for turn in 1 2; do
    draw_crash 8
    draw_way
    recover "$crash" "$way"
  done

  recover '' unwind
  [ "$(released | wc -l)" -lt 2 ] || held_by_two=$((held_by_two + 1))
  recover '' 'continue --redo'
done

[ $held_by_two -gt 0 ] || fail "no unwind met two irreversible steps"
