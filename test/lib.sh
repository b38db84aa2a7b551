# Helpers for the scripts here. Each runs in an empty folder, with the built program in $PROGRAM.

# A limit on memory, in KiB, that no machine can reach.
vast=1000000000000000

fail() {
  echo "$*"
  exit 1
}

# Runs the program, saves what it prints in the file out, and checks its exit code.
expect_exit() {
  expected=$1
  shift
  code=0
  "$PROGRAM" "$@" > out 2>&1 || code=$?
  [ "$code" = "$expected" ] || fail "$*: expected exit code $expected, but got $code: $(cat out)"
}

expect_text() {
  grep -qF -- "$2" "$1" || fail "expected '$2' in $1, but got: $(cat "$1")"
}

# Waits up to 30 seconds for a command to succeed.
eventually() {
  tries=0
  until "$@"; do
    tries=$((tries + 1))
    [ "$tries" -lt 600 ] || fail "never happened: $*"
    sleep 0.05
  done
}

# Whether the process whose ID is in a file has ended. It may not have been reaped yet.
has_ended() {
  [ -s "$1" ] || fail "$1 has no process ID"
  ! grep -qs '^State:[[:space:]]*[^Z[:space:]]' "/proc/$(cat "$1")/status"
}

# new_edition FOLDER LIMIT
new_edition() {
  mkdir "$1"
  plan=$1/plan
  printf 'edition: Test\nlimit: %s\n' "$2" > "$plan"
}

# add_step NAME COMMAND [AFTER]. The step is in effect while there's a file with its name.
add_step() {
  printf 'step: %s\ndo: %s\nundo: rm %s\n' "$1" "$2" "$1" >> "$plan"
  printf 'probe: test -e %s && echo done || echo not-done\n' "$1" >> "$plan"
  [ -z "${3:-}" ] || printf 'after: %s\n' "$3" >> "$plan"
}

# edition_whose WORK LIMIT COMMAND [PROBE]: makes the edition night, with a step named work whose
# do, undo or probe is COMMAND. Sets $way to the `run` or `unwind` that gets as far as that. Unless
# you give a PROBE, a do or an undo is found to have had no effect.
edition_whose() {
  new_edition night "$2"
  way=run
  case $1 in
    do) set -- "$3" true "${4:-echo not-done}" ;;
    undo) set -- true "$3" "${4:-echo done}"; way=unwind ;;
    probe) set -- false true "$3" ;;
  esac

  printf 'step: work\ndo: %s\nundo: %s\nprobe: %s\n' "$@" >> "$plan"
  [ $way = run ] || expect_exit 0 run night
}

# crash_during FOLDER [COMMAND]: kills the runner once its command has written the file pid.
crash_during() {
  "$PROGRAM" "${2:-run}" "$1" > /dev/null &
  runner=$!
  eventually test -s "$1/pid"
  kill -KILL $runner
  wait $runner 2> /dev/null || true
}

# plan_for FOLDER: makes an edition whose plan is the input.
plan_for() {
  mkdir "$1"
  cat > "$1/plan"
}

expect_exactly() {
  printf '%s\n' "$2" | cmp -s - "$1" || fail "expected '$2' in $1, but got: $(cat "$1")"
}

# expect_preview 'FOLDER [STEP...]' TABLE
expect_preview() {
  expect_exit 0 preview $1
  expect_exactly out "No step needed a probe.

$2

This is a preview. Nothing was stopped or recorded."
}

# aside FUNCTION WORD...: calls it in the background, in a new folder that's named for the call.
aside() {
  name=$(echo "$*" | tr ' ' -)
  mkdir "$name"
  (cd "$name"; "$@") &
  asides="${asides:-} $!:$name"
}

expect_asides_passed() {
  failed=
  for case in $asides; do wait "${case%:*}" || failed="$failed ${case#*:}"; done
  asides=
  [ -z "$failed" ] || fail "failed:$failed"
}
