#!/bin/sh
# Tests the exit codes of the built program, $PROGRAM, on a real disk. It runs in an empty folder.
set -eu

# Runs a command, saves what it prints in the files out and err, and checks its exit code.
expect_exit() {
  expected_code=$1
  shift
  code=0
  "$@" > out 2> err || code=$?
  if [ "$code" != "$expected_code" ]; then
    echo "$*: expected exit code $expected_code, but got $code: $(cat err)"
    exit 1
  fi
}

expect_text() {
  grep -qF -- "$2" "$1" || { echo "expected '$2' in $1, but got: $(cat "$1")"; exit 1; }
}

write_map() {
  echo '{"map": {"width": 100, "height": 100}, "widths": ['"$1"'], "places": [
    {"name": "Islay", "x": 50, "y": 50, "width": 40, "height": 12, "essential": true}]}' > map.json
}

write_map 320
expect_exit 0 "$PROGRAM" map.json results/today
expect_text results/today/layout.json '"text": "Islay"'

write_map 39
expect_exit 1 "$PROGRAM" map.json results/today
expect_text results/today/layout.json '"status": "failed"'

expect_exit 2 "$PROGRAM" missing results
expect_text err 'no such file or folder'

expect_exit 0 "$PROGRAM" --help
expect_text out usage
