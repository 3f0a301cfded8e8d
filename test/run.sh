#!/bin/sh
# Tests the output and exit codes of the built program, $PROGRAM. It runs in an empty folder.
set -eu

# Runs a command, saves what it prints in the files out and err, and checks its exit code.
expect_exit() {
  expected_code=$1
  shift
  code=0
  "$@" > out 2> err || code=$?
  if [ "$code" != "$expected_code" ]; then
    echo "$*: expected exit code $expected_code, but got $code: $(cat err)"
    exit 1
  fi
}

expect_text() {
  grep -qF -- "$2" "$1" || { echo "expected '$2' in $1, but got: $(cat "$1")"; exit 1; }
}

printf 'kiln top 1300C\nkiln heating 300C/h\nkiln cooling 200C/h\n' > limits

{ cat limits; echo 'ramp to 1868F at 180F/h'; } > good.kiln
expect_exit 0 "$PROGRAM" good.kiln
expect_text out '10:00:00  1020.0  1868.0  ramp at 100°C/h (180°F/h)'

{ cat good.kiln; echo 'cool to 1021C at 50C/h'; } > bad.kiln
expect_exit 1 "$PROGRAM" bad.kiln
expect_text err "bad.kiln:5: can't cool"
test ! -s out

{ cat limits; printf 'ramp to 100C at 100C/h # a\rramp to 2000C at 100C/h\n'; } > hidden.kiln
expect_exit 1 "$PROGRAM" hidden.kiln
expect_text err 'hidden.kiln:4: this line has a stray line break'
test ! -s out

# On a terminal, a warning comes below the table.
{ cat limits; printf 'start at 516C\ncool to 466C in 100h\n'; } > anneal.kiln
"$PROGRAM" --controller C anneal.kiln > out 2>&1
sed -n 3p out | grep -q '^anneal.kiln:5: warning: '

expect_exit 2 "$PROGRAM" missing
expect_text err 'no such file or folder'

expect_exit 0 "$PROGRAM" --help
expect_text out usage
