#!/bin/sh
# Tests the output and exit codes of the built program, $PROGRAM. It runs in an empty folder.
set -eu

# Runs a command, saves what it prints in the files out and err, and checks its exit code.
expect_exit() {
  expected_code=$1
  shift
  code=0
  "$@" > out 2> err || code=$?
  if [ "$code" != "$expected_code" ]; then
    echo "$*: expected exit code $expected_code, but got $code: $(cat err)"
    exit 1
  fi
}

expect_text() {
  grep -qF -- "$2" "$1" || { echo "expected '$2' in $1, but got: $(cat "$1")"; exit 1; }
}

printf 'process ann\nann pipe p\nann write p "hi"\nann read p 9\n' > greeting.lab
expect_exit 0 "$PROGRAM" greeting.lab
expect_text out 'read 2 bytes: "hi"'

echo 'ann exit' > mistake.lab
expect_exit 1 "$PROGRAM" mistake.lab
expect_text err 'line 1: no earlier line makes anything called "ann"'

expect_exit 2 "$PROGRAM" missing
expect_text err 'no such file or folder'

# Where there's no /dev/full, there's no easy way to lose output.
if [ -c /dev/full ]; then
  expect_exit 3 sh -c '"$PROGRAM" greeting.lab > /dev/full'
  expect_text err 'the output is incomplete'
fi

expect_exit 0 "$PROGRAM" --help
expect_text out usage
