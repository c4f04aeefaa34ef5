#!/bin/sh
# Tests the output and exit codes of the built program, $PROGRAM. It runs in an empty folder.
set -eu

# Runs a command, saves what it prints in the files out and err, and checks its exit code.
expect_exit() {
  expected_code=$1
  shift
  code=0
  "$@" > out 2> err || code=$?
  if [ "$code" != "$expected_code" ]; then
    echo "$*: expected exit code $expected_code, but got $code: $(cat err)"
    exit 1
  fi
}

expect_text() {
  grep -qF -- "$2" "$1" || { echo "expected '$2' in $1, but got: $(cat "$1")"; exit 1; }
}

printf 'observe r0\nmul r0, 2\n' > before.s
printf 'observe r0\nshl r0\n' > after.s
printf 'observe r0\nrol r0\n' > wrong.s
printf 'observe r0\nmulh r0, r1\n' > product.s

expect_exit 0 "$PROGRAM" before.s after.s
expect_text out equal

expect_exit 1 "$PROGRAM" before.s wrong.s
expect_text out 'c=1'

expect_exit 2 "$PROGRAM" before.s missing.s
expect_text err 'no such file or folder'

expect_exit 3 "$PROGRAM" product.s product.s --memory 64K
expect_text out undecided
