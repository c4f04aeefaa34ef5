#!/bin/sh
# Tests the output and exit codes of the built program, $PROGRAM. It runs in an empty folder.
set -eu

# Runs a command, saves what it prints in the files out and err, and checks its exit code.
expect_exit() {
  expected_code=$1
  shift
  code=0
  "$@" > out 2> err || code=$?
  if [ "$code" != "$expected_code" ]; then
    echo "$*: expected exit code $expected_code, but got $code: $(cat err)"
    exit 1
  fi
}

expect_text() {
  grep -qF -- "$2" "$1" || { echo "expected '$2' in $1, but got: $(cat "$1")"; exit 1; }
}

cp "$(dirname "$0")"/../examples/*.s .

expect_exit 0 "$PROGRAM" limit.s limit_fast.s
expect_text out 'The routines agree on r0 for every input.'

expect_exit 1 "$PROGRAM" limit.s limit_wrong.s
expect_text out 'input: r0=0x65'
expect_text out 'r0      0x64    0x9c   <- differs'

expect_exit 1 "$PROGRAM" limit.s limit_wrong.s --try 'r0=0x78 c=1'
expect_text out 'input: r0=0x78'
expect_text out 'r0      0x64    0x9c   <- differs'

expect_exit 2 "$PROGRAM" limit.s limit_wrong.s --try ''
expect_text err 'agree: --try: '

expect_exit 2 "$PROGRAM" limit.s missing.s
expect_text err 'no such file or folder'

expect_exit 0 "$PROGRAM" torque.s torque_shifts.s
expect_exit 0 "$PROGRAM" torque.s torque_shifts.s --order bits

expect_exit 3 "$PROGRAM" torque.s torque_shifts.s --memory 64K
expect_text out undecided

expect_exit 0 "$PROGRAM" tenth.s tenth_fast.s
expect_text out 'The routines agree on r0 for every input that the assumptions allow.'

expect_exit 0 "$PROGRAM" tenth.s tenth_fast.s --try r0=179
expect_text err 'agree: tenth.s:3: the input from --try breaks this assumption, with r0=0xb3'

expect_exit 2 "$PROGRAM" tenth.s tenth_greedy.s
expect_text err 'agree: tenth_greedy.s:3: assumes more than tenth.s, which allows r0=0x45'
