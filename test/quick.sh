#!/bin/sh
# Runs the built program, $PROGRAM, on checks that have to take seconds and not minutes.
set -eu

# The time limit leaves room for a slow or busy machine.
expect_verdict() {
  expected=$1
  shift
  timeout 60 "$PROGRAM" "$@" > out || true
  [ "$(head -n 1 out)" = "$expected" ] || { echo "$*: expected $expected in 60 s, but got: $(cat out)"; exit 1; }
}

# Prints a format once for each register from FIRST to LAST.
for_registers() {
  for r in $(seq "$1" "$2"); do printf "$3" "r$r"; done
}

rounds() {
  echo 'observe r0'
  seq "$1" | awk '{ printf "add r0, %d\nshl r0\njnc s%d\nxor r0, 0x1d\ns%d:\n", $1 % 251, $1, $1 }'
}

# Limits on registers that the instructions don't use.
rounds 100 > rounds.s
rounds 25000 > long.s
for_registers 2 11 'assume %s <= 100\n' | cat - rounds.s > limits.s
echo 'assume r13:r12 < r15:r14' | cat - limits.s > compared.s
for_registers 2 7 'assume %s <= 100\n' | cat - long.s > long_limits.s
for order in bits registers; do
  expect_verdict equal limits.s rounds.s --order $order
  expect_verdict equal compared.s rounds.s --order $order
  expect_verdict equal long_limits.s long.s --order $order
done
