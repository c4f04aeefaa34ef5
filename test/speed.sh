#!/bin/sh
# Runs the built program, $PROGRAM, on checks that have to take seconds and not minutes.
set -eu

. "$(dirname "$0")/helpers.sh"

# This leaves room for a slow or busy machine.
max_seconds=60

# Prints a format once for each register from FIRST to LAST.
for_registers() {
  for r in $(seq "$1" "$2"); do printf "$3" "r$r"; done
}

rounds() {
  echo 'observe r0'
  seq "$1" | awk '{ printf "add r0, %d\nshl r0\njnc s%d\nxor r0, 0x1d\ns%d:\n", $1 % 251, $1, $1 }'
}

# Limits on registers that the instructions don't use.
rounds 100 > rounds.s
rounds 25000 > long.s
for_registers 2 11 'assume %s <= 100\n' | cat - rounds.s > limits.s
echo 'assume r13:r12 < r15:r14' | cat - limits.s > compared.s
for_registers 2 7 'assume %s <= 100\n' | cat - long.s > long_limits.s
for order in bits registers; do
  expect_verdict equal limits.s rounds.s --order $order
  expect_verdict equal compared.s rounds.s --order $order
  expect_verdict equal long_limits.s long.s --order $order
done

crc() {
  echo 'observe r0'
  for r in $(seq "$1"); do
    echo "xor r0, r$r"
    for i in $(seq 8); do printf 'shl r0\njnc s%s\nxor r0, 7\ns%s:\n' "${r}_$i" "${r}_$i"; done
  done
  echo 'out:'
}

checked_crc() {
  for_registers 1 "$1" 'cmp %s, 100\njhi out\n'
  crc "$1"
}

# Range checks in front of a checksum.
checked_crc 12 > twelve.s
expect_verdict equal twelve.s twelve.s
{ printf 'cmp r12, r14\njhi out\njlo ok\ncmp r11, r13\njhs out\nok:\n'; checked_crc 10; } > ten.s
expect_verdict equal ten.s ten.s
expect_verdict equal ten.s ten.s --order registers

# Nested branches that end where the checks go.
{
  sed '$d' twelve.s
  printf 'shl r0\njnc low\njn high\nxor r0, 7\nret\nhigh: xor r0, 5\nret\n'
  printf 'low: jnn out\nxor r0, 2\nout:\n'
} > nested.s
expect_verdict equal nested.s nested.s --memory 128M

# The same limits as assumptions.
{ for_registers 1 12 'assume %s <= 100\n'; crc 12; } > assumed.s
expect_verdict equal assumed.s twelve.s

# One input of all those that pass the checks skips the checksum.
checked_crc 11 > eleven.s
{ printf 'cmp r0, 0\njne go\n'; for_registers 1 11 'cmp %s, 100\njne go\n'; printf 'ret\ngo:\n'; } |
  cat - eleven.s > trap.s
expect_verdict different eleven.s trap.s
grep -qx "input: r0=0x00$(for_registers 1 11 ' %s=0x64')" out
grep -qx 'r0      0x2a    0x00   <- differs' out
