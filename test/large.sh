#!/bin/sh
# Runs the built program, $PROGRAM, on long routines and large diagrams.
set -eu

. "$(dirname "$0")/helpers.sh"

# 100,000 instructions, with and without branches, in a budget that's reclaimed many times over.
steps() {
  awk -v step="$1" 'BEGIN {
    print "observe r0"
    for (i = 0; i < 25000; i++) { print "add r0, " i % 251; printf step, i, i }
  }'
}

steps 'shl r0\njnc s%d\nxor r0, 0x1d\ns%d:\n' > branches.s
steps 'shl r0\nsbc r1, r1\nand r1, 0x1d\nxor r0, r1 ; %d %d\n' > masks.s
expect_verdict equal branches.s masks.s --memory 256K
sed 's/^add r0, 250$/add r0, 249/' masks.s > changed.s
expect_verdict different branches.s changed.s --memory 256K
expect_verdict different branches.s changed.s --memory 1K --try r0=200
grep -qx 'input: r0=0xc8 r1=0x00' out

# A jump table with 65,536 cases, which are all waiting at once, that adds two bytes.
awk 'BEGIN {
  print "observe r2"
  for (a = 0; a < 256; a++) {
    print "cmp r0, " a "\njne next_" a
    for (b = 0; b < 256; b++) print "cmp r1, " b "\njeq case_" a "_" b
    print "next_" a ":"
  }
  for (a = 0; a < 256; a++) for (b = 0; b < 256; b++) {
    print "case_" a "_" b ": mov r2, " (a + b) % 256 "\nret"
  }
}' > table.s
printf 'observe r2\nmov r2, r0\nadd r2, r1\n' > sum.s
expect_verdict equal table.s sum.s
sed 's/^case_201_77: .*/case_201_77: mov r2, 0/' table.s > typo.s
expect_verdict different typo.s sum.s
grep -q 'r0=0xc9 r1=0x4d' out

# Millions of nodes, which fit in the default budget but not in a smaller one.
printf 'observe r0\nmulh r0, r1\nmulh r2, r3\nmulh r0, r2\n' > products.s
printf 'observe r0\nmulh r1, r0\nmulh r3, r2\nmulh r3, r1\nmov r0, r3\n' > swapped.s
expect_verdict equal products.s swapped.s
expect_verdict undecided products.s swapped.s --memory 16M

# 100,000 assumptions, and one line of 100,000 comparisons, in a budget that's reclaimed many times.
awk 'BEGIN {
  print "observe r0"
  for (i = 0; i < 100000; i++) print "assume r2:r1:r0 != " 2 * i + 1
  print "and r0, 0xfe"
}' > not_odd.s
awk 'BEGIN {
  printf "observe r0\nassume r2:r1:r0 == 0"
  for (i = 1; i < 100000; i++) printf " or r2:r1:r0 == %d", 2 * i
}' > even.s
expect_verdict equal even.s not_odd.s --memory 256K
printf 'observe r0\n' > empty.s
expect_verdict different not_odd.s empty.s --memory 256K
echo 'assume r2:r1:r0 <= 200000' > bound
sed '100001r bound' not_odd.s > bounded.s
expect_verdict equal bounded.s empty.s --memory 256K
