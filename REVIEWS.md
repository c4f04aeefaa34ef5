# Reviews
These describe the program as it was then. Both bugs have since been fixed, and so have points 1 and 2 of the first review and points 1 and 3 of the second. The owner has decided that the rest stay.

## 2027-01-08, after `--try` was added
I found no wrong verdict and no panic. There's one bug, which costs minutes of work.

**What I tried**
- 9,900 generated pairs of routines on two whole registers, with and without assumptions, against a separate model written from README.md that runs every input. Each ran in the default budget, in a small one with either order, and with `--try` (40,000 runs). All matched, in verdicts, errors, line numbers and shown inputs.
- About 200 odd command lines and source lines: the ends of each range, overflowing numbers, labels named like instructions, stray separators, control characters, pipes, and a full or closed output.
- Two million instructions, 500,000 labels, 65,536 waiting jumps and a 40 MB comment. Peak memory was within what README.md says.
- Firmware-like routines: CRCs, long division, wide sums and products, limits, a sort and a small cipher.

### Bug: limits on registers that no instruction uses turn an instant check into minutes
    routine() {  # LIMITS ROUNDS
      echo 'observe r0'
      for r in $(seq 2 $(($1 + 1))); do echo "assume r$r <= 100"; done
      for i in $(seq $2); do
        printf 'add r0, %d\nshl r0\njnc s%d\nxor r0, 0x1d\ns%d:\n' $((i % 251)) $i $i
      done
    }
    routine 10 100 > before.s
    routine 0 100 > after.s
    tmp/agree before.s after.s

**Right answer:** "equal", within seconds. Both have the same 400 instructions, which use only r0, and the limits are on r2 to r11. Without the limits it takes 0.01 s. README.md gives about 3 s for 100,000 instructions on one byte, and up to a minute for filling the budget.

**What it did:** it printed nothing for 9 minutes, and I stopped it.

| Limits | Instructions | Default order | `--order registers` |
|-|-|-|-|
| 10 | 400 | stopped after 560 s | equal, 0.02 s |
| 8 | 400 | equal, 89 s | not run |
| 6 | 100,000 | stopped after 560 s | equal, 4 s |
| 12 | 32 | undecided, 29 s | equal, under 0.01 s |
| 10, and `assume r13:r12 < r15:r14` | 400 | not run | equal, 264 s |

README.md does say that a dozen limits are "much cheaper" with `--order registers`. But six are enough, the program gives that advice only if it ends undecided, and the last row is slow in that order too. Limits on registers that are used do it as well: a bitwise CRC-16 of 12 bytes takes under 0.1 s, and 82 s with `assume rN <= 100` on each byte.

### For the owner to decide
These look deliberate, but could hurt a user. I saw each one.
1. **`--try` doesn't say when it sets an input aside for breaking an assumption.** `examples/tenth.s examples/tenth_fast.s --try r0=179` says "equal" and exits with 0, though the routines give 17 and 18. A rig that turned up that input has shown the assumption to be false. It also happens through a register that's left out, and so holds 0: with `assume r7 == 5` added to examples/limit.s, `--try r0=120` against limit_wrong.s shows r0=0x65.
2. **A second `--try` silently replaces the first.** `--try r0=120 --try c=1` on limit.s and limit_wrong.s shows r0=0x65. `--try bad --try r0=120` isn't an error.
3. **`-h` after two files exits with 0,** as "equal" does, even if the routines differ.
4. **A comment may hold a mark that changes the direction of text.** The line `;`, U+200F, ` add r0, 1` is a comment, though an editor may show the semicolon last.
5. **Nothing limits the time.** A cipher of 256 instructions on three bytes, with no assumptions, takes 184 s against itself, and 7 s with `--order registers`. Running one routine on every input takes under a second in C.
6. **Narrow assumptions don't make products cheaper.** `mulh r0, r1` and so on to `mulh r0, r5` is undecided against itself after 21 s, even if `assume` lines fix all six registers.
7. **The whole budget is reserved even if it isn't needed.** With 200M of address space, limit.s and limit_wrong.s with `--try r0=120` stop with exit code 102.

## 2027-01-08, a second review of the same code
I looked where the review above didn't, and found no wrong verdict and no panic. There's one bug, which costs minutes of work. It resembles the one above, but needs no assumptions, so check a fix against both.

**What I tried**
- 3,000 generated pairs on all 16 registers and 4 flags, in both orders and four budgets (24,000 runs, of which 13,000 were decided). A third were built to be equal, a third had an extra instruction, and a third differ on just one of the 2^132 inputs. A separate model replayed each difference with random values in the unlisted places, and sampled each "equal". All matched, and a larger budget never lost or changed an answer.
- 2,500 printed inputs, given back to `--try` in a budget of 1K. Each gave the same difference.
- Files reached through links, named pipes, a pipe that stalls for 70 s and `/dev/stdin` twice. Odd file names, Latin-1, UTF-16, a file joined to itself, and three examples cut short at every byte.
- The smallest budget that fits, for three pairs, which wasn't much slower. A difference that takes 1.3G, and a full 3G, which peaked at 3,072M.
- 64-bit sums in 43 layouts of registers, wide limits, maxima, checksums, lookup tables and early exits.

### Bug: range checks in front of a checksum turn an instant check into minutes
This is a CRC-8 of a message, which is skipped if any byte is over 100.

    routine() {  # CHECKS BYTES
      echo 'observe r0'
      for r in $(seq 1 $1); do printf 'cmp r%d, 100\njhi out\n' $r; done
      for r in $(seq 1 $2); do
        echo "xor r0, r$r"
        for i in $(seq 8); do printf 'shl r0\njnc s%d_%d\nxor r0, 7\ns%d_%d:\n' $r $i $r $i; done
      done
      echo 'out:'
    }
    routine 12 12 > crc.s
    tmp/agree crc.s crc.s

**Right answer:** "equal", within seconds. It's 324 ordinary instructions, compared with themselves. They take 0.01 s without the checks, and 0.01 s with the checks and `--order registers`.

**What it did:** it printed nothing for 159 s, and then "equal". With 13 bytes it took 215 s to say "undecided", where README.md gives up to a minute for filling the budget.

| Routine | Default order | `--order registers` |
|-|-|-|
| `routine 0 12` | equal, 0.01 s | not run |
| `routine 10 10` | equal, 22 s | equal, 0.01 s |
| `routine 12 12` | equal, 159 s | equal, 0.01 s |
| `routine 13 13` | undecided, 215 s | equal, 0.02 s |
| `routine 10 10`, with the 16-bit check below after its first line | equal, 188 s | equal, 83 s |

    cmp r12, r14
    jhi out
    jlo ok
    cmp r11, r13
    jhs out
    ok:

README.md warns of the cost of limits only for `assume` lines. For instructions, it says that the default order here suits comparisons.

### For the owner to decide
These look deliberate, but could hurt a user. I saw each one.
1. **An `assume` line inside a branch applies to the whole routine.** Take `observe r0`, `cmp r0, 100`, `jhi big`, `assume r0 <= 100`, `ret`, `big: mov r0, 100`. The assumption is true where it stands, but it rules out every input that reaches `big`. So this limiter is "equal" to a routine with no instructions. README.md gives the rule, but the only sign in the output is "that the assumptions allow".
2. **One multiplication by a constant makes a 24-bit sum undecided.** `observe r0, r1, r2, r8`, `add r0, r4`, `adc r1, r5`, `adc r2, r6`, `mul r8, 3` is undecided against itself after 6 s. The advice to try `--order bits` works, in 0.01 s. The advice to try more memory didn't: against a variant with a planted difference, 3G took 339 s and was undecided too.
3. **README.md's "a 16-bit product takes under 0.1 s" is true only of two bytes multiplied.** Next to "a 64-bit sum", it reads as a product of 16-bit numbers. The low half of one of those, in eight instructions, is undecided against itself in both orders. It needs about 700M and a minute.
4. **A byte that isn't UTF-8 is reported with no line number,** even in a comment, such as a Latin-1 `µ` or `°`. The message is just "it isn't UTF-8 text".
