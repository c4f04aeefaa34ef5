# agree
Checks that optimizing a routine didn't change what it does. It takes two loop-free routines for a small eight-bit machine, and builds a binary decision diagram for each output bit. A function has only one such diagram, so matching diagrams prove that the routines agree on every input, and diagrams that don't match lead to an input that separates them.

    stet build -o tmp/agree

    $ tmp/agree examples/limit.s examples/limit_fast.s
    equal
    The routines agree on r0 for every input.

    $ tmp/agree examples/limit.s examples/limit_wrong.s
    different
    input: r0=0x65
    output  before  after
    r0      0x64    0x9c   <- differs

    $ tmp/agree examples/torque.s examples/torque_shifts.s --memory 64K
    undecided
    The diagrams don't fit in 64K. Try --order bits, or a larger --memory.

It exits with 0 for equal, 1 for different, 2 for an error and 3 for undecided. An input lists the registers and flags that can matter, and the others may hold anything.

| Option | What it sets |
|-|-|
| `-m`, `--memory SIZE` | The budget for the nodes and their tables, at 24 bytes a node. It's from 1K to 3G, and 256M by default. The routines themselves, and about half a kilobyte for each label that a jump is waiting at, come on top. |
| `--order bits` | Keeps bits of the same weight together in the diagrams, which suits sums and comparisons. |
| `--order registers` | Keeps each register's bits together. This is the default if a `mul` or a `mulh` can affect an output. |

A 64-bit sum or a 16-bit product takes under 0.1 s, and two routines of 100,000 instructions on one byte take about 3 s. Filling the default budget can take from a few seconds to a minute.

## The machine
It has 16 registers of eight bits, `r0` to `r15`, and four flags: `z` (zero), `c` (carry, or borrow), `n` (negative) and `v` (signed overflow). Any of them may hold anything when a routine starts.

    ; Adds r1 to r0, and stops at 255.
    observe r0          ; the outputs
            add r0, r1
            jnc done
            mov r0, 255
    done:

`observe` lists the registers and flags that are compared at the end. Both routines have to list the same ones, and all the others are scratch. Below, `d` is a register, and `s` is a register or a number from -128 to 255, such as `200`, `-56`, `0xc8` or `0b11001000`.

| Instruction | What it does | Flags that it sets |
|-|-|-|
| `mov d, s` | d = s | none |
| `add d, s` `adc d, s` | d = d + s, and `adc` adds c too | z n c v |
| `sub d, s` `sbc d, s` | d = d - s, and `sbc` subtracts c too | z n c v |
| `neg d` | d = 0 - d | z n c v |
| `cmp d, s` | `sub`, but leaves d alone | z n c v |
| `mul d, s` `mulh d, s` | d = the low or the high byte of the unsigned product | z n |
| `and d, s` `or d, s` `xor d, s` `not d` | Bitwise logic | z n |
| `test d, s` | `and`, but leaves d alone | z n |
| `swap d` | Swaps the two halves of d | z n |
| `shl d` `shr d` `sar d` | Shifts one bit out into c. `sar` keeps the sign | z n c |
| `rol d` `ror d` | Shifts one bit out into c, and the old c in | z n c |
| `ret` | Ends the routine, as passing the last line does | none |

A jump names a label that's further down.

| Jump | When it's taken |
|-|-|
| `jmp` | Always |
| `jz` `jc` `jn` `jv` | The flag is 1 |
| `jnz` `jnc` `jnn` `jnv` | The flag is 0 |
| `jeq` `jne` | After `cmp d, s`, d = s or d ≠ s |
| `jlo` `jls` `jhi` `jhs` | After `cmp d, s`, d is <, ≤, > or ≥ s, as unsigned numbers |
| `jlt` `jle` `jgt` `jge` | The same, as signed numbers |

## How far to trust it
**Proved**
- A difference has the values that the two routines really give for its input, for every output and for no scratch register. The registers and flags that its input leaves out can't change those values. Printing them is only tested.
- The answer is undecided exactly when building a routine's diagrams stops for lack of nodes. That a full store always stops it is only tested.
- The answer is equal only if both routines' diagrams were finished, and no output bit's two diagrams differ. That the diagrams are right is only tested.
- The nodes and their tables never add up to more than the budget, and combining or reclaiming diagrams allocates nothing else. The size in bytes of each entry was checked by measuring the program.
- A routine whose jumps all go forward ends, on every input.

**Checked on every call**
- Before a difference is shown, both routines are run on its input, and have to disagree.
- A routine's jumps all go forward.

**Only tested**
- That routines which are called equal really agree on every input. Each operation's circuit is compared with the machine on every pair of bytes and either carry, diagrams are compared with truth tables, and verdicts on generated routines are compared with trying every input that can matter. Small budgets have to give the same verdict or none.
- That the machine does what the tables above say, and reading the routines and the command line.

## The code
| File in src/ | What it has |
|-|-|
| machine.stet | The instructions, and what they do to actual values |
| assembly.stet | The reader for routines |
| diagram.stet | The diagrams, their hash tables and the reclaiming of nodes |
| circuits.stet | Each instruction, as a circuit of diagrams |
| liveness.stet | Which values can still reach an output |
| ordering.stet | The order in which diagrams test the input's bits |
| explorer.stet | The pass over a routine that splits and merges its branches |
| verdict.stet | The comparison, and the replay of a separating input |
| report.stet, main.stet | The output and the command line |
