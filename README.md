# agree
`agree` checks that optimizing a routine didn't change what it does. You give it two loop-free routines for a small eight-bit machine. It either proves that they give the same outputs for every input, or shows an input for which they don't. If the check doesn't fit in its memory budget, it says that it's undecided.

## A first check
This routine is examples/limit.s. Its `observe` line names its output, and [The machine](#the-machine) describes its instructions.

    ; Limits a joint's signed speed, in r0, to the range from -100 to 100.
    observe r0

            cmp r0, 100
            jle not_high
            mov r0, 100
    not_high:
            cmp r0, -100
            jge done
            mov r0, -100
    done:

This is the optimized version, examples/limit_fast.s:

    ; The same limit as limit.s, with one jump. r1 is scratch.
    observe r0

            mov r1, r0
            add r1, 100     ; A speed in range is now from 0 to 200.
            cmp r1, 200
            jls done
            shl r0          ; The sign goes to the carry flag,
            sbc r0, r0      ; and from there to all of r0.
            and r0, 56
            add r0, 100     ; 156 is -100.
    done:

Build the program with `stet build -o tmp/agree`. Then give it the routine from before the optimization, and the one from after:

    $ tmp/agree examples/limit.s examples/limit_fast.s
    equal
    The routines agree on r0 for every input.

examples/limit_wrong.s is the same optimization with one slip: it has `shl r1` in place of `shl r0`.

    $ tmp/agree examples/limit.s examples/limit_wrong.s
    different
    input: r0=0x65
    output  before  after
    r0      0x64    0x9c   <- differs

So a speed of 101 should become 100, but it becomes -100. The `input` line lists the registers and flags that can matter, and the others may hold anything.

## How far to trust a verdict
"Equal" is proved to mean that the outputs match for every input, apart from any that you rule out with [assumptions](#assumptions). A difference is proved to show what the two routines really give for its input. "Undecided" says nothing either way.

Those proofs begin once each line has been read. That a line is read as what it says, and that the program's definition of the machine gives the values in the tables below, are only tested. [What's proved and what's tested](#whats-proved-and-whats-tested) has the full lists.

## The command
    agree [options] BEFORE AFTER

It builds a *binary decision diagram* for each output bit, which is a graph whose *nodes* each test one bit of the input. A function has only one such diagram, so matching diagrams prove that the routines agree, and diagrams that don't match lead to an input that separates them.

| Option | What it does |
|-|-|
| `-m`, `--memory SIZE` | Sets the budget for the nodes and their tables, at 24 bytes a node. It's from 1K to 3G, and 256M by default. The routines themselves, and a kilobyte or two for each label that a jump is waiting at, come on top. |
| `--order bits` | Keeps bits of the same weight together in the diagrams, which suits sums and comparisons. |
| `--order registers` | Keeps each register's bits together. This is the default if a `mul` or a `mulh` is on some path to an output. |
| `--try INPUT` | Gives the input to show, if it separates the routines. See [Trying an input](#trying-an-input). |

If the nodes run out, the answer is undecided. These two routines multiply two bytes, one with `mul` and `mulh` and the other with shifts and sums. They're equal in the default budget, but don't fit in a small one:

    $ tmp/agree examples/torque.s examples/torque_shifts.s --memory 64K
    undecided
    The diagrams don't fit in 64K. Try --order bits, or a larger --memory.

The command exits with 0 for equal, 1 for different, 2 for an error and 3 for undecided. It stops with 102, and gives no verdict, if the system won't give it the memory that it asks for.

## The machine
It has 16 registers of eight bits, `r0` to `r15`, and four flags: `z` (zero), `c` (carry, or borrow), `n` (negative) and `v` (signed overflow). An *input* is what all of them hold when a routine starts, which may be anything. So a routine can't rely on a register starting at zero, and an optimization that lets a leftover value reach an output is a difference.

    ; Adds r1 to r0, and stops at 255.
    observe r0          ; the outputs
            add r0, r1
            jnc done
            mov r0, 255
    done:

`observe` lists the registers and flags that are compared at the end. Both routines have to list the same ones, and all the others are scratch. Below, `d` is a register, and `s` is a register or a number from -128 to 255, such as `200`, `-56`, `0xc8` or `0b11001000`.

| Instruction | What it does | Flags that it sets |
|-|-|-|
| `mov d, s` | d = s | none |
| `add d, s` `adc d, s` | d = d + s, and `adc` adds c too | z n c v |
| `sub d, s` `sbc d, s` | d = d - s, and `sbc` subtracts c too | z n c v |
| `neg d` | d = 0 - d | z n c v |
| `cmp d, s` | `sub`, but leaves d alone | z n c v |
| `mul d, s` `mulh d, s` | d = the low or the high byte of the unsigned product | z n |
| `and d, s` `or d, s` `xor d, s` `not d` | Bitwise logic | z n |
| `test d, s` | `and`, but leaves d alone | z n |
| `swap d` | Swaps the two halves of d | z n |
| `shl d` `shr d` `sar d` | Shifts one bit out into c. `sar` keeps the sign | z n c |
| `rol d` `ror d` | Shifts one bit out into c, and the old c in | z n c |
| `ret` | Ends the routine, as passing the last line does | none |

A jump names a label that's further down.

| Jump | When it's taken |
|-|-|
| `jmp` | Always |
| `jz` `jc` `jn` `jv` | The flag is 1 |
| `jnz` `jnc` `jnn` `jnv` | The flag is 0 |
| `jeq` `jne` | After `cmp d, s`, d = s or d ≠ s |
| `jlo` `jls` `jhi` `jhs` | After `cmp d, s`, d is <, ≤, > or ≥ s, as unsigned numbers |
| `jlt` `jle` `jgt` `jge` | The same, as signed numbers |

## Assumptions
Many optimizations are right only for the inputs that callers give. An `assume` line says what they guarantee. These two routines divide by ten, and the quicker one is wrong from 179 on:

    ; tenth.s                   ; tenth_fast.s
    observe r0                  observe r0
    assume r0 <= 100            assume r0 < 179
            mulh r0, 205                mulh r0, 103
            shr r0                      shr r0
            shr r0                      shr r0
            shr r0

    $ tmp/agree examples/tenth.s examples/tenth_fast.s
    equal
    The routines agree on r0 for every input that the assumptions allow.

An input is *allowed* if it meets every `assume` line of the first routine, BEFORE. Only allowed inputs are compared, and an input that's shown also lists all that BEFORE's assumptions name. The second routine, AFTER, may assume the same, or less, or nothing. It's an error for it to assume more, as examples/tenth_greedy.s does with `assume r0 < 69`:

    $ tmp/agree examples/tenth.s examples/tenth_greedy.s
    agree: examples/tenth_greedy.s:3: assumes more than examples/tenth.s, which allows r0=0x45

It's also an error if no input is allowed, and the message names the first line that leaves none.

A line has one comparison, or several joined by `or`. It speaks of the values at the start, so in either routine it's an error for it to stand below an instruction, even a jump or `ret`. Labels, comments and `observe` lines may come above it.

    assume signed r3:r2 >= -1000
    assume r4 & 0x03 == 0
    assume c == 0 or r5 < r6

- A comparison is a value, one of `==` `!=` `<` `<=` `>` `>=`, and then a number or another value of the same width.
- A value is a flag, a register, or two to four different registers joined by colons without spaces, high byte first.
- The left value may be followed by `& MASK`, an unsigned number that fits its width.
- A comparison is unsigned, unless it starts with `signed`, which reads its values as two's complement, after any mask. A flag takes neither `signed` nor a mask.
- A number has to be in the value's range: 0 or 1 for a flag, 0 to 255 for a register, -128 to 127 if it's signed, and likewise for wider values.

The assumptions' diagrams share the budget, and instructions that no allowed input reaches take none of it. Assumptions about registers that the instructions don't use don't slow those down, though their own diagram still has to fit. Assumptions don't affect the default order. Comparing two wide values needs `--order bits`, while separate limits on a dozen registers are much cheaper with `--order registers`.

## Trying an input
If a test rig has already turned up a suspect input, `--try` shows the difference for that one:

    $ tmp/agree examples/limit.s examples/limit_wrong.s --try "r0=0x78 c=1"
    different
    input: r0=0x78
    output  before  after
    r0      0x64    0x9c   <- differs

It takes one or more settings, in any order, separated by spaces. A register's number is written as in instructions, from -128 to 255, and a flag's is 0 or 1. Whatever is left out holds 0. The difference lists the same registers and flags as usual, so `c`, which can't matter here, isn't shown. An empty value, a setting that can't be read, a number out of range, or a register or flag that's set twice is an error. So is giving `--try` more than once, even with the same value, though the other options take their last value.

If the input doesn't separate the routines, the answer is just what it would be without the option, which may be a difference for another input. An input that BEFORE's assumptions don't allow never separates them. But a rig that saw it has shown an assumption to be false, so any verdict then comes with a line on standard error, and the usual exit code:

    $ tmp/agree examples/tenth.s examples/tenth_fast.s --try r0=179
    equal
    The routines agree on r0 for every input that the assumptions allow.
    agree: examples/tenth.s:3: the input from --try breaks this assumption, with r0=0xb3

It names the first line that the input breaks, and lists just that line's registers and flags.

The input is tried after the assumptions are checked, so a mistake in them is still an error, and the answer is still undecided if they don't fit in the budget. The instructions don't have to fit, so `--try` can show a difference between routines that are otherwise undecided.

## How long it takes
There's no time limit. These are rough times for a routine against itself, with no options.

| Routine | Time |
|-|-|
| A 64-bit sum, or the product of two bytes | 0.1 s or less |
| 100,000 instructions on one byte, with or without limits on six other registers | 3 s |
| A bitwise CRC-8 of 12 bytes | 0.01 s |
| The same, with an `assume` line that limits each byte | 0.5 s |
| The same, with a range check on each byte in front | 3 s |
| A CRC-8 of ten bytes, behind their range checks and a 16-bit comparison | 4 s |

These can still take minutes, or be undecided:
- **A product of wider numbers.** Just the low half of one of two 16-bit numbers needs about 700M, and a minute or two.
- **More checks or limits.** With `--order bits`, each further register that has one doubles the cost or worse. A CRC-8 behind 14 range checks is undecided, though `--order registers` takes 0.01 s. Checks also cost more if they stand between the rounds of a checksum or each have a label of their own, and so do branches that are behind more than about 30 such jumps.
- **Long routines that mix three or more bytes,** as a cipher does. Every instruction then works on large diagrams.
- **Running out of nodes.** Filling the default budget often takes from a few seconds to a minute. It takes longer if the diagrams keep only just fitting, or if the budget is larger.

The default order is a guess, so try the other one if a check is slow.

## What's proved and what's tested
**Proved**

The proofs start after each line of a routine, and each option, has been read. That `jlo done` or `r0=0xc8` is read as what it says is only tested. They take src/machine.stet as the definition of the machine and src/assumptions.stet as that of a comparison, and rely on Stet's compiler and standard library.

*Verdicts*
- Two routines are called equal only if every allowed input meets AFTER's assumptions, and gives the same value in every output of both. This holds in either order and any budget.
- A difference shows the values that the two routines really give for its input, in every output and in no scratch register. The registers and flags that it leaves out can't change those values, or whether the input is allowed.
- The answer is undecided exactly when a step doesn't fit in the budget, even after nodes are reclaimed. That means that no node is left, or that one operation had more than 8 partial results for each node of the budget. That reclaiming frees all that it could is only tested.
- The verdict that's printed, and the exit code, are for the two files that were named. A command line or a file that's refused never gets a verdict's code. But `--help` exits with 0, as "equal" does.

*Assumptions*
- If a line is said to leave no input, no input meets it along with those above it.
- If a line of AFTER is said to assume more, no allowed input breaks an earlier one.
- Running out of nodes is never reported as a mistake in the assumptions.
- If AFTER assumes more, the verdict is never "equal" or "different".
- Only the registers and flags that an assumption names affect whether it's met.

*`--try`*
- The input that's tried has each setting's value, and 0 everywhere else.
- If it's allowed and gives different results, it's the one that's shown, unless the assumptions have a mistake or don't fit.
- Any other input leaves the verdict, or the lack of one, as it is without the option, for the same order and budget.
- A verdict comes with a warning exactly when the input isn't allowed, and an error never does.
- A second `--try` never gets a verdict. It, or a value that's refused, is reported before the routines are read. That the option refuses an empty value, or a setting that's repeated, is only tested.

*Routines*
- A routine that's accepted has all of its lines' instructions and assumptions, in order, and no others. Its outputs are just those that its lines observe.
- A routine with an `assume` line below an instruction is never accepted.
- Each jump goes to its own label, which is further down and is defined once. So a routine ends, on every input.
- An operation writes just the register and flags that its row above lists, and each jump's name stands for the condition that its row gives.

*Memory and time*
- The nodes and their tables never add up to more than the budget, and combining or reclaiming diagrams takes no other memory. The size in bytes of each entry is only tested, and the system rounds each of the three tables up to whole pages.
- Building the diagrams of a routine or an assumption always ends, but nothing limits how long it takes. It can't crash, unless the system's memory or the stack runs out, or the last check below fails.

**Checked on every call**

If one of these fails, the program stops with exit code 101 and gives no verdict.
- A routine's jumps all go forward.
- Before a difference is shown, its input has to meet BEFORE's assumptions. Both routines are run on it, and have to disagree.
- Before AFTER is said to assume more, the input that's shown has to meet BEFORE's assumptions and break the line that's named.
- Before routines are compared, an actual input has to meet BEFORE's assumptions. Before a line is said to leave no input, one has to meet the lines above it.
- Every allowed input reaches the end of each routine's diagrams.

**Only tested**
- That a function has just one diagram, and that the search for a separating input finds one. A mistake there could cause a crash, a hang or a needless undecided, but not a wrong verdict. Diagrams of up to 14 variables are compared with truth tables and checked for duplicate nodes, as the tables grow and are reclaimed. Verdicts and errors on small generated routines, with and without assumptions, are compared with trying every input, and those on whole registers with running sample inputs. Small budgets have to give the same verdict or none.
- How one line is read, and that a valid routine is accepted. Every operation is read with every register and number, generated routines and assumptions have to read back the same however they're laid out, bad lines are put among good ones, and every character is tried in a comment.
- That the values which the machine works out are those in the table above, and that a comparison means what's said above. The circuits are a second definition of both, and the two are proved to agree.
- That instructions which no allowed input reaches take no nodes.
- That limits on unused registers, and range checks in front of branches, stay cheap. Generated routines have to fit in tight budgets, and long ones are run with a time limit.
- That a valid `--try` is accepted, and that it changes neither the order nor the words that report a mistake in the assumptions.
- Reading the command line, the choice of the default order, and the words of the messages. For a mistake in the assumptions, or a warning about `--try`, that includes printing the file, the line's number and the right registers and flags.
- That a difference lists all that BEFORE's assumptions name, even where it can't affect whether they're met.

## The code
| File in src/ | What it has |
|-|-|
| machine.stet | The instructions, and what they do to actual values |
| assumptions.stet | What an assumption says about actual values |
| assembly.stet, assume_line.stet | The reader for routines |
| given_input.stet | The reader for the input that `--try` gives |
| diagram.stet | The diagrams, their hash tables and the reclaiming of nodes |
| circuits.stet | Each instruction and comparison, as a circuit of diagrams |
| liveness.stet | Which values can still reach an output |
| ordering.stet | The order in which diagrams test the input's bits |
| explorer.stet | The pass over a routine that splits and merges its branches, and the comparison of two routines' outputs |
| steps.stet | The explorer's steps, each of which is tried again after reclaiming if it doesn't fit |
| inputs.stet | The inputs that reach a point in a routine, as the conditions on the way there |
| allowed.stet | The inputs that the assumptions allow, and the search for examples among them |
| verdict.stet | The whole check, and the replay of a separating input |
| report.stet | The words of a verdict, a mistake in the assumptions or a warning |
| main.stet | The command line, the files and the exit code |
| proofs/ | The invariants and lemmas that the claims rest on |

The proof of "equal" follows one starting state, the *probe*, through the whole run. Each diagram carries its answer for the probe, which only claims can read and which costs nothing at run time. The probe is an input that would show the answer to be wrong, if there is one, so an answer that's right for it is right everywhere.

`stet prove` proves the claims, and `stet test --scripts` runs the tests. A module's tests are beside it, and src/cost.tests has the checks that must fit in a tight budget. The scripts in test/ run the built program: run.sh on the examples, large.sh on long routines and large diagrams, and speed.sh against a time limit.
