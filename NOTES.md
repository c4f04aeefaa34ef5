# Notes
## Open questions about the spec
None.

## Rules that must always hold
An input is *allowed* if it meets every `assume` line of BEFORE.

1. Two routines are called equal only if at least one input is allowed, and every allowed input meets AFTER's assumptions and gives the same value in every observed output of both.
2. An input that's said to separate two routines really gives the two different results that are shown.
3. What's left in a scratch register or flag never counts as a difference.
4. Running out of nodes always gives "undecided", and never "equal", "different" or a mistake in the assumptions.
5. The nodes, and the tables that find them, never take more memory than the budget. The assumptions' nodes are among them.
6. A routine that could loop, or that has a line that can't be read, is refused and gets no verdict. That includes an `assume` line below an instruction.
7. An input that's shown, in a difference or an error, is allowed, whatever the places that it leaves out hold.
8. A difference for the input that `--try` gives shows the values that were given, and the results that the two routines really give for them.
9. `--try` changes an answer only if its input is allowed and separates the routines.
10. An input from `--try` is never dropped, or ruled out by an assumption, without a message.

## Other rules
- An input is everything that the machine holds when a routine starts, in every register and flag. So a routine can't rely on a scratch register starting at zero unless BEFORE assumes it, and an optimization that lets a leftover value reach an output is a difference.
- The checker has run out of nodes when one step doesn't fit in the budget, even after the nodes that are no longer needed have been reclaimed. Partial results count too: one operation on diagrams may work out at most 8 for each node that the budget holds. The checker then stops, and doesn't look for an answer in any other way.
- The whole budget is reserved at the start. If the system won't give it, even two tiny routines stop with exit code 102 and no verdict.
- A comment may hold marks that change the direction of text, such as U+202E.
- `-h` and `--help` exit with 0, even after two file names. A script that passes on a file called `-h` has to put `--` first.
- A routine has to observe at least one register or flag, since any two would be equal otherwise. It may have several `observe` lines, anywhere and in any order.
- Instructions, registers and flags are written in lower case. A label has ASCII letters, digits and underscores, doesn't start with a digit, and is case-sensitive. A line has at most one.
- A number with leading zeros, such as `010`, is decimal. Only a decimal number may have a sign.
- A jump backward, or to itself, is refused even if it could never be taken.
- Files are UTF-8, and may have a byte-order mark and CR LF line ends. One error is reported, as `agree: FILE:LINE: message` on standard error. It's the first line that can't be read, or if there's none, the first bad jump.
- A control character other than a tab, or U+2028 or U+2029, is refused inside a line, even in a comment, since an editor or a terminal may show what follows as a line of its own. A CR or a page break may start or end a line.
- Outputs and inputs are listed from r0 to r15, and then z, c, n and v. The same command always shows the same separating input.
- Two routines with the same text are undecided too, if their diagrams don't fit.
- The units of `--memory` are powers of 1,024. The limit of 3G is as many nodes as a 28-bit edge can name.
- A verdict that can't be written is an error, with exit code 2, and no warning about `--try` comes with it.
- In an `assume` line, `assume`, `signed` and `or` are words in lower case, set off by spaces or tabs. `signed` covers only the comparison that it starts.
- An `assume` line that's below an instruction and has another mistake too is reported for the other one.
- In an assumption, a hexadecimal or binary number is never negative, so `signed r0 == 0xff` is refused. A register may be on both sides of a comparison.
- BEFORE's assumptions are worked out from the top, then AFTER's, and then the instructions. So a mistake in them is reported even if the instructions wouldn't fit, and a line that doesn't fit gives "undecided" even if a later one has a mistake.
- If no input at all meets AFTER's assumptions, that's reported as assuming more than BEFORE.
- The numbers in `--try` are spelled as in instructions, so `c=0x1` sets a flag too. Any ASCII white space separates settings, and a value with nothing else is empty. `any`, which a difference prints if no place can matter, isn't a setting.
- A bad `--memory` is reported before a bad or repeated `--try`.
