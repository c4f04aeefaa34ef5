# Notes
## Open questions about the spec
- **What is an input?** The spec doesn't say. Here it's everything that the machine holds when a routine starts, in every register and flag. So a routine can't rely on a scratch register starting at zero, and an optimization that lets a leftover value reach an output is reported as a difference.
- **When has the checker run out of nodes?** Here it's when one step doesn't fit in the budget even after the nodes that are no longer needed have been reclaimed. Partial results count too: one operation on diagrams may work out at most 8 for each node that the budget holds, since past that it forgets and repeats them, which can take exponential time. The checker then stops, and doesn't look for an answer in any other way.
- **Is a budget that the system won't give "running out of nodes"?** Here it isn't. The whole budget is reserved at the start, so under a limit on address space even two tiny routines stop with exit code 102 and no verdict. The alternative is to grow the store as it fills, and say "undecided" when the system refuses.
- **May a comment hold marks that change the direction of text, such as U+202E?** Here it may, since comments in Arabic or Hebrew use some of them. But they can make a viewer show a line in another order than it's read in. The alternative is to refuse them, as control characters are.
- **May anything but "equal" exit with 0?** Here `-h` and `--help` do, as is usual, even after two file names. A script that passes on a file called `-h` has to put `--` first. The alternative is to exit with 2.

## Rules that must always hold
1. Two routines are called equal only if every observed output matches for every input.
2. An input that's said to separate two routines really gives the two different results that are shown.
3. What's left in a scratch register or flag never counts as a difference.
4. Running out of nodes always gives "undecided", and never "equal" or "different".
5. The nodes, and the tables that find them, never take more memory than the budget.
6. A routine that could loop, or that has a line that can't be read, is refused and gets no verdict.

## Other rules
- A routine has to observe at least one register or flag, since any two would be equal otherwise. It may have several `observe` lines, anywhere and in any order.
- Instructions, registers and flags are written in lower case. A label has ASCII letters, digits and underscores, doesn't start with a digit, and is case-sensitive. A line has at most one.
- A number with leading zeros, such as `010`, is decimal. Only a decimal number may have a sign.
- A jump backward, or to itself, is refused even if it could never be taken.
- Files are UTF-8, and may have a byte-order mark and CR LF line ends. One error is reported, as `agree: FILE:LINE: message` on standard error. It's the first line that can't be read, or if there's none, the first bad jump.
- A control character other than a tab, or U+2028 or U+2029, is refused inside a line, even in a comment, since an editor or a terminal may show what follows as a line of its own. A CR or a page break may start or end a line.
- Outputs and inputs are listed from r0 to r15, and then z, c, n and v. The same command always shows the same separating input.
- Two routines with the same text are undecided too, if their diagrams don't fit.
- The units of `--memory` are powers of 1,024. The limit of 3G is as many nodes as a 28-bit edge can name.
- A verdict that can't be written is an error, with exit code 2.
