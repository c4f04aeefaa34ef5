# Notes
## Open questions about the spec
None.

## Rules that must always hold
An input is *allowed* if it meets every `assume` line of BEFORE.

1. Two routines are called equal only if at least one input is allowed, and every allowed input meets AFTER's assumptions and gives the same value in every observed output of both.
2. An input that's shown, in a difference or an error, is allowed, whatever the places that it leaves out hold. In a difference, it really gives the two different results that are shown, and if it's from `--try`, it has the values that were given.
3. What's left in a scratch register or flag never counts as a difference.
4. Running out of nodes always gives "undecided", and never "equal", "different" or a mistake in the assumptions. The checker doesn't then look for an answer in any other way, even if the two routines have the same text.
5. The nodes, and the tables that find them, never take more memory than the budget. The assumptions' nodes are among them.
6. A routine that could loop, or that has a line that can't be read, is refused and gets no verdict. That includes an `assume` line below an instruction.
7. `--try` changes an answer only if its input is allowed and separates the routines. That input is never dropped, or ruled out by an assumption, without a message.

## Other rules
**Routines**
- Files are UTF-8, and may have a byte-order mark and CR LF line ends.
- A control character other than a tab, or U+2028 or U+2029, is refused inside a line, even in a comment, since an editor or a terminal may show what follows as a line of its own. A CR or a page break may start or end a line, and a comment may hold marks that change the direction of text, such as U+202E.
- Instructions, registers and flags are written in lower case. A label has ASCII letters, digits and underscores, doesn't start with a digit, and is case-sensitive. A line has at most one.
- A number with leading zeros, such as `010`, is decimal. Only a decimal number may have a sign.
- A routine has to observe at least one register or flag, since any two would be equal otherwise. It may have several `observe` lines, anywhere and in any order.
- A jump backward, or to itself, is refused even if it could never be taken.
- One error is reported, as `agree: FILE:LINE: message` on standard error. It's the first line that can't be read, or if there's none, the first bad jump. An `assume` line that's below an instruction and has another mistake too is reported for the other one.

**Assumptions**
- `assume`, `signed` and `or` are words in lower case, set off by spaces or tabs. `signed` covers only the comparison that it starts.
- A hexadecimal or binary number is never negative, so `signed r0 == 0xff` is refused.
- A register may be on both sides of a comparison.
- BEFORE's assumptions are worked out from the top, then AFTER's, and then the instructions. So a mistake in them is reported even if the instructions wouldn't fit, and a line that doesn't fit gives "undecided" even if a later one has a mistake.
- If no input at all meets AFTER's assumptions, that's reported as assuming more than BEFORE.

**The command line**
- `-h` and `--help` print the help even after two file names. A script that passes on a file called `-h` has to put `--` first.
- The units of `--memory` are powers of 1,024. The whole budget is reserved at the start, even for two tiny routines.
- Spaces, tabs, LFs, CRs and page breaks separate the settings of `--try`, and a value with nothing else is empty. A vertical tab doesn't separate them.
- A flag's number in `--try` may be spelled as any other, as in `c=0x1`. `any`, which a difference prints if no place can matter, isn't a setting.
- A bad `--memory` is reported before a bad or repeated `--try`.

**The output**
- Registers and flags are listed from r0 to r15, and then z, c, n and v.
- The same command always shows the same separating input.
- A verdict that can't be written is an error, and no warning about `--try` comes with it.
