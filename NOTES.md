# Notes

## Rules that must always hold
1. A code that I was issued reads back as my order, and no other order has it.
2. If I get any one character wrong, or swap two unequal neighbors, the code fails the check.
3. A code is only called valid or offered as a repair if it passes the check, names a possible date and warehouse, and is listed, when there's a list.
4. A repaired code is always labeled as a guess, even in a brief answer, or if the list of orders leaves no other. Only the very code that I gave is ever called valid, or is a brief answer with no label.
5. If my order is possible, and is listed when there's a list, it's among the guesses after one wrong character or one swap. With a list, it's also there after one dropped or extra character, and after two slips, unless another such order is just one slip away.
6. A note is only shown beside its own order, and no control character from the list reaches the terminal, apart from a tab.
7. The brief answer never names a different order from the one that the full report puts first, and its exit code is the same.
8. If my order is possible but missing from the list, no listed, possible order has a later date, and I make one slip, the agent is warned, unless the first guess is at least as likely as my slip. The warning doesn't name my code.

## Other rules
- The letter O, "oh" and "Oscar" are heard as zero, which isn't a repair. I, L, Q and U fail the check, and get guesses.
- "For" never means 4.
- An example that contradicts its character, as in "B as in dog", is refused, so that the agent asks.
- "Twenty three" and "twenty-three" are 23, while "twenty 3" is 203. A period, a semicolon, an em dash, or any dash beside a space ends a number, as a comma does.
- An unknown word of four letters or more is refused, unless just nine characters were typed, or eight to ten with a list. A shorter one is read as written.
- A refusal for too few or too many characters shows what was heard.
- A code that passes the check but names an impossible or unlisted order gets no guesses, since any other code is at least three characters away.
- Of two orders on one date, the one with the higher sequence number is the newer. If two equally likely guesses are equally new, one slip comes before two, and then the earlier change comes first.
- Positions count from 1, and leave out the dashes.
- `--help` prints the help even if it's given twice.
- An O in a listed code isn't read as zero.
- The list may begin with a byte-order mark.
- A form feed at either end of a line is space around it, so it's ignored and isn't shown as `?`.
- Among eight or ten characters, a `?` can be the extra one, but isn't filled in, since that would be a second slip.
- For the question, eight or ten characters are compared with a guess from the left, with no shift at the slip. So only the ninth position can have nothing heard.
