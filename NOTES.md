# Notes

## Rules that must always hold
1. A code that I was issued reads back as my order, and no other order has it.
2. If I get any one character wrong, the code fails the check.
3. If I swap two unequal neighbors, the code fails the check.
4. I'm only offered a repair that passes the check and names a possible date and warehouse.
5. A repaired code is always labeled as a guess, even in a brief answer, or if the list of orders leaves no other. Only the very code that I gave is ever called valid, or is a brief answer with no label.
6. After one wrong character or one swap, my real code is among the guesses. With a list, that holds if my order is listed and possible, and after one dropped or extra character too.
7. With a list, no order is called valid or offered unless it's listed and possible.
8. A note is only shown beside its own order, and no control character from the list reaches the terminal, apart from a tab.
9. The brief answer never names a different order from the one that the full report puts first, and its exit code is the same.
10. If my order is possible but missing from the list, no listed, possible order has a later date, and I make one slip, the agent is warned, unless the first guess is at least as likely as my slip. The warning doesn't name my code.
11. With a list, my order is among the guesses if it's listed, possible and two slips away, unless another such order is just one slip away.

## Other rules
- The letter O, "oh" and "Oscar" are read as zero, which isn't a repair. I, L, Q and U fail the check, and get guesses.
- "Double U" is W. "For" brings in an example, and never means 4.
- An example that contradicts its character, as in "B as in dog", is refused, so that the agent asks.
- "Twenty three" and "twenty-three" are 23, while "twenty 3" is 203. A pause ends a number, so "twenty, three" is 203 too. A pause is a comma, a period, a semicolon, an em dash, or any dash beside a space.
- Three groups of three are read as written, even if a group spells TEN or BEE. In any other layout, a known word is read as speech.
- An unknown word of four letters or more is refused, unless just nine characters were typed, or eight to ten with a list. A shorter one is read as written.
- A code with too few or too many characters is refused with what was heard, and isn't repaired, unless there's a list and it has eight or ten.
- A code that passes the check but names an impossible or unlisted order is invalid, and gets no guesses, since any other code is at least three characters away.
- Of two equally likely guesses, the newer order comes first: the later date, or on one date, the higher sequence number. If those tie too, one slip comes before two, and then the earlier change comes first.
- Positions count from 1, and leave out the dashes.
- An option that's given twice is refused even if both values are the same. `--help` isn't, and prints the help.
- Warehouse 0 exists only if `--warehouses` lists it, so that 000-000-000 isn't valid by default.
- A code in the list has both dashes or neither, and an O there isn't read as zero.
- The list is UTF-8, and may begin with a byte-order mark. A line that isn't UTF-8 is refused by its number.
- A form feed at either end of a line is space around it, so it's ignored and isn't shown as `?`.
- Among eight or ten characters, a `?` can be the extra one, but isn't filled in, since that would be a second slip.
- For the question, eight or ten characters are compared with a guess from the left, with no shift at the slip. So only the ninth position can have nothing heard.
