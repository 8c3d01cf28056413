# Notes

## Open questions
- **Does the store already have a code layout?** SPEC.md gives none, so this program defines one: nine characters, for dates from 2020 to 2101, warehouses 0 to 30 and sequence numbers 0 to 29,790. It can't change once customers hold codes.
- **Which dates and warehouses are possible?** SPEC.md lists none, so options give them. Without options, they're 2020-01-01 to today, and warehouses 1 to 30.
- **Who counts the orders?** We assume that the store's order system does. The command is given the sequence number and saves nothing, so the same order always gets the same code.
- **Is "2MN 3MG ten" a written code, or a spoken one that's too short?** We read three groups of three as written, so that every issued code is accepted with spaces. This one is then valid, as 2MN-3MG-TEN, which breaks rule 5 if the customer meant 10. Reading it as written only when it has its dashes would stop that, but would refuse a few real codes that are typed with spaces.
- **Should more of a customer's speech be understood?** "Three hundred" isn't. An example is one word, so in "Y as in yo-yo" or "N as in New York" the second is taken for more of the code. A `?` that touches a word, as in "kay?", makes it written characters. A whole code said in these ways is refused, and the agent has to retype it.
- **Should more slips be repaired?** "Eighty" for "eighteen" isn't, nor is a `?` together with a swap or an unrelated wrong character. The agent may then see guesses that are all wrong. Repairing these would lengthen the list of guesses.
- **Are all the machines in one time zone?** We assume so. If not, a code that's just been issued may be "after today" for an agent further west, and so invalid. Setting one TZ on every machine avoids that, as would allowing a day's grace.

## Rules that must always hold
1. A code that I was issued reads back as my order, and no other order has it.
2. If I get any one character wrong, the code fails the check.
3. If I swap two unequal neighbors, the code fails the check.
4. I'm only offered a repair that passes the check and names a possible date and warehouse.
5. A repaired code is always labeled as a guess. Only the very code that I gave is ever called valid.
6. After one wrong character or one swap, my real code is among the guesses.

## Other rules
- The letter O, "oh" and "Oscar" are read as zero, which isn't a repair. I, L, Q and U fail the check, and get guesses.
- "Double U" is W. "For" brings in an example, and never means 4.
- An example that contradicts its character, as in "B as in dog", is refused, so that the agent asks.
- "Twenty three" and "twenty-three" are 23, while "twenty 3" is 203. A pause ends a number, so "twenty, three" is 203 too. A pause is a comma, a period, a semicolon, an em dash, or any dash beside a space.
- Three groups of three are read as written, even if a group spells TEN or BEE. In any other layout, a known word is read as speech.
- An unknown word of four letters or more is refused, unless just nine characters were typed. A shorter one is read as written.
- A code with too few or too many characters is refused with what was heard, and isn't repaired.
- A code that passes the check but names an impossible order is invalid, and gets no guesses, since any other code is at least three characters away.
- Of two equally likely guesses, the newer order comes first: the later date, or on one date, the higher sequence number.
- Positions count from 1, and leave out the dashes.
- Warehouse 0 exists only if `--warehouses` lists it, so that 000-000-000 isn't valid by default.
