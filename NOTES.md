# Notes

## Open questions
- **Does the store already have a code layout?** SPEC.md gives none, so this program defines one: nine characters, for dates from 2020 to 2101, warehouses 0 to 30 and sequence numbers 0 to 29,790. It can't change once customers hold codes.
- **Which dates and warehouses are possible?** SPEC.md lists none, so options give them. Without options, they're 2020-01-01 to today, and warehouses 1 to 30.
- **Who counts the orders?** We assume that the store's order system does. The command is given the sequence number and saves nothing, so the same order always gets the same code.

## Rules that must always hold
1. A code that I was issued reads back as my order, and no other order has it.
2. If I get any one character wrong, the code fails the check.
3. If I swap two unequal neighbors, the code fails the check.
4. I'm only offered a repair that passes the check and names a possible date and warehouse.
5. A repaired code is always labeled as a guess. Only the very code that I gave is ever called valid.
6. After one wrong character or one swap, my real code is among the guesses.
