# Reviews

## 2027-01-07, at e43f7de
No bug found.

### What was tried
- 2,461 garbled codes, with and without a crowded list, against a separate model. The guesses, their order and notes, the question for a list's further repairs, the exit code and the brief answer all agreed.
- 5,000 codes in mixed speech, and 3,000 typed in each of three other groupings. None was read as another order. The 41 refusals follow from the stated rules, such as that EM outside three groups of three is speech.
- Lists that were empty, cut short, linked, piped in, replaced while in use, in UTF-16, or joined with a byte-order mark in the middle. A million lines took under half a second for each kind of search.
- The edges of dates, warehouses and sequence numbers, twelve settings of TZ, odd characters, stray dashes, and the program's output as its input.

### For the owner to decide
None of these is clearly wrong, but each could mislead an agent. All were run with today as 2027-01-07.

1. **A brief guess doesn't show that it was a tie.** With 2MN-311-CEZ and 2MN-31C-EHZ listed, `explain 2MN 31 CEZ --brief` prints `GUESS 2MN31CEHZ`, though the other is as likely. That's what the ticket asks. In the model, on a million orders from 100 days, the first guess was someone else's order for 1.3% of dropped characters. Should a tie be mentioned on standard error?
2. **A list whose lines end in a bare carriage return is read as one line, with no warning.** With `2MN-318-TKB Account 41\r2MN-311-CEZ Account 63\r`, the second order "isn't in the list of orders", and the first one's note is the rest of the file, including Account 63. Such line ends were never promised. Should the file be refused?
3. **A list that's cut short, or still being written, is usually taken as whole.** Later orders are called unlisted and left out of the guesses, and a cut in a note showed `[Account 6]` for Account 63. Only a cut inside a code is refused. The program can't tell, so the export should be written under another name and then renamed.
4. **A repeated option keeps its last value, with no warning.** With `--orders a.txt --orders b.txt`, an order that's only in a.txt is called unlisted. `--warehouses 3 --warehouses 4` likewise drops warehouse 3.

The limits that the owner has already settled behave as described. Two are easier to miss with `--brief`, which has no words to say back and no question. `2MN 3MG ten` prints a bare `2MN3MGTEN`, even if the customer meant 10. Without a list, "eighty" for "eighteen" in `2MN three eighty TKB` prints `GUESS 2MNCA0TKB`, which is another order.
