# Reviews

## 2027-01-07, at e43f7de
No bug found.

### What was tried
- 2,461 garbled codes, with and without a crowded list, against a separate model. The guesses, their order and notes, the question for a list's further repairs, the exit code and the brief answer all agreed.
- 5,000 codes in mixed speech, and 3,000 typed in each of three other groupings. None was read as another order. The 41 refusals follow from the stated rules, such as that EM outside three groups of three is speech.
- Lists that were empty, cut short, linked, piped in, replaced while in use, in UTF-16, or joined with a byte-order mark in the middle. A million lines took under half a second for each kind of search.
- The edges of dates, warehouses and sequence numbers, twelve settings of TZ, odd characters, stray dashes, and the program's output as its input.

### For the owner to decide
None of these is clearly wrong, but each could mislead an agent. All were run with today as 2027-01-07.

1. **A brief guess doesn't show that it was a tie.** With 2MN-311-CEZ and 2MN-31C-EHZ listed, `explain 2MN 31 CEZ --brief` prints `GUESS 2MN31CEHZ`, though the other is as likely. That's what the ticket asks. In the model, on a million orders from 100 days, the first guess was someone else's order for 1.3% of dropped characters. Should a tie be mentioned on standard error?
2. **A list whose lines end in a bare carriage return is read as one line, with no warning.** With `2MN-318-TKB Account 41\r2MN-311-CEZ Account 63\r`, the second order "isn't in the list of orders", and the first one's note is the rest of the file, including Account 63. Such line ends were never promised. Should the file be refused?
3. **A list that's cut short, or still being written, is usually taken as whole.** Later orders are called unlisted and left out of the guesses, and a cut in a note showed `[Account 6]` for Account 63. Only a cut inside a code is refused. The program can't tell, so the export should be written under another name and then renamed.
4. **A repeated option keeps its last value, with no warning.** With `--orders a.txt --orders b.txt`, an order that's only in a.txt is called unlisted. `--warehouses 3 --warehouses 4` likewise drops warehouse 3.

The limits that the owner has already settled behave as described. Two are easier to miss with `--brief`, which has no words to say back and no question. `2MN 3MG ten` prints a bare `2MN3MGTEN`, even if the customer meant 10. Without a list, "eighty" for "eighteen" in `2MN three eighty TKB` prints `GUESS 2MNCA0TKB`, which is another order.

## 2027-01-07, a second review, at 7216b8e
No bug found.

### What was tried
- The release, built as README.md says. It answered about 110 odd requests just as the plain build did.
- All 29,791 dates that a code can hold, issued and explained, against a separate calendar and checksum.
- For twelve codes, every wrong character, swap and pair of `?`, with and without a list, and every dropped or extra character with one: 13,002 runs. The real order was always offered, and no guess came twice. Making the change that a guess describes always gave its code, and the question named the best guess's character.
- Examples that are chained, misplaced or unfinished, homophones such as "to" and "sea", fillers, and a caller's correction.
- Options before the command, shortened or left empty, odd ways to write a number, 18 odd paths for the list, and odd spaces and control characters in it. An output that's full or closed gives a message and exit code 101.
- A million orders in shuffled order, which changed none of seven reports. With long notes (525 MB), a search took 1.6 seconds and 1.2 GB.

### For the owner to decide
The first four follow from what the tickets ask, but each could mislead an agent. Today was 2027-01-07. The counts are for a list of a million orders, from five warehouses over the 100 days before today.

1. **An order that's newer than the list, and has one slip, usually gets other people's orders as guesses.** With only 2KN-21K-4FN listed, today's 2MN-218-4FM heard as `2MN-218-4FN` gets the guess 2KN-21K-4FN. Without the list, the first guess is right. Nothing hints that the list is out of date. This happened for 148 of 200 of today's orders with one sound-alike character. Should the report say when a likelier repair was left out because it's unlisted?
2. **One misheard word after "triple" is three wrong characters, so the real order isn't offered.** With 2K2-11G-GG9 and 2K2-11J-G9J listed, the first heard as `2K2 11 triple J 9` gets only the second. The question is whether character 7 is G, so the caller would truthfully say yes to the wrong order. All of 100 such codes got only other orders, though the question would have misled in just this one. About one listed code in 800 has a sound-alike character three times running. Likewise, 2MM-31E-V22 heard as `2MM31EV double you` gets no guess. Should a misheard repeat count as one slip?
3. **A usual guess can hide a real order that's two slips away.** With 2M3-403-GMB and 2M3-50G-8MB listed, the first heard as `2M3-?0G-3MB` (a `?` and a swap) gets only the second, which also supposes two slips. README.md gives this rule. It hid the real order for 11 of 200 codes with a `?` and a swap. Should the wider search also run when the usual guesses all need two changes?
4. **A note can erase the GUESS label on a terminal.** Notes are shown unchanged, and that includes escape codes. With the line `2MN-318-TKB Bob\e[2K\e[GVALID 2MN-318-TKB`, where `\e` is the escape character, `explain 2MN-318-PKB` sends the terminal the codes to wipe the GUESS line and write VALID in its place. This only matters if customers' own text reaches the export unfiltered. `--brief` shows no note.
5. **A `?` that touches an example is dropped.** `2MN 318 TK B as in boy?` is VALID. `2MN 318 T as in Tom? B` is heard as the eight characters 2MN318TB, while `Tom ? B` is repaired. README.md advises retyping such a code, but says that the `?` makes the word written characters, which isn't so for an example.
