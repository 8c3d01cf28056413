# Misheard Order Codes

`ordercode` writes and decodes short order references, and guesses the original when one is misheard.

Build it with `stet release -o out/ordercode`, and put out/ on your PATH.

    $ ordercode issue 3 1234 --date 2027-01-07
    2MN-318-TKB

    $ ordercode explain two em N as in Nancy, three eighteen, TK B as in boy
    VALID 2MN-318-TKB: date 2027-01-07, warehouse 3, sequence 1234
    Say: two Mike November, three one eight, Tango Kilo Bravo

    $ ordercode explain 2MN-318-PKB --warehouses 1-4,7 --today 2027-01-07
    INVALID 2MN-318-PKB: fails the check
    GUESS 1. 2MN-318-TKB: date 2027-01-07, warehouse 3, sequence 1234 (if character 7 is T, not P)
    GUESS 2. 2MN-31K-PK3: date 2027-01-07, warehouse 3, sequence 1572 (if character 6 is K, not 8, and character 9 is 3, not B)
    Ask about character 7: is it T as in Tango?

`issue WAREHOUSE SEQUENCE` prints an order's code, dated today unless you give `--date`. `explain` decodes a code, or ranks its repairs. Three options tell both commands which orders are possible:

| Option | Meaning | Default |
|-|-|-|
| `--warehouses LIST` | the warehouses that exist | 1-30 |
| `--since DATE` | the earliest date | 2020-01-01 |
| `--today DATE` | the latest date | the local date |

Both commands refuse any option that's given twice.

The exit code is 0 for a code that's issued or valid, 1 for an invalid code (with or without guesses), and 2 for a request that's refused or can't be understood.

## Checking against real orders
`explain --orders FILE` only accepts or offers an order that's listed in the file, and is possible. `issue` refuses the option.

    $ cat orders.txt
    2MN-311-CEZ Account 63
    2mn31cehz   Account 74

    $ ordercode explain 2MN 31 CEZ --orders orders.txt --today 2027-01-07
    INVALID 2MN31CEZ: has 8 characters, not 9
    GUESS 1. 2MN-31C-EHZ: date 2027-01-07, warehouse 3, sequence 1347 (if character 8, H, was left out) [Account 74]
    GUESS 2. 2MN-311-CEZ: date 2027-01-07, warehouse 3, sequence 1004 (if character 6, 1, was left out) [Account 63]
    Ask about character 8: is it H as in Hotel?

Each line has a code, in either case and with or without its two dashes. After spaces or tabs it may have a note, which is shown beside that order. Each control character in a note (U+0000 to U+001F and U+007F to U+009F) is shown as one `?`, apart from a tab. A line ends at a line feed, a carriage return or the pair `\r\n`, and a file may mix them. Blank lines and space around a line are ignored, and a repeated code keeps its first line. The file is refused, with a line number, at the first line that has a bad code or isn't UTF-8. A million lines take about half a second, and 140 MB.

A list also allows more repairs:

- **Two slips,** unless a listed, possible order is just one slip away. Each is any wrong character, a `?` or a swap of neighbors, and they share no position.
- **A dropped or an extra character,** if eight or ten were heard. These rank equally, so the newer order comes first.

The question for these is about the first position where the best guess differs from what was heard and from every other guess. If there's none, it asks for the whole code again.

### An order that's newer than the list
An unlisted order is never offered, so if the list is out of date, the guesses may all be other people's orders. The first line warns of that:

    $ cat orders.txt
    2KN-21K-4FN Account 52

    $ ordercode explain 2MN-218-4FN --orders orders.txt --today 2027-01-07
    INVALID 2MN-218-4FN: fails the check, and may be newer than the list of orders
    GUESS 1. 2KN-21K-4FN: date 2026-12-07, warehouse 2, sequence 1554 (if character 2 is K, not M, and character 6 is K, not 8) [Account 52]
    Ask about character 2: is it K as in Kilo?

The warning is given when nine characters fail the check, and some guess that would be offered without the list meets all of these:

- It's unlisted.
- No listed, possible order has a later date.
- It weighs strictly more than the first guess shown, or none is shown.

That code isn't named, and the warning changes no guess, question or exit code.

## A brief answer
`explain --brief` prints one line for the clipboard, with the best match's code in capitals and without dashes. It works with every other option of `explain`, and `issue` refuses it.

    $ ordercode explain two em N as in Nancy, three eighteen, TK B as in boy --brief
    2MN318TKB

    $ ordercode explain 2MN-318-PKB --brief --today 2027-01-07
    GUESS 2MN318TKB

A repaired code is labeled here too. It's the full report's first guess, and may be someone else's order, so confirm it with the caller.

An impossible or unlisted order is no match. When nothing matches, standard output is empty, and the full report's first line goes to standard error. A first line that warns of an order that's newer than the list goes there too, once, even if there's a guess. Hearing, refusals and exit codes are the same as without `--brief`, so a guess exits with 1.

## Spoken forms
`explain` takes any mix of these, in either case:

- Written characters: `2MN-318`, `2mn 318`
- Numbers: `seven`, `oh`, `eighteen`, `twenty three`
- Letter names and the NATO alphabet: `bee`, `zed`, `Bravo`, and `double u` for W
- Repeats: `double seven`, `triple B`
- Examples: `B as in boy`, `B for boy`, `B like boy`
- `?` for each of up to two characters that you didn't catch. Quote it for the shell.

A comma keeps numbers apart: `twenty, three` is 203. What's heard has to come to nine characters, or eight to ten with a list, and is refused otherwise.

## Limits
- **Three groups of three are read as written,** whatever they spell. So `2MN 3MG ten` is 2MN-3MG-TEN, even if the customer meant 10.
- **In any other layout a known word is speech,** even if a character was dropped or added. So 117-912-VEX without its V, typed as `117-912-EX`, is heard as the seven characters 117912X, and is refused even with a list. Type such a code with no gaps, as `117912EX`.
- **Some speech isn't understood.** "Three hundred" isn't. An example is one word, so in "Y as in yo-yo" or "N as in New York" the second is taken for more of the code. A `?` that touches a character's name, as in "kay?", makes it written characters. Retype a code that's said in these ways.
- **A `?` that touches an example,** as in `Tom?`, is part of that word and doesn't stand for a missed character. Put a space before it.
- **A misheard character after "triple" is three slips,** so the real order isn't offered. Ask for each character separately.
- **An order that's one slip away hides those that are two away.** If a listed, possible order is a single slip from what was heard, the guesses are just the listed ones among those that need no list. So an order that's two slips away is then offered only if both are confusable or missed characters.
- **A brief guess doesn't show a tie.** Another order may be just as likely.
- **A list that's cut short is usually taken as whole,** so export it under another name and then rename it.
- **All machines are assumed to be in one time zone.** Otherwise a code that's just been issued may be "after today", and so invalid, for an agent further west. Set the same TZ on every machine.

## The code
Codes use 31 characters: the digits, and the letters apart from I, L, O, Q and U. Each field is a number in base 31.

| Characters | Field | Range |
|-|-|-|
| 1 to 3 | days since 2020-01-01 | up to 2101-07-25 |
| 4 | warehouse | 0 to 30 |
| 5 to 7 | sequence number | 0 to 29,790 |
| 8 | the sum of the first seven, weighted 7 to 13, modulo 31 | |
| 9 | the same, weighted by the squares of 7 to 13 | |

Without a list, a repair supposes one wrong character, one swap of neighbors, or two characters that are both confusable. The table of confusable characters is in src/slips.stet. Its weights are estimates, and weren't measured on real calls.

## What's proved, and what's tested
The proofs begin once the options and any list have been read, and what was said has become characters and hasn't been refused for its length. They end at what's printed.

An order is called *accepted* here if it's possible and, when there's a list, listed. The *usual* guesses are the kinds that need no list: one wrong character, one swap, or two confusable or missed characters. These are proved:

- An order's code decodes to that order, so no two orders share one.
- `issue` prints the code of any possible order whose date a code can hold, and refuses every other.
- Any one or two slips fail the check. Each is a wrong character or a swap of unequal neighbors, and they share no position.
- A code is judged valid exactly when it's the unchanged code of an accepted order. The report on any other begins with INVALID.
- A repair is offered only if it passes the check and names an accepted order.
- After one wrong character or one swap in an accepted order's code, that code is among the guesses. With a list, the same holds after one dropped or extra character, though letting eight or ten characters through is only tested.
- With a list, every accepted order that's two slips away is offered, unless one is just one slip away. Then just the usual guesses are.
- The first line has the warning that an order may be newer than the list exactly when a usual guess, as found without the list, meets the three conditions above. So one slip in the code of a possible, unlisted order brings the warning, unless a listed, possible order is later, or the first guess weighs at least as much as that slip.
- Guesses are listed by their weight, and the newer order comes first in a tie.
- The position chosen for the question is one where the best guess differs from what was heard, and from every other code that's guessed. There always is one without a list, or if an accepted order is one slip away. Otherwise the first is chosen, if there's any.
- The VALID line shows the code that was heard, and its order. Each guess has a line that begins with GUESS, its rank, its code and its order. Each of those lines ends with the note that was read for its own order, if any, in a form that has no control character apart from a tab.
- In the full report, a repaired code appears only on a GUESS line, unless a note mentions it. The question gives away just one of its characters.
- Without `--brief`, `explain` prints that whole report, and nothing else, to standard output.
- With `--brief`, it prints just the code of the VALID line, or GUESS and the code of the first guess. That's always an accepted order's code, and only the very code that was heard goes unlabeled. If the report has neither line, nothing goes to standard output. Its first line goes to standard error, once, just when it has neither line or has the warning.
- With or without `--brief`, `explain` chooses exit code 0 for a code that's judged valid, and 1 for one that's judged invalid.
- Judging a code never panics, if Stet's library works as it says. The claims on the report, the brief answer and `issue` cover the calls that don't panic.

These are only tested:

- Reading written and spoken forms, which lengths are refused, and the words for saying a code back. Every word is checked against a separate list, in speech of every length up to a code's, and after every other word and a pause.
- The table of confusable characters, each guess's weight, and finding the repairs of two confusable or missed characters. These are compared with a brute-force model that shares no code or table with the program (src/model.tests). A change to the table has to be made in both.
- The weights of two slips, and which account is given when several fit. Whole reports are compared with the same model, on lists that are crowded with similar codes, and on ones that lack the caller's order. That also tests that no other note appears in the middle of a GUESS line.
- That each control character in a note becomes one `?`, that the rest is unchanged, and that none from the list is printed anywhere else.
- Reading the list, with any mix of line ends, and pairing each code with its note. test/million.sh runs a million lines through the built program.
- That no guess is listed twice, and that without a list, or if an accepted order is one slip away, the question picks the most doubted of the best one's positions.
- That the layout and the checksum's weights are those in the table above.
- Reading the options and the local date, refusing a repeated option, the defaults, and passing them to the commands.
- The words for what a guess supposes and for the question, including the positions and characters that they name.
- The reason that's given for an invalid code or a refusal.
- That the program exits with the code that was chosen, or with 2 after a refusal.

Hearing, reading the list and printing aren't proved free of panics. They keep a few checks at run time, such as that a code that's about to be written out is ASCII. Any other character has been refused by then.
