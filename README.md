# Misheard Order Codes

When a customer reads an order's code over the phone, the store's agent may hear B for D, or get two characters backward. `ordercode` is a command that helps with those calls. It issues codes of nine characters, whose last two are a check on the rest. The agent types what the customer said, and it either names the order, or guesses what was meant and suggests a question to ask.

## Try it
Build the program in this folder, and put it on your PATH:

    stet release -o out/ordercode
    export PATH="$PWD/out:$PATH"

A code holds an order's date, warehouse and sequence number. Here the store issues one for today's order 1234 from warehouse 3:

    $ ordercode issue 3 1234 --today 2027-01-07
    2MN-318-TKB

These examples pass `--today` so that they print the same on any day. Leave it out in real use.

The customer calls and reads the code out, and the agent types it as it was said:

    $ ordercode explain two em N as in Nancy, three eighteen, TK B as in boy --today 2027-01-07
    VALID 2MN-318-TKB: date 2027-01-07, warehouse 3, sequence 1234
    Say: two Mike November, three one eight, Tango Kilo Bravo

The second line is for reading the code back. If the agent hears P for T, the code fails the check, and the program offers repairs, with the likeliest first:

    $ ordercode explain 2MN-318-PKB --today 2027-01-07
    INVALID 2MN-318-PKB: fails the check
    GUESS 1. 2MN-318-TKB: date 2027-01-07, warehouse 3, sequence 1234 (if character 7 is T, not P)
    GUESS 2. 2MN-31K-PK3: date 2027-01-07, warehouse 3, sequence 1572 (if character 6 is K, not 8, and character 9 is 3, not B)
    Ask about character 7: is it T as in Tango?

A repair may be someone else's order, so it's always labeled as a guess.

## Commands and options
`issue WAREHOUSE SEQUENCE` prints an order's code, dated today unless you give `--date`. `explain` decodes a code, or ranks its repairs. An order is *possible* if its date and warehouse fit these three options, which both commands take:

| Option | Meaning | Default |
|-|-|-|
| `--warehouses LIST` | the warehouses that exist, such as `1-4,7` | 1-30 |
| `--since DATE` | the earliest date | 2020-01-01 |
| `--today DATE` | the latest date | the local date |

Both commands refuse any option that's given twice.

The exit code is 0 for a code that's issued or valid, 1 for an invalid code (with or without guesses), and 2 for a request that's refused or can't be understood.

## Spoken forms
`explain` takes any mix of these, in either case:

- Written characters: `2MN-318`, `2mn 318`
- Numbers: `seven`, `oh`, `eighteen`, `twenty three`
- Letter names and the NATO alphabet: `bee`, `zed`, `Bravo`, and `double u` for W
- Repeats: `double seven`, `triple B`
- Examples: `B as in boy`, `B for boy`, `B like boy`
- `?` for each of up to two characters that you didn't catch. Quote it for the shell.

A comma keeps numbers apart: `twenty, three` is 203. What's heard has to come to nine characters, or eight to ten with a list of orders, and is refused otherwise.

## How it guesses
A *slip* is one mistake in a code: a wrong character, a missed one that's typed as `?`, or a swap of two unequal neighbors. Two characters are *confusable* if they sound or look alike, as B and D do.

The *usual guesses* suppose one slip, or two characters that were each confusable or missed. Only possible orders are offered.

Each guess has a *weight*, which says how likely its slips are, so hearing B for D weighs more than hearing 4 for M. The guess that weighs most comes first, and in a tie the newer order does. The weights are estimates, and weren't measured on real calls.

## Checking against real orders
If the store exports a list of its orders, `explain --orders FILE` only accepts or offers an order that's listed in that file, and is possible. `issue` refuses the option.

    $ printf '2MN-311-CEZ Account 63\n2mn31cehz Account 74\n' > orders.txt
    $ ordercode explain 2MN 31 CEZ --orders orders.txt --today 2027-01-07
    INVALID 2MN31CEZ: has 8 characters, not 9
    GUESS 1. 2MN-31C-EHZ: date 2027-01-07, warehouse 3, sequence 1347 (if character 8, H, was left out) [Account 74]
    GUESS 2. 2MN-311-CEZ: date 2027-01-07, warehouse 3, sequence 1004 (if character 6, 1, was left out) [Account 63]
    Ask about character 8: is it H as in Hotel?

Each line has a code, in either case, with both of its dashes or neither. After spaces or tabs it may have a note, which is shown beside that order. Each control character in a note (U+0000 to U+001F and U+007F to U+009F) is shown as one `?`, apart from a tab.

A line ends at a line feed, a carriage return or the pair `\r\n`, and a file may mix them. Blank lines and space around a line are ignored, and a repeated code keeps its first line. The file is refused, with a line number, at the first line that has a bad code or isn't UTF-8. A million lines take about half a second, and 140 MB.

A list also allows *wider guesses*, which suppose one of these:

- There were any two slips that share no position. These aren't looked for if a listed, possible order is just one slip away.
- A character was dropped or added, so eight or ten were heard. These guesses all weigh the same.

The question for wider guesses is about the first position where the best guess differs from what was heard and from every other guess. If there's none, it asks for the whole code again.

### An order that's newer than the list
An unlisted order is never offered, so if the list is out of date, the guesses may all be other people's orders. The first line warns of that:

    $ printf '2KN-21K-4FN Account 52\n' > orders.txt
    $ ordercode explain 2MN-218-4FN --orders orders.txt --today 2027-01-07
    INVALID 2MN-218-4FN: fails the check, and may be newer than the list of orders
    GUESS 1. 2KN-21K-4FN: date 2026-12-07, warehouse 2, sequence 1554 (if character 2 is K, not M, and character 6 is K, not 8) [Account 52]
    Ask about character 2: is it K as in Kilo?

The warning is given when nine characters fail the check, and some usual guess that would be offered without the list meets all of these:

- It's unlisted.
- No listed, possible order has a later date.
- It weighs strictly more than the first guess shown, or none is shown.

That code isn't named, and the warning changes no guess, question or exit code.

## A brief answer
`explain --brief` prints one line for the clipboard, with the best match's code in capitals and without dashes. It works with every other option of `explain`, and `issue` refuses it.

    $ ordercode explain two em N as in Nancy, three eighteen, TK B as in boy --brief --today 2027-01-07
    2MN318TKB

    $ ordercode explain 2MN-318-PKB --brief --today 2027-01-07
    GUESS 2MN318TKB

A repaired code is labeled here too. It's the full report's first guess, and may be someone else's order, so confirm it with the customer.

An impossible or unlisted order is no match. When nothing matches, standard output is empty, and the full report's first line goes to standard error. A first line that warns of an order that's newer than the list goes there too, once, even if there's a guess. Spoken forms, refusals and exit codes are the same as without `--brief`, so a guess exits with 1.

## Limits
- **Three groups of three are read as written,** whatever they spell. So `2MN 3MG ten` is 2MN-3MG-TEN, even if the customer meant 10.
- **In any other layout a known word is speech,** even if a character was dropped or added. So 117-912-VEX without its V, typed as `117-912-EX`, is heard as the seven characters 117912X, and is refused even with a list. Type such a code with no gaps, as `117912EX`.
- **Some speech isn't understood.** "Three hundred" isn't. An example is one word, so in "Y as in yo-yo" or "N as in New York" the second is taken for more of the code. A `?` that touches a character's name, as in "kay?", makes it written characters. Retype a code that's said in these ways.
- **A `?` that touches an example,** as in `Tom?`, is part of that word and doesn't stand for a missed character. Put a space before it.
- **A misheard character after "triple" is three slips,** so the real order isn't offered. Ask for each character separately.
- **An order that's one slip away hides those that are two away.** If a listed, possible order is a single slip from what was heard, only the usual guesses are made. So an order that's two slips away is then offered only if both are confusable or missed characters.
- **A brief guess doesn't show a tie.** Another order may be just as likely.
- **A list that's cut short is usually taken as whole,** so export it under another name and then rename it.
- **Direction marks in a note, such as U+202E, are shown as they are.** A terminal may then display the text around one in another order. Remove them from the export if notes hold customers' own text.
- **All machines are assumed to be in one time zone.** Otherwise a code that's just been issued may be "after today", and so invalid, for an agent further west. Set the same TZ on every machine.

## What a code holds
Codes use 31 characters: the digits, and the letters apart from I, L, O, Q and U. Each field is a number in base 31.

| Characters | Field | Range |
|-|-|-|
| 1 to 3 | days since 2020-01-01 | up to 2101-07-25 |
| 4 | warehouse | 0 to 30 |
| 5 to 7 | sequence number | 0 to 29,790 |
| 8 | the sum of the first seven, weighted 7 to 13, modulo 31 | |
| 9 | the same, weighted by the squares of 7 to 13 | |

## What's proved
Stet's prover has shown that these hold for every input. An order is called *accepted* here if it's possible and, when there's a list, listed.

- **Each order has its own code.** `issue` prints it for any possible order whose date a code can hold, and refuses every other. The code decodes to that same order.
- **Small mistakes are caught.** One slip fails the check, and so do two that share no position. A code is called valid exactly when it's the unchanged code of an accepted order.
- **Every guess passes the check and names an accepted order.** Guesses are listed by weight, with the newer order first in a tie.
- **The real order is found.** An accepted order is among the guesses after one slip. With a list, it's also there after a dropped or an extra character, and after two slips, unless another accepted order is just one slip away.
- **A repair is always labeled.** It's only shown after the word GUESS, unless a note happens to mention it.
- **A question tells the guesses apart.** When a position is chosen, the best guess differs there from what was heard, and from every other code that's guessed.
- **The warning follows its rule.** It's given exactly when one of the usual guesses that were found meets the three conditions above.
- **A note stays with its order.** A VALID or GUESS line ends with the note that was read for its own order, if any, and that's shown with no control character but a tab.
- **The brief answer agrees with the full report.** It names the order that the report puts first, or nothing if the report offers none, and the same exit code is chosen.

The proofs begin once the options and any list have been read, and what was said has become characters and hasn't been refused for its length. They end at what's printed.

Judging a code is also proved never to crash, if Stet's library works as it says. Understanding speech, reading the list, issuing a code and printing aren't, so what's proved about the output covers the runs that don't crash.

## What's only tested
- **Understanding the customer** is tested against a separate list of every word. The tests also cover which lengths are let through, and the words for saying a code back.
- **The guesses' weights and the confusable characters** are compared with a slow model that shares no code or table with the program. So are finding the repairs of two confusable or missed characters, listing no guess twice, and asking about the position that the usual guesses doubt most.
- **The wording** of what a guess supposes, of the question, and of the reason for an invalid code or a refusal is only tested. That includes the positions and characters that they name, and which slips are given when several would fit.
- **Reading the list** and pairing each code with its note are tested with any mix of line ends, and on a million lines. Tests also check that each control character in a note becomes one `?`, that the rest is unchanged, and that no note is printed anywhere else.
- **A code's layout and its two sums** are tested against the table above.
- **The command line** is only tested. That covers the options and their defaults, the local date, and that the program exits with the code that was chosen, or with 2 after a refusal.

## Working on the program
Run `stet prove --thorough` for the proofs, and `stet test --thorough --scripts` for the tests.

`explain` starts in src/main.stet. speech.stet turns what was said into characters, verdicts.stet judges them, and reports.stet puts the verdict into words. For a garbled code, the guesses come from repairs.stet, the question from questions.stet and the warning from warnings.stet.

The table of confusable characters is in src/slips.stet. The slow model in src/model.tests has its own copy, so a change has to be made in both. Nothing in src/proofs/ runs. The tests in src/end_to_end/ run whole commands on a simulated machine, and the scripts in test/ run the built program.
