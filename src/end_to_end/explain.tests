// The `explain` command with no list of orders: valid codes, refusals, and then guesses.
import server/scenarios
import ../main { ordercode, printed, refused, with_tool }

test "explain decodes a valid code" with scenarios {
  with_tool(() => {
    valid = printed(0, """
      VALID 2MN-318-TKB: date 2027-01-07, warehouse 3, sequence 1234
      Say: two Mike November, three one eight, Tango Kilo Bravo
      """)
    expect ordercode("explain 2mn 318 tkb") == valid
    expect ordercode("explain two em N as in Nancy, three eighteen, TK B as in boy") == valid
  })
}

test "double seven is two sevens, but double u is one W" with scenarios {
  with_tool(() => {
    expect ordercode("explain '2MN, double seven double u, B for boy, Golf, Kilo'")
      == printed(0, """
        VALID 2MN-77W-BGK: date 2027-01-07, warehouse 7, sequence 7575
        Say: two Mike November, seven seven Whiskey, Bravo Golf Kilo
        """)
  })
}

test "a number that ends a group doesn't run on into the next" with scenarios {
  with_tool(() => {
    expect ordercode("explain two em en, three twenty, five F two") == printed(0, """
      VALID 2MN-320-5F2: date 2027-01-07, warehouse 3, sequence 1927
      Say: two Mike November, three two zero, five Foxtrot two
      """)
  })
}

test "a code that passes the check is still invalid if its order is impossible" with scenarios {
  with_tool(() => {
    expect ordercode("--warehouses 1,2 explain 2MN-318-TKB") == printed(1, """
      INVALID 2MN-318-TKB: passes the check, but there is no warehouse 3
      Ask for the whole code again.
      """)
  })
}

test "explain says why it can't make out a code" with scenarios {
  with_tool(() => {
    expect ordercode("explain 2MN-318") == refused(`a code has 9 characters, but "2MN318" has 6`)
    expect ordercode("explain 2MN/318/TKB") == refused("'/' can't be part of a code")
    for said in ["2MN 318 TKB as in dog", "'2MN 318 TK B as in dog'"] {
      expect ordercode("explain {said}")
        == refused(`"B as in DOG" doesn't match, so ask which was meant`)
    }

    expect ordercode("explain 2MN 318 TK sevn")
      == refused(`"SEVN" isn't a known word for a character`)
    expect ordercode("explain 2MN 318 T double")
      == refused(`"double" or "triple" must be followed by one character`)
    expect ordercode("explain 2MN 318 TKB as in")
      == refused(`"as in", "for" or "like" must come between a character and a word`)
    expect not ordercode("explain '\u{1b}[2J'").stderr.contains("\u{1b}")
  })
}

test "speech with a character left out is refused, even if it has nine letters" with scenarios {
  with_tool(() => {
    // 2MN-30E-8EM is an order's code.
    expect ordercode("explain 2MN 30E 8 em")
      == refused(`a code has 9 characters, but "2MN30E8M" has 8`)
    expect ordercode("explain B as in boy 7") == refused(`a code has 9 characters, but "B7" has 2`)
  })
}

test "a repair is labeled as a guess, even when it's the only one" with scenarios {
  with_tool(() => {
    expect ordercode("explain 2MN-318-TKD") == printed(1, """
      INVALID 2MN-318-TKD: fails the check
      GUESS 1. 2MN-318-TKB: date 2027-01-07, warehouse 3, sequence 1234 (if character 9 is B, not D)
      Ask about character 9: is it B as in Bravo?
      """)
  })
}

test "a guess says what it supposes" with scenarios {
  with_tool(() => {
    for (heard, supposition) in [
      ("2MN-138-TKB", "if characters 4 and 5 were swapped"),
      ("2MN-3I8-TKB", "if character 5 is 1, not I"),
      ("2MN-3?8-TKB", "if character 5 is 1"),
      ("2NN-318-TKD", "if character 2 is M, not N, and character 9 is B, not D"),
    ] {
      expect ordercode("explain '{heard}'").stdout.lines()[1]
        == "GUESS 1. 2MN-318-TKB: date 2027-01-07, warehouse 3, sequence 1234 ({supposition})"
    }
  })
}

test "guesses are ranked, and the question is about the best one" with scenarios {
  with_tool(() => {
    expect ordercode("explain 2MN-318-PKB") == printed(1, """
      INVALID 2MN-318-PKB: fails the check
      GUESS 1. 2MN-318-TKB: date 2027-01-07, warehouse 3, sequence 1234 (if character 7 is T, not P)
      GUESS 2. 2MN-31K-PK3: date 2027-01-07, warehouse 3, sequence 1572 (if character 6 is K, not 8, and character 9 is 3, not B)
      Ask about character 7: is it T as in Tango?
      """)
    expect ordercode("explain 2MN-31A-TKB").stdout.lines().last()
      == "Ask about character 6: is it the number eight?"
  })
}

test "a swap ranks above two confusable characters" with scenarios {
  with_tool(() => {
    expect ordercode("explain 2MN-42G-26H") == printed(1, """
      INVALID 2MN-42G-26H: fails the check
      GUESS 1. 2MN-422-G6H: date 2027-01-07, warehouse 4, sequence 2000 (if characters 6 and 7 were swapped)
      GUESS 2. 2MN-42J-2GH: date 2027-01-07, warehouse 4, sequence 2482 (if character 6 is J, not G, and character 8 is G, not 6)
      Ask about character 6: is it the number two?
      """)
  })
}

test "of two equally likely guesses, the newer order comes first" with scenarios {
  with_tool(() => {
    expect ordercode("explain 2AV-311-GKC") == printed(1, """
      INVALID 2AV-311-GKC: fails the check
      GUESS 1. 2KW-311-GKC: date 2026-12-13, warehouse 3, sequence 1008 (if character 2 is K, not A, and character 3 is W, not V)
      GUESS 2. 2AV-311-CAC: date 2026-03-08, warehouse 3, sequence 1004 (if character 7 is C, not G, and character 8 is A, not K)
      Ask about character 2: is it K as in Kilo?
      """)
  })
}

test "a code that's beyond repair gets no guess" with scenarios {
  with_tool(() => {
    expect ordercode("explain ZZZ-ZZZ-ZZZ") == printed(1, """
      INVALID ZZZ-ZZZ-ZZZ: fails the check
      Ask for the whole code again.
      """)
  })
}
