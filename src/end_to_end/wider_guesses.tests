// The guesses that need a list: two slips, and then a dropped or an extra character.
import server/scenarios
import ../main { explain_with, ordercode, printed, refused, with_tool }

test "listed orders that are two slips away are ranked by their weights" with scenarios {
  with_tool(() => {
    orders = "2M5-381-TRB Account 17\n2MN-361-TNB\n2MN-318-TKB Account 41\n"
    expect explain_with(orders, "2MN 381 T?B") == printed(1, """
      INVALID 2MN-381-T?B: fails the check
      GUESS 1. 2MN-318-TKB: date 2027-01-07, warehouse 3, sequence 1234 (if characters 5 and 6 were swapped, and character 8 is K) [Account 41]
      GUESS 2. 2MN-361-TNB: date 2027-01-07, warehouse 3, sequence 5822 (if character 5 is 6, not 8, and character 8 is N)
      GUESS 3. 2M5-381-TRB: date 2026-12-22, warehouse 3, sequence 7744 (if character 3 is 5, not N, and character 8 is R) [Account 17]
      Ask about character 5: is it the number one?
      """)
  })
}

test "an order that's two slips away isn't offered if it's impossible" with scenarios {
  with_tool(() => {
    orders = "2MN-318-TKB Account 41\n2MN-V81-TTB Account 85\n"
    expect explain_with(orders, "2MN 381 T?B --warehouses 1-4") == printed(1, """
      INVALID 2MN-381-T?B: fails the check
      GUESS 1. 2MN-318-TKB: date 2027-01-07, warehouse 3, sequence 1234 (if characters 5 and 6 were swapped, and character 8 is K) [Account 41]
      Ask about character 5: is it the number one?
      """)
  })
}

test "two slips are described in position order" with scenarios {
  with_tool(() => {
    for (heard, supposition) in [
      ("4MN-318-TK7", "if character 1 is 2, not 4, and character 9 is B, not 7"),
      ("4MN-318-TBK", "if character 1 is 2, not 4, and characters 8 and 9 were swapped"),
      ("M23-N18-TKB", "if characters 1 and 2 were swapped, and characters 3 and 4 were swapped"),
    ] {
      expect explain_with("2MN-318-TKB", heard).stdout.lines()[1]
        == "GUESS 1. 2MN-318-TKB: date 2027-01-07, warehouse 3, sequence 1234 ({supposition})"
    }
  })
}

test "two swaps are repaired, from a list that begins with a byte-order mark" with scenarios {
  with_tool(() => {
    expect explain_with("\u{feff}2MN-318-TKB Account 41\n", "M2N-318-TBK") == printed(1, """
      INVALID M2N-318-TBK: fails the check
      GUESS 1. 2MN-318-TKB: date 2027-01-07, warehouse 3, sequence 1234 (if characters 1 and 2 were swapped, and characters 8 and 9 were swapped) [Account 41]
      Ask about character 1: is it the number two?
      """)
  })
}

test "orders that are two slips away aren't searched for if one is a single slip away"
    with scenarios {
  with_tool(() => {
    orders = "2MN-418-TYJ\n2MN-318-TKB\n"
    expect explain_with(orders, "2MN-418-TKB") == printed(1, """
      INVALID 2MN-418-TKB: fails the check
      GUESS 1. 2MN-318-TKB: date 2027-01-07, warehouse 3, sequence 1234 (if character 4 is 3, not 4)
      Ask about character 4: is it the number three?
      """)
    expect explain_with(orders, "2MN-418-TKB --warehouses 4") == printed(1, """
      INVALID 2MN-418-TKB: fails the check
      GUESS 1. 2MN-418-TYJ: date 2027-01-07, warehouse 4, sequence 1234 (if character 8 is Y, not K, and character 9 is J, not B)
      Ask about character 8: is it Y as in Yankee?
      """)
  })
}

test "one guess that supposes two slips doesn't hide another" with scenarios {
  with_tool(() => {
    orders = "2M3-403-GMB Account 17\n2M3-50G-8MB Account 85\n"
    expect explain_with(orders, "2M3-?0G-3MB") == printed(1, """
      INVALID 2M3-?0G-3MB: fails the check
      GUESS 1. 2M3-50G-8MB: date 2026-12-20, warehouse 5, sequence 504 (if character 4 is 5, and character 7 is 8, not 3) [Account 85]
      GUESS 2. 2M3-403-GMB: date 2026-12-20, warehouse 4, sequence 109 (if character 4 is 4, and characters 6 and 7 were swapped) [Account 17]
      Ask about character 4: is it the number five?
      """)
  })
}

test "a tie between warehouses doesn't depend on the order of the list" with scenarios {
  with_tool(() => {
    for orders in ["2MN-418-TYJ\n2MN-518-T8T", "2MN-518-T8T\n2MN-418-TYJ"] {
      expect explain_with(orders, "2MN-?18-TYT") == printed(1, """
        INVALID 2MN-?18-TYT: fails the check, and may be newer than the list of orders
        GUESS 1. 2MN-518-T8T: date 2027-01-07, warehouse 5, sequence 1234 (if character 4 is 5, and character 8 is 8, not Y)
        GUESS 2. 2MN-418-TYJ: date 2027-01-07, warehouse 4, sequence 1234 (if character 4 is 4, and character 9 is J, not T)
        Ask about character 4: is it the number five?
        """)
    }
  })
}

test "a dropped character gets guesses from the list" with scenarios {
  with_tool(() => {
    orders = "2MN-311-CEZ Account 63\n2MN-31C-EHZ Account 74\n"
    expect explain_with(orders, "2MN 31 CEZ") == printed(1, """
      INVALID 2MN31CEZ: has 8 characters, not 9
      GUESS 1. 2MN-31C-EHZ: date 2027-01-07, warehouse 3, sequence 1347 (if character 8, H, was left out) [Account 74]
      GUESS 2. 2MN-311-CEZ: date 2027-01-07, warehouse 3, sequence 1004 (if character 6, 1, was left out) [Account 63]
      Ask about character 8: is it H as in Hotel?
      """)
    expect explain_with(orders, "2MN-311-CE").stdout.lines().last()
      == "Ask about character 9: is it Z as in Zulu?"
  })
}

test "an extra character gets guesses from the list" with scenarios {
  with_tool(() => {
    expect explain_with("2MN-318-TKB Account 41", "2MN-318-TKBB") == printed(1, """
      INVALID 2MN318TKBB: has 10 characters, not 9
      GUESS 1. 2MN-318-TKB: date 2027-01-07, warehouse 3, sequence 1234 (if character 10, B, was extra) [Account 41]
      Ask for the whole code again.
      """)
    expect explain_with("2MN-318-TKB", "2MN 3 double one 8 TKB") == printed(1, """
      INVALID 2MN3118TKB: has 10 characters, not 9
      GUESS 1. 2MN-318-TKB: date 2027-01-07, warehouse 3, sequence 1234 (if character 6, 1, was extra)
      Ask about character 6: is it the number eight?
      """)
  })
}

test "eight or ten characters need a list, though it may be empty" with scenarios {
  with_tool(() => {
    expect explain_with("", "2MN-318-TK") == printed(1, """
      INVALID 2MN318TK: has 8 characters, not 9
      Ask for the whole code again.
      """)
    expect explain_with("2MN-318-TKB", "2MN-318-T")
      == refused(`a code has 9 characters, but "2MN318T" has 7`)
    expect ordercode("explain 2MN-318-TK")
      == refused(`a code has 9 characters, but "2MN318TK" has 8`)
    expect ordercode("explain 2MN-318-TKBB") == refused(`"TKBB" isn't a known word for a character`)
  })
}

test "a known word is speech even if a character was dropped, unless there are no gaps"
    with scenarios {
  with_tool(() => {
    for arguments in ["117-912-EX", "117-912-EX --brief"] {
      expect explain_with("117-912-VEX Account 26\n", arguments)
        == refused(`a code has 9 characters, but "117912X" has 7`)
    }

    expect explain_with("117-912-VEX", "117912EX --brief") == printed(1, "GUESS 117912VEX")
  })
}
