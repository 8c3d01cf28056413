// The warning that an order may be newer than the list.
import server/scenarios
import ../main { explain_with, printed, with_tool }

test "a code whose likelier repair may be newer than the list gets a warning" with scenarios {
  with_tool(() => {
    // This is today's 2MN-218-4FM, with one slip.
    expect explain_with("2KN-21K-4FN Account 52\n", "2MN-218-4FN") == printed(1, """
      INVALID 2MN-218-4FN: fails the check, and may be newer than the list of orders
      GUESS 1. 2KN-21K-4FN: date 2026-12-07, warehouse 2, sequence 1554 (if character 2 is K, not M, and character 6 is K, not 8) [Account 52]
      Ask about character 2: is it K as in Kilo?
      """)
  })
}

test "a repair that's older than the list's latest order brings no warning" with scenarios {
  with_tool(() => {
    expect explain_with("2MN-311-CEZ Account 63\n", "2MM-318-TAN") == printed(1, """
      INVALID 2MM-318-TAN: fails the check
      Ask for the whole code again.
      """)
  })
}

test "a newer repair that only ties with the first guess brings no warning" with scenarios {
  with_tool(() => {
    // The unlisted 2KW-311-GKC is just as likely.
    expect explain_with("2AV-311-CAC", "2AV-311-GKC --brief") == printed(1, "GUESS 2AV311CAC")
  })
}
