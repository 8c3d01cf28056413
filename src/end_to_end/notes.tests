// How an order's note is shown.
import server/scenarios { CommandResult }
import ../main { explain_with, ordercode, printed, refused, with_tool }

test "a listed order is valid, and is shown with its note" with scenarios {
  with_tool(() => {
    orders = "\r\n  2mn318tkb\tAccount 41, two desk lamps \r\n2MN-318-TKB Account 99\r\n"
    expect explain_with(orders, "two em en, three eighteen, TK B as in boy") == printed(0, """
      VALID 2MN-318-TKB: date 2027-01-07, warehouse 3, sequence 1234 [Account 41, two desk lamps]
      Say: two Mike November, three one eight, Tango Kilo Bravo
      """)
    expect explain_with("2MN-31K-PK3 Account 52\n2MN-318-TKB\n", "2MN-318-TKB")
      == ordercode("explain 2MN-318-TKB")
  })
}

test "a guess is shown with its own note, and not a similar order's" with scenarios {
  with_tool(() => {
    orders = "2MN-418-TYJ Account 52\n2MN-318-TKB Account 41\n"
    expect explain_with(orders, "2MN-418-TKB") == printed(1, """
      INVALID 2MN-418-TKB: fails the check
      GUESS 1. 2MN-318-TKB: date 2027-01-07, warehouse 3, sequence 1234 (if character 4 is 3, not 4) [Account 41]
      Ask about character 4: is it the number three?
      """)
  })
}

test "a carriage return ends a line, so a note doesn't show other orders" with scenarios {
  with_tool(() => {
    orders = "2MN-318-TKB Account 41\r2MN-311-CEZ Account 63\r2MN-31C-EHZ Account 74\r"
    expect explain_with(orders, "2MN-311-CEZ") == printed(0, """
      VALID 2MN-311-CEZ: date 2027-01-07, warehouse 3, sequence 1004 [Account 63]
      Say: two Mike November, three one one, Charlie Echo Zulu
      """)
    expect explain_with(orders, "2MN-318-TKB").stdout.lines()[0]
      == "VALID 2MN-318-TKB: date 2027-01-07, warehouse 3, sequence 1234 [Account 41]"
  })
}

test "a note can't erase the GUESS label" with scenarios {
  with_tool(() => {
    orders = "2MN-318-TKB Zoë\u{1b}[2K\u{1b}[GVALID\t2MN-318-TKB\u{8}\u{7f}\u{9b}!\n"
    expect explain_with(orders, "2MN-318-PKB") == printed(1, """
      INVALID 2MN-318-PKB: fails the check
      GUESS 1. 2MN-318-TKB: date 2027-01-07, warehouse 3, sequence 1234 (if character 7 is T, not P) [Zoë?[2K?[GVALID\t2MN-318-TKB???!]
      Ask about character 7: is it T as in Tango?
      """)
  })
}

// These cover every control character, and the printable ones on either side of each range.
type CodePoint = u32 where it <= 0x17f

test "no control character from the list is printed, apart from a tab" (
  points: List<CodePoint>,
  others: Text,
) with scenarios {
  var note = "<", shown = "<"
  for character in points.filter_map(point => Char.of(point)) + others.char_list() {
    if character is '\n' | '\r' { continue }  // These aren't part of a line.

    is_control = Int(character) is 0..=8 | 10..=31 | 127..=159
    note.push_char(character)
    shown.push_char(if is_control { '?' } else { character })
  }

  with_tool(() => {
    for heard in [
      "2MN-318-TKB",
      "2MN-318-PKB",
      "M23-N18-TKB",
      "2MN-318-TK",
      "2MN-318-TKB --brief",
    ] {
      plain = explain_with("2MN-318-TKB NOTE\n", heard)
      expect explain_with("2MN-318-TKB {note}>\n", heard)
        == CommandResult { ..plain, stdout: plain.stdout.replace("NOTE", "{shown}>") }
    }

    expect explain_with("{note}\n", "2MN-318-TKB")
      == refused("line 1 of the list of orders doesn't begin with a written code")
  })
}

test "a direction mark in a note is shown unchanged" with scenarios {
  with_tool(() => {
    expect explain_with("2MN-318-TKB Account \u{202e}41\n", "2MN-318-TKB").stdout.lines()[0]
      == "VALID 2MN-318-TKB: date 2027-01-07, warehouse 3, sequence 1234 [Account \u{202e}41]"
  })
}
