// Which orders a list lets through, and which lists are refused.
import server/scenarios { run_command, write_file }
import ../main { explain_with, ordercode, printed, refused, with_tool }

test "an unlisted order is invalid, and gets no guesses" with scenarios {
  with_tool(() => {
    for orders in ["2MN-31K-PK3 Account 52\n", ""] {
      expect explain_with(orders, "2MN-318-TKB") == printed(1, """
        INVALID 2MN-318-TKB: passes the check, but it isn't in the list of orders
        Ask for the whole code again.
        """)
    }
  })
}

test "a listed order is still invalid if it's after today" with scenarios {
  with_tool(() => {
    expect explain_with("2MP-318-TXZ Account 41\n", "2MP-318-TXZ") == printed(1, """
      INVALID 2MP-318-TXZ: passes the check, but 2027-01-08 is after today, 2027-01-07
      Ask for the whole code again.
      """)
  })
}

test "an impossible order gets the same answer, whether or not it's listed" with scenarios {
  with_tool(() => {
    for orders in ["2MN-318-TKB Account 41\n", ""] {
      write_file("orders.txt", orders)
      for options in [
        "--today 2027-01-06",
        "--today 2027-01-09 --since 2027-01-08",
        "--today 2027-01-07 --warehouses 1,2",
      ] {
        for heard in ["2MN-318-TKB", "2MN-318-TKD"] {
          expect run_command("--orders orders.txt {options} explain {heard}")
            == run_command("{options} explain {heard}")
        }
      }
    }
  })
}

test "only listed guesses are offered, and the question is chosen from them" with scenarios {
  with_tool(() => {
    expect explain_with("2MN-318-TKB\n2MN-311-CEZ Account 63\n", "2MN-318-PKB") == printed(1, """
      INVALID 2MN-318-PKB: fails the check
      GUESS 1. 2MN-318-TKB: date 2027-01-07, warehouse 3, sequence 1234 (if character 7 is T, not P)
      Ask about character 7: is it T as in Tango?
      """)
    expect explain_with("2MN-31K-PK3 Account 52\n", "2MN-318-PKB") == printed(1, """
      INVALID 2MN-318-PKB: fails the check, and may be newer than the list of orders
      GUESS 1. 2MN-31K-PK3: date 2027-01-07, warehouse 3, sequence 1572 (if character 6 is K, not 8, and character 9 is 3, not B) [Account 52]
      Ask about character 6: is it K as in Kilo?
      """)
  })
}

test "a list with a bad line, or one that can't be read, is refused" with scenarios {
  with_tool(() => {
    expect explain_with("2MN-318-TKB Account 41\n\n2MN-318-PKB Account 52\n", "2MN-318-TKB")
      == refused("line 3 of the list of orders has a code that fails the check")
    expect explain_with("Code Customer\n", "2MN-318-TKB")
      == refused("line 1 of the list of orders doesn't begin with a written code")

    write_file("latin1.txt", concat(["2MN-318-TKB Zo", [0xeb]]))
    expect ordercode("explain 2MN-318-TKB --orders latin1.txt")
      == refused("line 1 of the list of orders isn't UTF-8 text")
    expect ordercode("explain 2MN-318-TKB --orders lost.txt")
      == refused(`can't read the list of orders: "lost.txt": no such file or folder`)
  })
}

test "mixed line ends each count once" with scenarios {
  with_tool(() => {
    orders = "2MN-318-TKB Account 41\r\n\r2MN-311-CEZ Account 63\n2MN-318-PKB Account 52\r"
    expect explain_with(orders, "2MN-318-TKB")
      == refused("line 4 of the list of orders has a code that fails the check")
  })
}
