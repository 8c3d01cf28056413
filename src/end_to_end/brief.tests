// The `--brief` option.
import server/scenarios { CommandResult, run_command }
import ../main { explain_with, ordercode, printed, refused, unmatched, with_tool }

test "the brief answer for a valid code is that code, in capitals with no dashes" with scenarios {
  with_tool(() => {
    expect ordercode("explain 'two em N as in Nancy, three eighteen, TK B as in boy' --brief")
      == printed(0, "2MN318TKB")
    expect ordercode("explain --brief 2mk-7oo-cd3") == printed(0, "2MK700CD3")

    orders = "2MN-311-CEZ Account 63\n2MN-318-TKB Account 41, replaces 2MN-311-CEZ\n"
    expect explain_with(orders, "2mn 318 tkb --brief") == printed(0, "2MN318TKB")
  })
}

test "the brief answer for a repair is the first guess, and is labeled" with scenarios {
  with_tool(() => {
    expect ordercode("explain 2MN-318-PKB --brief") == printed(1, "GUESS 2MN318TKB")
    expect ordercode("explain '2MN-3?8-TKB' --brief") == printed(1, "GUESS 2MN318TKB")
    expect ordercode("explain 2AV-311-GKC --brief") == printed(1, "GUESS 2KW311GKC")  // A tie.
    for (orders, heard, answer) in [
      ("2MN-318-TKB Replaces 2MN-311-CEZ", "M23-N18-TKB", "GUESS 2MN318TKB"),
      ("2MN-311-CEZ\n2MN-31C-EHZ", "2MN 31 CEZ", "GUESS 2MN31CEHZ"),
      ("2MN-318-TKB", "2MN-318-TKBB", "GUESS 2MN318TKB"),
    ] {
      expect explain_with(orders, "{heard} --brief") == printed(1, answer)
    }

    expect explain_with("2MN-31K-PK3 Account 52", "2MN-318-PKB --brief") == CommandResult {
      ..printed(1, "GUESS 2MN31KPK3"),
      stderr: "INVALID 2MN-318-PKB: fails the check, and may be newer than the list of orders\n",
    }
  })
}

test "with no match, --brief only prints the report's first line, to standard error"
    with scenarios {
  with_tool(() => {
    expect explain_with("2MN-311-CEZ Account 63\n", "2MN-318-TKB --brief")
      == unmatched("INVALID 2MN-318-TKB: passes the check, but it isn't in the list of orders")
    expect ordercode("explain 2MN-318-TKB --brief --warehouses 1,2")
      == unmatched("INVALID 2MN-318-TKB: passes the check, but there is no warehouse 3")
    expect run_command("explain 2MN-318-TKB --brief --today 2027-01-06") == unmatched(
      "INVALID 2MN-318-TKB: passes the check, but 2027-01-07 is after today, 2027-01-06"
    )
    expect ordercode("explain '2MN-???-TKB' --brief")
      == unmatched("INVALID 2MN-???-TKB: fails the check")
    expect explain_with("", "2MN-318-TK --brief")
      == unmatched("INVALID 2MN318TK: has 8 characters, not 9")
  })
}

test "with --brief, the warning goes to standard error once, even with a guess" with scenarios {
  with_tool(() => {
    warned =
      unmatched("INVALID 2MN-218-4FN: fails the check, and may be newer than the list of orders")
    expect explain_with("", "2MN-218-4FN --brief") == warned
    expect explain_with("2KN-21K-4FN Account 52\n", "2MN-218-4FN --brief")
      == CommandResult { ..warned, stdout: "GUESS 2KN21K4FN\n" }
  })
}

test "--brief doesn't change a refusal" with scenarios {
  with_tool(() => {
    for arguments in [
      "2MN-318-TK",
      "2MN 318 TKB as in dog",
      "2MN-318-TKB --since 2027-01-08",
      "2MN-318-TKB --orders lost.txt",
    ] {
      full = ordercode("explain {arguments}")
      expect full.exit_code == 2
      expect ordercode("explain {arguments} --brief") == full
    }
  })
}

test "--brief is in the help, takes no value, and is refused by issue" with scenarios {
  with_tool(() => {
    expect ordercode("explain --help").stdout.contains("  --brief  ")
    expect ordercode("explain 2MN-318-TKB --brief=yes").exit_code == 2
    expect ordercode("issue 3 1234 --date 2027-01-07 --brief")
      == refused("--brief is only for explain")
  })
}
