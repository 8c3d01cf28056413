// The options that both commands take.
import time
import server/scenarios { run_command, write_file }
import ../codes { Order }
import ../main { ordercode, printed, refused, with_tool }

test "without options, orders go back to 2020, and come from warehouses 1 to 30" with scenarios {
  with_tool(() => {
    for warehouse in [1, 30] {
      issued = ordercode("issue {warehouse} 0 --date 2020-01-01").stdout.trim()
      expect ordercode("explain {issued}").stdout.lines()[0]
        == "VALID {issued}: date 2020-01-01, warehouse {warehouse}, sequence 0"
    }

    expect ordercode("explain 000-000-000") == printed(1, """
      INVALID 000-000-000: passes the check, but there is no warehouse 0
      Ask for the whole code again.
      """)
    expect ordercode("--warehouses 0 explain OOO-000-000") == printed(0, """
      VALID 000-000-000: date 2020-01-01, warehouse 0, sequence 0
      Say: zero zero zero, zero zero zero, zero zero zero
      """)
  })
}

test "the options rule guesses out" with scenarios {
  with_tool(() => {
    for options in ["--today 2027-01-06", "--today 2027-01-07 --warehouses 1,2"] {
      expect run_command("explain 2MN-318-TKD {options}") == printed(1, """
        INVALID 2MN-318-TKD: fails the check
        Ask for the whole code again.
        """)
    }
  })
}

test "a store that makes no sense is refused" with scenarios {
  with_tool(() => {
    expect ordercode("--warehouses 4-1 issue 3 1")
      == refused("--warehouses must list numbers from 0 to 30, as in 1-4,7")
    expect ordercode("--since 2027-01-08 issue 3 1")
      == refused("--since is after today, 2027-01-07")
  })
}

test "today is the local date" with scenarios {
  with_tool(() => {
    // These zones are 24 hours apart, so one of them is always on another date than UTC.
    for (rule, offset) in [("EAST-12", 12h), ("WEST+12", -12h)] {
      today = time.date(Clock.now() + offset)
      code = codes.encode(Order { date: today, warehouse: 3, sequence: 1 })
      expect run_command("TZ={rule} issue 3 1").stdout == "{codes.grouped(code)}\n"
    }
  })
}

test "an unknown time zone is refused, unless today is given" with scenarios {
  with_tool(() => {
    unknown = run_command("TZ=Nowhere/Land issue 3 1234")
    expect unknown.exit_code == 2 and unknown.stdout == ""
    expect unknown.stderr.contains("Nowhere/Land")
    expect run_command("TZ=Nowhere/Land issue 3 1234 --today 2027-01-07").stdout == "2MN-318-TKB\n"
  })
}

test "an option that's given twice is refused by name" with scenarios {
  with_tool(() => {
    write_file("a.txt", "2MN-318-TKB Account 41\n")
    write_file("b.txt", "2MN-311-CEZ Account 63\n")
    for (arguments, option) in [
      ("explain 2MN-318-TKB --orders a.txt --orders b.txt", "--orders"),
      ("explain 2MN-318-TKB --warehouses 3 --warehouses 4", "--warehouses"),
      ("--warehouses 3 explain 2MN-318-TKB --warehouses=3", "--warehouses"),
      ("explain 2MN-318-TKB --brief --brief", "--brief"),
      ("--brief explain 2MN-318-TKB --brief", "--brief"),
      ("issue 3 1234 --brief --brief", "--brief"),
      ("explain 2MN-318-TKB --today 2027-01-07", "--today"),  // `ordercode` gives it too.
      ("issue 3 1234 --today 2027-01-08", "--today"),
      ("issue 3 1234 --since 2026-01-01 --since 2026-01-02", "--since"),
      ("issue 3 1234 --warehouses 4 --warehouses 3", "--warehouses"),
      ("issue 3 1234 --date 2027-01-06 --date 2027-01-07", "--date"),
    ] {
      answer = ordercode(arguments)
      expect answer.exit_code == 2 and answer.stdout == ""
      expect answer.stderr.contains("{option} was given twice")
    }

    // After --, it's a word and not an option.
    expect ordercode("explain --brief -- 2MN-318-TKB --brief")
      == refused(`"BRIEF" isn't a known word for a character`)
  })
}
