// The `issue` command.
import server/scenarios { CommandResult, run_command, write_file }
import ../main { ordercode, refused, with_tool }

test "issue prints just the code" with scenarios {
  with_tool(() => {
    issued = CommandResult { stdout: "2MN-318-TKB\n" }
    expect ordercode("issue 3 1234") == issued
    expect run_command("issue 3 1234 --date 2027-01-07 --today 2030-01-01") == issued
  })
}

test "issue takes a leap day, and the highest warehouse and sequence number" with scenarios {
  with_tool(() => {
    expect ordercode("issue 30 29790 --date 2024-02-29")
      == CommandResult { stdout: "1J1-ZZZ-ZN4\n" }
  })
}

test "a store can issue codes on its first day" with scenarios {
  with_tool(() => {
    expect ordercode("--since 2027-01-07 issue 3 1234") == CommandResult { stdout: "2MN-318-TKB\n" }
  })
}

test "issue refuses an impossible order" with scenarios {
  with_tool(() => {
    expect ordercode("--warehouses 1-4 issue 5 1") == refused("there is no warehouse 5")
    expect ordercode("issue 5 1 --warehouses 1-4,7") == refused("there is no warehouse 5")
    expect ordercode("issue 3 1 --date 2027-01-08")
      == refused("2027-01-08 is after today, 2027-01-07")
    expect ordercode("--since 2026-01-01 issue 3 1 --date 2025-12-31")
      == refused("2025-12-31 is before the earliest possible date, 2026-01-01")
    expect ordercode("--since 2010-01-01 issue 3 1 --date 2019-12-31")
      == refused("a code's date must be from 2020-01-01 to 2101-07-25")
    expect ordercode("issue 31 1").stderr.contains("must be from 0 to 30")
    expect ordercode("issue 3 29791").stderr.contains("must be from 0 to 29790")
  })
}

test "issue refuses a list of orders" with scenarios {
  with_tool(() => {
    write_file("orders.txt", "2MN-318-TKB\n")
    expect ordercode("issue 3 1234 --orders orders.txt") == refused("--orders is only for explain")
  })
}
