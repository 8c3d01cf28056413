import ./helpers { code, date }

fn written(day: Str, warehouse: Warehouse, sequence: Sequence) -> Text {
  grouped(encode(Order { date: date(day), warehouse, sequence }))
}

// These were worked out apart from the program. Customers hold such codes, so they can't change.
test "the layout is fixed" {
  expect written("2020-01-01", 0, 0) == "000-000-000"
  expect written("2027-01-07", 3, 1234) == "2MN-318-TKB"
  expect written("2101-07-25", 30, 29_790) == "ZZZ-ZZZ-ZRG"
}

expect not can_hold(date(each("2019-12-31", "2101-07-26")))
expect decode(code(each("000-000-001", "O00-000-000", "000-0?0-000"))) is none
