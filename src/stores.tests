import ./helpers { date }

fn objection(day: Str, warehouse: Warehouse) -> Objection? {
  store = Store { since: date("2026-06-01"), today: date("2027-01-07"), warehouses: [7, 3] }
  store.objection_to(Order { date: date(day), warehouse, sequence: 1 })
}

expect objection(each("2026-06-01", "2027-01-07"), each(3, 7)) is none
expect objection("2026-05-31", 3) == :too_early
expect objection(each("2027-01-08", "2101-07-25"), 3) == :in_the_future
expect objection("2027-01-07", 4) == :unknown_warehouse

expect parse_warehouses("1-4,7") == [1, 2, 3, 4, 7]
expect parse_warehouses("30, 0-1, 1") == [30, 0, 1]
expect parse_warehouses(each("", "1,", "4-1", "31", "1-31", "-1", "1-", "1-2-3", "x")) is none
