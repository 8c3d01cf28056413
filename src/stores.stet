// Which dates and warehouses are possible for a store's orders.
import time { Date }
import ./codes { Order, Warehouse }

pub data Store { since: Date, today: Date, warehouses: List<Warehouse> }

pub type Objection = too_early | in_the_future | unknown_warehouse

// Says why the order can't be one of this store's, or returns none if it can.
pub fn Store.objection_to(self, order: Order) -> Objection? {
  claim (result is none) == is_possible(self, order)

  if order.date.is_before(@since) { return :too_early }
  if order.date.is_after(@today) { return :in_the_future }
  if not @warehouses.has(order.warehouse) { return :unknown_warehouse }
  none
}

pub spec fn is_possible(store: Store, order: Order) -> Bool {
  store.since.day_number() <= order.date.day_number() <= store.today.day_number()
    and store.warehouses.has(order.warehouse)
}

// Reads a list of numbers and ranges, such as "1-4,7".
pub fn parse_warehouses(text: Str) -> List<Warehouse>? {
  var warehouses = List<Warehouse>()
  for item in text.split(',') {
    (from, to) = item.cut('-')
    first = try parse_warehouse(from)
    last = try parse_warehouse(to else from)
    if first > last { return none }
    for warehouse in first..=last { _ = warehouses.push_unique(warehouse) }
  }

  warehouses
}

fn parse_warehouse(text: Str) -> Warehouse? { Warehouse.of(try text.trim().parse_digits(10)) }
