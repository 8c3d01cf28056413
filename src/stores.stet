// Which dates and warehouses are possible for a store's orders, and which orders were placed.
import time { Date }
import ./codes { Order, Warehouse }
import ./order_lists { OrderList }

pub data Store { since: Date, today: Date, warehouses: List<Warehouse>, list: OrderList? = none }

pub type Objection = too_early | in_the_future | unknown_warehouse | unlisted

// Says why the order can't be one of this store's, or returns none if it can.
pub fn Store.objection_to(self, order: Order) -> Objection? {
  claim (result is none) == accepts(self, order)
  claim if result == :unlisted { is_possible(self, order) }

  if order.date.is_before(@since) { return :too_early }
  if order.date.is_after(@today) { return :in_the_future }
  if not @warehouses.has(order.warehouse) { return :unknown_warehouse }
  if @list is some(list) and not list.has(codes.encode(order)) { return :unlisted }
  none
}

pub spec fn is_possible(store: Store, order: Order) -> Bool {
  store.since.day_number() <= order.date.day_number() <= store.today.day_number()
    and store.warehouses.has(order.warehouse)
}

// The order is possible, and if there's a list, it's listed.
pub spec fn accepts(store: Store, order: Order) -> Bool {
  is_possible(store, order) and if store.list is some(list) { list.has(codes.encode(order)) }
}

pub fn Store.without_list(self) -> Store {
  claim result.list is none
  claim every order: Order { is_possible(result, order) == is_possible(self, order) }

  Store { since: @since, today: @today, warehouses: @warehouses }
}

pub fn Store.note_for(self, order: Order) -> Text? { (try @list).note_for(codes.encode(order)) }

// Reads a list of numbers and ranges, such as "1-4,7".
pub fn parse_warehouses(text: Str) -> List<Warehouse>? {
  var warehouses = List<Warehouse>()
  for item in text.split(',') {
    (from, to) = item.cut('-')
    first = try parse_warehouse(from)
    last = try parse_warehouse(to else from)
    if first > last { return none }
    for warehouse in first..=last { _ = warehouses.push_unique(warehouse) }
  }

  warehouses
}

fn parse_warehouse(text: Str) -> Warehouse? { Warehouse.of(try text.trim().parse_digits(10)) }
