// The words that the agent reads.
import ./codes { Order }
import ./stores { Objection, Store }

pub fn describe_objection(objection: Objection, order: Order, store: Store) -> Text {
  match objection {
    :too_early => "{order.date} is before the earliest possible date, {store.since}"
    :in_the_future => "{order.date} is after today, {store.today}"
    :unknown_warehouse => "there is no warehouse {order.warehouse}"
  }
}
