// Decides when to warn that the customer's order may have been placed after the list was exported.
import time { Date }
import ./codes { Code, Heard }
import ./repairs { Guess }
import ./stores { Store }

// This guess is likelier than any that's shown, and the list may only lack it because it was
// exported too early.
pub spec fn calls_for_warning(guess: Guess, shown: [Guess], store: Store) -> Bool {
  store.list is some(list)
    and not list.has(guess.code)
    and not has_order_after(store, guess.order.date)
    and (shown.is_empty() or guess.likelihood > shown[0].likelihood)
}

// Some listed, possible order has a later date.
pub spec fn has_order_after(store: Store, date: Date) -> Bool {
  store.list is some(list) and any code in list.codes() {
    codes.decode(code) is some(order)
      and stores.is_possible(store, order)
      and order.date.day_number() > date.day_number()
  }
}

pub fn may_be_newer_than_list(heard: Heard, shown: [Guess], store: Store) -> Bool {
  claim result == any guess in repairs.usual_guesses_for(heard, store.without_list()) {
    calls_for_warning(guess, shown, store)
  }

  list = store.list else return false
  weight_to_beat = shown.first()?.likelihood else 0
  likelier = repairs.usual_guesses_for(heard, store.without_list())
    .filter(guess => not list.has(guess.code) and guess.likelihood > weight_to_beat)
  newest = likelier.max_by(guess => guess.order.date.day_number()) else return false
  not lists_order_after(store, newest.order.date)
}

fn lists_order_after(store: Store, date: Date) -> Bool {
  claim result == has_order_after(store, date)

  list = store.list else return false
  prove every code in list.codes() {
    if codes.decode(code) is some(order) { codes.encode(order) == code }
  } by {
    codes.decoded_order_encodes_back(code)
  }

  list.any_code(
    code => codes.decode(code) is some(order)
      and order.date.is_after(date)
      and store.objection_to(order) is none
  )
}
