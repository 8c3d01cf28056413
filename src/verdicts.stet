// Decides what to make of a code that was heard.
import ./codes { Code, Heard, Order, Position }
import ./questions
import ./repairs { Guess }
import ./slips { Slip }
import ./stores { Objection, Store }
import ./warnings

pub type Verdict =
  | valid(Order)
  | impossible(Order, Objection)  // It passes the check, but can't be this store's.
  // It may have the wrong size.
  | fails_check(guesses: List<Guess>, asked: Position?, may_be_newer: Bool)

pub fn Verdict.has_warning(self) -> Bool { self is :fails_check(_, _, true) }

pub fn judge(heard: Heard, store: Store) -> Verdict {
  claim never panics  // A panic would get past all the other claims.
  claim (result is not :fails_check(_, _, _)) == codes.passes_check(heard)
  claim (result is :valid(_))
    == (codes.decode(heard) is some(order) and stores.accepts(store, order))

  // An order is never called valid unless the customer gave exactly its code.
  claim if result is :valid(order) { codes.encode(order) == heard }
  claim if result is :impossible(order, objection) {
    codes.encode(order) == heard and store.objection_to(order) == objection
  }

  claim if result is :fails_check(guesses, _, _) {
    every guess in guesses {
      repairs.may_be_offered(guess, store) and slips.explains(guess.slip, heard, guess.code)
    }
  }

  claim if result is :fails_check(guesses, _, _) { repairs.is_ranked(guesses) }
  claim if result is :fails_check(guesses, _, _) {
    repairs.covers_single_slips(guesses, heard, store)
  }

  // With a list, nothing but an order that's one slip away can hide a wider guess.
  claim if result is :fails_check(guesses, _, _) and store.list is not none {
    repairs.has_order_one_slip_from(heard, store)
      or repairs.covers_wider_slips(guesses, heard, store)
  }

  // The wider guesses, and their kind of question, are used just when there's a list and no
  // order on it is one slip away.
  claim if result is :fails_check(guesses, asked, _) {
    if store.list is none or repairs.has_order_one_slip_from(heard, store) {
      guesses == repairs.usual_guesses_for(heard, store)
        and asked == questions.position_for_usual_guesses(heard, guesses)
    } else {
      guesses == repairs.wider_guesses_for(heard, store)
        and asked == questions.position_for_wider_guesses(heard, guesses)
    }
  }

  claim if result is :fails_check(guesses, _, may_be_newer) {
    may_be_newer == any guess in repairs.usual_guesses_for(heard, store.without_list()) {
      warnings.calls_for_warning(guess, guesses, store)
    }
  }

  order = codes.decode(heard) else return repair(heard, store)
  proof codes.decoded_order_encodes_back(heard)
  if store.objection_to(order) is some(objection) { return :impossible(order, objection) }
  :valid(order)
}

fn repair(heard: Heard, store: Store) -> Verdict {
  usual = repairs.usual_guesses_for(heard, store)
  if store.list is not none and not usual.any(guess => guess.slip.is_single()) {
    return wider_repair(heard, store)
  }

  may_be_newer = warnings.may_be_newer_than_list(heard, usual, store)
  :fails_check(usual, questions.position_for_usual_guesses(heard, usual), may_be_newer)
}

fn wider_repair(heard: Heard, store: Store) -> Verdict {
  wider = repairs.wider_guesses_for(heard, store)
  may_be_newer = warnings.may_be_newer_than_list(heard, wider, store)
  :fails_check(wider, questions.position_for_wider_guesses(heard, wider), may_be_newer)
}

// One slip never costs a customer their order, or passes for someone else's.
pub proof fn real_code_is_guessed(order: Order, heard: Heard, store: Store) {
  require stores.accepts(store, order)
  require slips.is_one_slip(heard, codes.encode(order))

  claim judge(heard, store) is :fails_check(guesses, _, _)
    and any guess in guesses { guess.code == codes.encode(order) and guess.order == order }

  slips.one_slip_fails(heard, codes.encode(order))
}

// With a list, nor does a dropped or an extra character.
pub proof fn miscounted_code_is_guessed(order: Order, heard: Heard, store: Store) {
  require store.list is some(list) and list.has(codes.encode(order))
  require stores.is_possible(store, order)
  require slips.is_dropped_or_extra(heard, codes.encode(order))

  claim judge(heard, store) is :fails_check(guesses, _, _)
    and any guess in guesses { guess.code == codes.encode(order) and guess.order == order }
}

// Nor do two slips, unless another order on the list is just one slip away.
pub proof fn twice_garbled_code_is_guessed(order: Order, heard: Heard, store: Store) {
  require store.list is not none and stores.accepts(store, order)
  require slips.is_two_slips(heard, codes.encode(order))
  require not repairs.has_order_one_slip_from(heard, store)

  claim judge(heard, store) is :fails_check(guesses, _, _)
    and any guess in guesses { guess.code == codes.encode(order) and guess.order == order }

  slips.two_slips_fail(heard, codes.encode(order))
}

// After one slip in a new order's code, the agent is never left with just less likely guesses, or
// with none, and no warning.
pub proof fn new_order_brings_warning(
  order: Order,
  heard: Heard,
  slip: Slip,
  store: Store,
  verdict: Verdict,
) {
  spec real = codes.encode(order)

  require store.list is some(list) and not list.has(real)
  require stores.is_possible(store, order) and not warnings.has_order_after(store, order.date)
  require slips.is_one_slip(heard, real) and slips.usual_between(heard, real) == slip
  require verdict == judge(heard, store)

  // `judge` makes this call.
  require repairs.usual_guesses_for(heard, store.without_list()) returns _

  claim verdict is :fails_check(guesses, _, may_be_newer)
    and (may_be_newer
      or (guesses.first() is some(best) and best.likelihood >= slip.likelihood(heard, real)))

  slips.one_slip_fails(heard, real)
  usual = repairs.usual_guesses_for(heard, store.without_list())
  prove stores.accepts(store.without_list(), order)
  prove any guess in usual { guess.code == real }

  if verdict is :fails_check(guesses, _, false) {
    prove every guess in repairs.usual_guesses_for(heard, store.without_list()) {
      not warnings.calls_for_warning(guess, guesses, store)
    }
  }
}

// With a list, an agent is never sent to an order that nobody placed.
pub proof fn unlisted_code_is_never_named(unlisted: Code, heard: Heard, store: Store) {
  require store.list is some(list) and not list.has(unlisted)

  claim if judge(heard, store) is :valid(_) { unlisted != heard }
  claim if judge(heard, store) is :fails_check(guesses, _, _) {
    every guess in guesses { guess.code != unlisted }
  }
}
