// Decides what to make of a code that was heard.
import ./codes { Code, Heard, Order, Position, code_size }
import ./questions
import ./repairs { Guess }
import ./slips { Slip }
import ./stores { Objection, Store }
import ./warnings

pub type Verdict = valid(Order) | not_accepted(Order, Objection) | garbled(Diagnosis)

pub data Diagnosis { flaw: Flaw, guesses: List<Guess>, asked: Position?, has_warning: Bool }
pub type Flaw = fails_check | wrong_size(Size)

pub fn Verdict.has_warning(self) -> Bool { self is :garbled(diagnosis) and diagnosis.has_warning }

pub fn judge(heard: Heard, store: Store) -> Verdict {
  claim never panics  // A panic would get past all the other claims.
  claim (result is not :garbled(_)) == codes.passes_check(heard)
  claim (result is :valid(_))
    == (codes.decode(heard) is some(order) and stores.accepts(store, order))

  // An order is never called valid unless the customer gave exactly its code.
  claim if result is :valid(order) { codes.encode(order) == heard }
  claim if result is :not_accepted(order, objection) {
    codes.encode(order) == heard and store.objection_to(order) == objection
  }

  claim if result is :garbled(Diagnosis { flaw, .. }) {
    if heard.size == code_size { flaw == :fails_check } else { flaw == :wrong_size(heard.size) }
  }

  claim if result is :garbled(Diagnosis { guesses, .. }) {
    every guess in guesses {
      repairs.may_be_offered(guess, store) and slips.explains(guess.slip, heard, guess.code)
    }
  }

  claim if result is :garbled(Diagnosis { guesses, .. }) { repairs.is_ranked(guesses) }
  claim if result is :garbled(Diagnosis { guesses, .. }) {
    repairs.covers_single_slips(guesses, heard, store)
  }

  // With a list, nothing but an order that's one slip away can hide a wider guess.
  claim if result is :garbled(Diagnosis { guesses, .. }) and store.list is not none {
    repairs.has_order_one_slip_from(heard, store)
      or repairs.covers_wider_slips(guesses, heard, store)
  }

  // The wider guesses, and their kind of question, are used just when there's a list and no
  // order on it is one slip away.
  claim if result is :garbled(Diagnosis { guesses, asked, .. }) {
    if store.list is none or repairs.has_order_one_slip_from(heard, store) {
      guesses == repairs.usual_guesses_for(heard, store)
        and asked == questions.position_for_usual_guesses(heard, guesses)
    } else {
      guesses == repairs.wider_guesses_for(heard, store)
        and asked == questions.position_for_wider_guesses(heard, guesses)
    }
  }

  claim if result is :garbled(Diagnosis { guesses, has_warning, .. }) {
    has_warning == any guess in repairs.usual_guesses_for(heard, store.without_list()) {
      warnings.calls_for_warning(guess, guesses, store)
    }
  }

  order = codes.decode(heard) else return :garbled(diagnose(heard, store))
  proof codes.decoded_order_encodes_back(heard)
  if store.objection_to(order) is some(objection) { return :not_accepted(order, objection) }
  :valid(order)
}

fn diagnose(heard: Heard, store: Store) -> Diagnosis {
  flaw: Flaw = if heard.size == code_size { :fails_check } else { :wrong_size(heard.size) }
  (guesses, asked) = guesses_and_question(heard, store)
  has_warning = warnings.may_be_newer_than_list(heard, guesses, store)
  Diagnosis { flaw, guesses, asked, has_warning }
}

fn guesses_and_question(heard: Heard, store: Store) -> (List<Guess>, Position?) {
  usual = repairs.usual_guesses_for(heard, store)
  if store.list is none or usual.any(guess => guess.slip.is_single()) {
    return (usual, questions.position_for_usual_guesses(heard, usual))
  }

  wider = repairs.wider_guesses_for(heard, store)
  (wider, questions.position_for_wider_guesses(heard, wider))
}

// One slip never costs a customer their order, or passes for someone else's.
pub proof fn real_code_is_guessed(order: Order, heard: Heard, store: Store) {
  require stores.accepts(store, order)
  require slips.is_one_slip(heard, codes.encode(order))

  claim judge(heard, store) is :garbled(Diagnosis { guesses, .. })
    and any guess in guesses { guess.code == codes.encode(order) and guess.order == order }

  slips.one_slip_fails(heard, codes.encode(order))
}

// With a list, nor does a dropped or an extra character.
pub proof fn miscounted_code_is_guessed(order: Order, heard: Heard, store: Store) {
  require store.list is some(list) and list.has(codes.encode(order))
  require stores.is_possible(store, order)
  require slips.is_dropped_or_extra(heard, codes.encode(order))

  claim judge(heard, store) is :garbled(Diagnosis { guesses, .. })
    and any guess in guesses { guess.code == codes.encode(order) and guess.order == order }
}

// Nor do two slips, unless another order on the list is just one slip away.
pub proof fn twice_garbled_code_is_guessed(order: Order, heard: Heard, store: Store) {
  require store.list is not none and stores.accepts(store, order)
  require slips.is_two_slips(heard, codes.encode(order))
  require not repairs.has_order_one_slip_from(heard, store)

  claim judge(heard, store) is :garbled(Diagnosis { guesses, .. })
    and any guess in guesses { guess.code == codes.encode(order) and guess.order == order }

  slips.two_slips_fail(heard, codes.encode(order))
}

// After one slip in a new order's code, the agent is never left with just less likely guesses, or
// with none, and no warning.
pub proof fn new_order_brings_warning(
  order: Order,
  heard: Heard,
  slip: Slip,
  store: Store,
  verdict: Verdict,
) {
  spec real = codes.encode(order)

  require store.list is some(list) and not list.has(real)
  require stores.is_possible(store, order) and not warnings.has_order_after(store, order.date)
  require slips.is_one_slip(heard, real) and slips.usual_between(heard, real) == slip
  require verdict == judge(heard, store)

  // `judge` makes this call.
  require repairs.usual_guesses_for(heard, store.without_list()) returns _

  claim verdict is :garbled(Diagnosis { guesses, has_warning, .. })
    and (has_warning
      or (guesses.first() is some(best) and best.likelihood >= slip.likelihood(heard, real)))

  slips.one_slip_fails(heard, real)
  usual = repairs.usual_guesses_for(heard, store.without_list())
  prove stores.accepts(store.without_list(), order)
  prove any guess in usual { guess.code == real }
}

// With a list, an agent is never sent to an order that nobody placed.
pub proof fn unlisted_code_is_never_named(unlisted: Code, heard: Heard, store: Store) {
  require store.list is some(list) and not list.has(unlisted)

  claim if judge(heard, store) is :valid(_) { unlisted != heard }
  claim if judge(heard, store) is :garbled(Diagnosis { guesses, .. }) {
    every guess in guesses { guess.code != unlisted }
  }
}
