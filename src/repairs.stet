// Guesses at the code that a customer meant, and ranks the guesses. There are two kinds:
// - A usual guess supposes one wrong character, one swap, or two confusable or missed characters.
//   The check narrows these down, so they need no list of orders.
// - A wider guess supposes any two slips, or a dropped or an extra character. Too many such codes
//   pass the check, so they're only looked for in the list.
part repairs/usual, repairs/wider

import ./alphabet
import ./codes { Code, Heard, Order, Position, code_size }
import ./slips { Slip }
import ./stores { Store }

pub data Guess { code: Code, order: Order, slip: Slip, likelihood: Int } where likelihood > 0

fn guess_of(code: Code, slip: Slip, heard: Heard, store: Store) -> Guess? {
  claim if result is some(guess) { may_be_offered(guess, store) }
  claim if result is some(guess) { guess.code == code and guess.slip == slip }
  claim if result is some(guess) { guess.likelihood == slip.likelihood(heard, code) }
  claim if names_accepted_order(code, store) { result is not none }

  order = try codes.decode(code)
  proof codes.decoded_order_encodes_back(code)
  if store.objection_to(order) is not none { return none }

  Guess { code, order, slip, likelihood: slip.likelihood(heard, code) }
}

// The guess passes the check, and its code really names its order, which the store accepts.
pub spec fn may_be_offered(guess: Guess, store: Store) -> Bool {
  codes.passes_check(guess.code)
    and codes.decode(guess.code) == guess.order
    and codes.encode(guess.order) == guess.code
    and stores.accepts(store, guess.order)
}

spec fn names_accepted_order(code: Code, store: Store) -> Bool {
  codes.decode(code) is some(order) and stores.accepts(store, order)
}

pub spec fn has_order_one_slip_from(heard: Heard, store: Store) -> Bool {
  any code: Code {
    slips.is_one_slip(heard, code) and names_accepted_order(code, store)
  }
}

fn ranked(guesses: [Guess]) -> List<Guess> {
  claim is_ranked(result) and is_permutation(result, guesses)

  guesses.sorted_by(
    guess => (-guess.likelihood, -guess.order.date.day_number(), -guess.order.sequence)
  )
}

// The likeliest guess comes first. Of two that tie, the newer order does, since callers mostly ask
// about recent ones.
pub spec fn is_ranked(guesses: [Guess]) -> Bool {
  every i, above in guesses {
    every j in i + 1..guesses.size { may_precede(above, guesses[j]) }
  }
}

spec fn may_precede(above: Guess, below: Guess) -> Bool {
  if above.likelihood == below.likelihood {
    not is_newer(below.order, above.order)
  } else {
    above.likelihood > below.likelihood
  }
}

spec fn is_newer(one: Order, other: Order) -> Bool {
  one.date.is_after(other.date) or (one.date == other.date and one.sequence > other.sequence)
}
