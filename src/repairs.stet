// Guesses at the code that a customer meant, and ranks the guesses. There are two kinds:
// - A usual guess supposes one wrong character, one swap, or two confusable or missed characters.
//   The check narrows these down, so they need no list of orders.
// - A wider guess supposes any two slips, or a dropped or an extra character. Too many such codes
//   pass the check, so they're only looked for in the list.
import ./alphabet
import ./codes { Code, Order, Position, code_size }
import ./slips { Slip }
import ./stores { Store }

pub data Guess { code: Code, order: Order, slip: Slip, likelihood: Int } where likelihood > 0

// The guess passes the check, and its code really names its order, which the store accepts.
pub spec fn may_be_offered(guess: Guess, store: Store) -> Bool {
  codes.passes_check(guess.code)
    and codes.decode(guess.code) == guess.order
    and codes.encode(guess.order) == guess.code
    and stores.accepts(store, guess.order)
}

// Every accepted order whose code is one slip from what was heard has a guess.
pub spec fn covers_single_slips(guesses: [Guess], heard: [u8], store: Store) -> Bool {
  every real: Code {
    if slips.is_one_slip(heard, real) and names_accepted_order(real, store) {
      any guess in guesses { guess.code == real }
    }
  }
}

// The same, for those that are two slips away, or a dropped or an extra character.
pub spec fn covers_wider_slips(guesses: [Guess], heard: [u8], store: Store) -> Bool {
  every real: Code {
    if slips.is_wider_slip(heard, real) and names_accepted_order(real, store) {
      any guess in guesses { guess.code == real }
    }
  }
}

pub spec fn has_order_one_slip_from(heard: [u8], store: Store) -> Bool {
  any code: Code {
    slips.is_one_slip(heard, code) and names_accepted_order(code, store)
  }
}

spec fn names_accepted_order(code: Code, store: Store) -> Bool {
  codes.decode(code) is some(order) and stores.accepts(store, order)
}

// The likeliest guess comes first. Of two that tie, the newer order does, since callers mostly ask
// about recent ones.
pub spec fn is_ranked(guesses: [Guess]) -> Bool {
  every i, above in guesses {
    every j in i + 1..guesses.size { may_precede(above, guesses[j]) }
  }
}

spec fn may_precede(above: Guess, below: Guess) -> Bool {
  if above.likelihood == below.likelihood {
    not is_newer(below.order, above.order)
  } else {
    above.likelihood > below.likelihood
  }
}

spec fn is_newer(one: Order, other: Order) -> Bool {
  one.date.is_after(other.date) or (one.date == other.date and one.sequence > other.sequence)
}

pub fn usual_guesses_for(heard: Code, store: Store) -> List<Guess> {
  claim every guess in result { may_be_offered(guess, store) }
  claim every guess in result { slips.explains(guess.slip, heard, guess.code) }
  claim every guess in result { slips.changes_at_most_two(guess.slip) }
  claim every guess in result {
    guess.slip.is_single() == slips.is_one_slip(heard, guess.code)
  }

  claim every guess in result {
    slips.usual_between(heard, guess.code) == guess.slip
      and guess.likelihood == guess.slip.likelihood(heard, guess.code)
  }

  claim covers_single_slips(result, heard, store)
  claim is_ranked(result)

  ranked(
    usual_candidates(heard)
      .filter_map(code => guess_of(code, try slips.usual_between(heard, code), heard, store))
  )
}

// Searches the list of orders for slips that the check alone couldn't narrow down.
pub fn wider_guesses_for(heard: [u8], store: Store) -> List<Guess> {
  claim every guess in result { may_be_offered(guess, store) }
  claim every guess in result { slips.explains(guess.slip, heard, guess.code) }
  claim if store.list is none {
    result.is_empty()
  } else {
    covers_wider_slips(result, heard, store)
  }

  claim is_ranked(result)

  list = store.list else return []
  guesses = list.codes().filter_map(code => wider_guess_of(code, heard, store))
  prove covers_wider_slips(guesses, heard, store) by {
    prove every real: Code {
      if names_accepted_order(real, store) { list.codes().has(real) }
    } by {
      accepted_code_is_listed(real, store)
    }
  }

  // Orders from two warehouses can tie in every way. As in `usual_guesses_for`, the one with the
  // earlier change then comes first, wherever it is in the list.
  ranked(guesses.sorted_by(guess => slips.differences(heard, guess.code)))
}

fn wider_guess_of(code: Code, heard: [u8], store: Store) -> Guess? {
  claim if result is some(guess) {
    guess.code == code and may_be_offered(guess, store) and slips.explains(guess.slip, heard, code)
  }

  claim if slips.is_wider_slip(heard, code) and names_accepted_order(code, store) {
    result is not none
  }

  guess_of(code, try slips.wider_between(heard, code), heard, store)
}

proof fn accepted_code_is_listed(code: Code, store: Store) {
  require names_accepted_order(code, store)

  claim if store.list is some(list) { list.has(code) }

  codes.decoded_order_encodes_back(code)
}

fn ranked(guesses: [Guess]) -> List<Guess> {
  claim is_ranked(result) and is_permutation(result, guesses)

  guesses.sorted_by(
    guess => (-guess.likelihood, -guess.order.date.day_number(), -guess.order.sequence)
  )
}

fn guess_of(code: Code, slip: Slip, heard: [u8], store: Store) -> Guess? {
  claim if result is some(guess) { may_be_offered(guess, store) }
  claim if result is some(guess) { guess.code == code and guess.slip == slip }
  claim if result is some(guess) { guess.likelihood == slip.likelihood(heard, code) }
  claim if names_accepted_order(code, store) { result is not none }

  order = try codes.decode(code)
  proof codes.decoded_order_encodes_back(code)
  if store.objection_to(order) is not none { return none }

  Guess { code, order, slip, likelihood: slip.likelihood(heard, code) }
}

// A swap of M and N is also two confusable characters, so a Set removes the repeats.
fn usual_candidates(heard: Code) -> List<Code> {
  claim every real: Code {
    if slips.is_one_slip(heard, real) and codes.passes_check(real) { result.has(real) }
  }

  near = with_one_replaced(heard) + with_neighbors_swapped(heard) + with_two_confused(heard)
  Set.of(near.filter(code => codes.passes_check(code))).keys()
}

fn with_one_replaced(heard: Code) -> List<Code> {
  claim every real: Code {
    every at in 0..code_size {
      if slips.is_wrong_at(heard, real, at) and alphabet.characters.bytes.has(real[at]) {
        result.has(real)
      }
    }
  }

  var found = List<Code>()
  for at in 0..code_size {
    for character in alphabet.characters.bytes { found.push(replaced(heard, at, character)) }
  }

  found
}

fn with_neighbors_swapped(heard: Code) -> List<Code> {
  claim every real: Code {
    every at in 0..code_size {
      if slips.is_swapped_at(heard, real, at) { result.has(real) }
    }
  }

  List.filled_by(
    code_size - 1,
    at => replaced(replaced(heard, at, heard[at + 1]), at + 1, heard[at]),
  )
}

fn with_two_confused(heard: Code) -> List<Code> {
  choices = heard.map(
    character => alphabet.characters.bytes.filter(meant => slips.is_confusable(character, meant))
  )
  var found = List<Code>()
  for i in 0..code_size {
    for j in i + 1..code_size {
      for first in choices[i] {
        for second in choices[j] { found.push(replaced(replaced(heard, i, first), j, second)) }
      }
    }
  }

  found
}

fn replaced(take code: Code, at: Position, character: u8) -> Code {
  code[at] = character
  code
}
