// Finds the wider guesses, by comparing what was heard with every listed code.
part of repairs

// Every accepted order whose code is two slips from what was heard, or a dropped or an extra
// character, has a guess.
pub spec fn covers_wider_slips(guesses: [Guess], heard: Heard, store: Store) -> Bool {
  every real: Code {
    if slips.is_wider_slip(heard, real) and names_accepted_order(real, store) {
      any guess in guesses { guess.code == real }
    }
  }
}

pub fn wider_guesses_for(heard: Heard, store: Store) -> List<Guess> {
  claim every guess in result { may_be_offered(guess, store) }
  claim every guess in result { slips.explains(guess.slip, heard, guess.code) }
  claim if store.list is none {
    result.is_empty()
  } else {
    covers_wider_slips(result, heard, store)
  }

  claim is_ranked(result)

  list = store.list else return []
  guesses = list.codes().filter_map(code => wider_guess_of(code, heard, store))
  prove covers_wider_slips(guesses, heard, store) by {
    prove every real: Code {
      if names_accepted_order(real, store) { list.codes().has(real) }
    } by {
      accepted_code_is_listed(real, store)
    }
  }

  // Orders from two warehouses can tie in every way. As in `usual_guesses_for`, the one with the
  // earlier change then comes first, wherever it is in the list.
  ranked(guesses.sorted_by(guess => slips.differences(heard, guess.code)))
}

fn wider_guess_of(code: Code, heard: Heard, store: Store) -> Guess? {
  claim if result is some(guess) {
    guess.code == code and may_be_offered(guess, store) and slips.explains(guess.slip, heard, code)
  }

  claim if slips.is_wider_slip(heard, code) and names_accepted_order(code, store) {
    result is not none
  }

  guess_of(code, try slips.wider_between(heard, code), heard, store)
}

proof fn accepted_code_is_listed(code: Code, store: Store) {
  require names_accepted_order(code, store)

  claim if store.list is some(list) { list.has(code) }

  codes.decoded_order_encodes_back(code)
}
