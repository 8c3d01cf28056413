// Finds the usual guesses, by making small changes to what was heard.
part of repairs

// Every accepted order whose code is one slip from what was heard has a guess.
pub spec fn covers_single_slips(guesses: [Guess], heard: Heard, store: Store) -> Bool {
  every real: Code {
    if slips.is_one_slip(heard, real) and names_accepted_order(real, store) {
      any guess in guesses { guess.code == real }
    }
  }
}

pub fn usual_guesses_for(heard: Heard, store: Store) -> List<Guess> {
  claim every guess in result { may_be_offered(guess, store) }
  claim every guess in result { slips.explains(guess.slip, heard, guess.code) }
  claim every guess in result { slips.changes_at_most_two(guess.slip) }
  claim every guess in result {
    guess.slip.is_single() == slips.is_one_slip(heard, guess.code)
  }

  claim every guess in result {
    slips.usual_between(heard, guess.code) == guess.slip
      and guess.likelihood == guess.slip.likelihood(heard, guess.code)
  }

  claim covers_single_slips(result, heard, store)
  claim is_ranked(result)

  // A candidate starts as a copy of what was heard, so eight or ten characters have none.
  start = codes.as_code(heard) else return []
  ranked(
    usual_candidates(start)
      .filter_map(code => guess_of(code, try slips.usual_between(heard, code), heard, store))
  )
}

// A swap of M and N is also two confusable characters, so a Set removes the repeats.
fn usual_candidates(start: Code) -> List<Code> {
  claim every real: Code {
    if slips.is_one_slip(start, real) and codes.passes_check(real) { result.has(real) }
  }

  near = with_one_replaced(start) + with_neighbors_swapped(start) + with_two_confused(start)
  Set.of(near.filter(code => codes.passes_check(code))).keys()
}

fn with_one_replaced(start: Code) -> List<Code> {
  claim every real: Code {
    every at in 0..code_size {
      if slips.is_wrong_at(start, real, at) and alphabet.characters.bytes.has(real[at]) {
        result.has(real)
      }
    }
  }

  var found = List<Code>()
  for at in 0..code_size {
    for character in alphabet.characters.bytes { found.push(replaced(start, at, character)) }
  }

  found
}

fn with_neighbors_swapped(start: Code) -> List<Code> {
  claim every real: Code {
    every at in 0..code_size {
      if slips.is_swapped_at(start, real, at) { result.has(real) }
    }
  }

  List.filled_by(
    code_size - 1,
    at => replaced(replaced(start, at, start[at + 1]), at + 1, start[at]),
  )
}

fn with_two_confused(start: Code) -> List<Code> {
  choices = start.map(
    character => alphabet.characters.bytes.filter(meant => slips.is_confusable(character, meant))
  )
  var found = List<Code>()
  for i in 0..code_size {
    for j in i + 1..code_size {
      for first in choices[i] {
        for second in choices[j] { found.push(replaced(replaced(start, i, first), j, second)) }
      }
    }
  }

  found
}

fn replaced(take code: Code, at: Position, character: u8) -> Code {
  code[at] = character
  code
}
