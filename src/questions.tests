import ./alphabet { Digit }
import ./helpers { code, code_of, widest_store }

test "the question tells the best usual guess from all the others" (digits: [Digit; 9]) {
  heard = code_of(digits)
  guesses = repairs.usual_guesses_for(heard, widest_store())
  if position_for_usual_guesses(heard, guesses) is some(at) {
    expect guesses.count(guess => guess.code[at] == guesses[0].code[at]) == 1
  } else {
    expect guesses.is_empty()
  }
}

test "the question is about the position that most usual guesses doubt" {
  // Every guess changes the missed character, even if the best one changes another too.
  var heard = code("2MN-318-TK?")
  heard[1] = alphabet.character_of(each(0..31))
  guesses = repairs.usual_guesses_for(heard, widest_store())
  if guesses.size > 1 { expect position_for_usual_guesses(heard, guesses) == 8 }
}
