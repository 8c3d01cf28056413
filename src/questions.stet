// Chooses the position that the agent should ask the customer about.
part proofs/questions

import ./codes { Code, Heard, Position, code_size }
import ./repairs { Guess }
import ./slips { Slip }
import ./stores { Store }

// Of the positions that the best guess changes, this picks the one that the guesses doubt most. Any
// two codes differ in three places, and a usual guess changes at most two. So no other usual guess
// has the best one's character there, and the answer either singles it out or rules it out.
pub fn position_for_usual_guesses(heard: Heard, guesses: [Guess]) -> Position? {
  claim if result is some(at) {
    guesses.first() is some(best) and heard.get(at) != best.code[at]
  }

  claim if heard.size == code_size and guesses.first() is some(best) and best.code != heard {
    result is not none
  }

  best = try guesses.first()
  slips.differences(heard, best.code).min_by(at => -doubt_about(at, heard, guesses))
}

fn doubt_about(at: Position, heard: Heard, guesses: [Guess]) -> i128 {
  guesses.sum(guess => i128(if heard.get(at) == guess.code[at] { 0 } else { guess.likelihood }))
}

// Wider guesses may share a change, so this picks the first one that only the best guess makes.
pub fn position_for_wider_guesses(heard: Heard, guesses: [Guess]) -> Position? {
  claim if result is some(first) { is_deciding(first, heard, guesses) }
  claim every at in 0..code_size {
    if is_deciding(at, heard, guesses) { result is some(first) and first <= at }
  }

  best = try guesses.first()
  slips.differences(heard, best.code)
    .first_where(at => guesses[1..].all(rival => rival.code[at] != best.code[at]))
}

// The best guess differs here from what was heard, and from every other guess.
spec fn is_deciding(at: Int, heard: Heard, guesses: [Guess]) -> Bool {
  guesses.first() is some(best)
    and (at >= heard.size or heard[at] != best.code[at])
    and every rival in guesses[1..] { rival.code[at] != best.code[at] }
}
