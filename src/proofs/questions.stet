// The question about usual guesses always tells the best one from the rest.
part of questions

pub proof fn question_singles_out_best(heard: Heard, store: Store, rival: Guess) {
  spec guesses = repairs.usual_guesses_for(heard, store)

  require guesses.has(rival) and rival.code != guesses[0].code

  claim position_for_usual_guesses(heard, guesses) is some(asked)
    and rival.code[asked] != guesses[0].code[asked]

  best = guesses[0]
  slips.slip_changes_code(best.slip, heard, best.code)  // So there's a position to ask about.
  prove every at in 0..code_size {
    if best.code[at] != heard[at] { rival.code[at] != best.code[at] }
  } by {
    share_no_change(heard, best, rival, at)
  }
}

proof fn share_no_change(heard: Heard, one: Guess, other: Guess, at: Position) {
  require codes.passes_check(one.code) and codes.passes_check(other.code) and one.code != other.code
  require slips.explains(one.slip, heard, one.code) and slips.changes_at_most_two(one.slip)
  require slips.explains(other.slip, heard, other.code) and slips.changes_at_most_two(other.slip)
  require one.code[at] != heard[at]

  claim one.code[at] != other.code[at]

  if one.code[at] == other.code[at] {
    codes.three_places_apart(
      one.code,
      other.code,
      other_position(one.slip, at),
      other_position(other.slip, at),
    )
  }
}

// The slip's other position, if it has two.
spec fn other_position(slip: Slip, at: Position) -> Position {
  match slip {
    :swapped(i, j) | :two_wrong(i, j) => if i == at { j } else { i }
    else => at
  }
}
