// A slip changes a code, and any one or two of them fail the check.
part of slips

pub proof fn one_slip_fails(heard: Heard, issued: Code) {
  require codes.passes_check(issued) and is_one_slip(heard, issued)

  claim not codes.passes_check(heard)

  prove every at in 0..code_size {
    if is_wrong_at(heard, issued, at) { not codes.passes_check(heard) }
  } by {
    codes.wrong_character_fails(issued, heard, at)
  }

  prove every at in 0..code_size {
    if is_swapped_at(heard, issued, at) { not codes.passes_check(heard) }
  } by {
    codes.swap_fails(issued, heard, at)
  }
}

pub proof fn two_slips_fail(heard: Heard, issued: Code) {
  require codes.passes_check(issued) and is_two_slips(heard, issued)

  claim not codes.passes_check(heard)

  match two_between(heard, issued) {
    some(:two_wrong(i, j)) => codes.two_wrong_characters_fail(issued, heard, i, j)
    some(:swapped_and_wrong(left, at)) =>
      codes.swap_and_wrong_character_fail(issued, heard, left, at)
    some(:two_swaps(i, j)) => codes.two_swaps_fail(issued, heard, i, j)
    else => {}
  }
}

pub proof fn slip_changes_code(slip: Slip, heard: Heard, meant: Code) {
  require explains(slip, heard, meant)

  claim heard != meant
}
