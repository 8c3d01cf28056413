// An order has just one code, and small changes to a code fail the check.
part of codes

pub proof fn order_has_one_code(one: [u8], other: [u8], order: Order) {
  require decode(one) == order and decode(other) == order

  claim one == other

  if digits_of(one) is some(a) and digits_of(other) is some(b) {
    prove join(a[0], a[1], a[2]) == join(b[0], b[1], b[2])
    prove a[0] == b[0] and a[1] == b[1] and a[2] == b[2]
    prove a[3] == b[3] and a[4] == b[4] and a[5] == b[5] and a[6] == b[6]
    checksum.two_changes_are_caught(a, b, 7, 8)
  }
}

// The order that a code decodes to encodes back to that very code.
pub proof fn decoded_order_encodes_back(characters: [u8]) {
  claim if decode(characters) is some(order) { encode(order) == characters }

  if decode(characters) is some(order) { order_has_one_code(characters, encode(order), order) }
}

pub proof fn wrong_character_fails(issued: Code, heard: Heard, wrong: Position) {
  require passes_check(issued) and heard.size == code_size
  require heard[wrong] != issued[wrong]
  require every at in 0..code_size { at == wrong or heard[at] == issued[at] }

  claim not passes_check(heard)

  if passes_check(heard) { three_places_apart(issued, heard, wrong, wrong) }
}

pub proof fn two_wrong_characters_fail(
  issued: Code,
  heard: Heard,
  first: Position,
  second: Position,
) {
  require passes_check(issued) and heard.size == code_size
  require first < second and heard[first] != issued[first]
  require every at in 0..code_size { at == first or at == second or heard[at] == issued[at] }

  claim not passes_check(heard)

  if passes_check(heard) { three_places_apart(issued, heard, first, second) }
}

pub proof fn swap_fails(issued: Code, heard: Heard, left: Position) {
  require passes_check(issued) and heard.size == code_size
  require left + 1 < code_size and issued[left] != issued[left + 1]
  require heard[left] == issued[left + 1] and heard[left + 1] == issued[left]
  require every at in 0..code_size { at == left or at == left + 1 or heard[at] == issued[at] }

  claim not passes_check(heard)

  two_wrong_characters_fail(issued, heard, left, left + 1)
}

pub proof fn swap_and_wrong_character_fail(
  issued: Code,
  heard: Heard,
  left: Position,
  wrong: Position,
) {
  require passes_check(issued) and heard.size == code_size
  require left + 1 < code_size and not (left <= wrong <= left + 1) and heard[wrong] != issued[wrong]
  require heard[left] == issued[left + 1] and heard[left + 1] == issued[left]
  require every at in 0..code_size {
    left <= at <= left + 1 or at == wrong or heard[at] == issued[at]
  }

  claim not passes_check(heard)

  if passes_check(heard) and digits_of(issued) is some(a) and digits_of(heard) is some(b) {
    checksum.swap_and_change_are_caught(a, b, left, wrong)
  }
}

pub proof fn two_swaps_fail(issued: Code, heard: Heard, i: Position, j: Position) {
  require passes_check(issued) and heard.size == code_size
  require i + 1 < j and j + 1 < code_size and heard[i] != issued[i]
  require heard[i] == issued[i + 1] and heard[i + 1] == issued[i]
  require heard[j] == issued[j + 1] and heard[j + 1] == issued[j]
  require every at in 0..code_size {
    i <= at <= i + 1 or j <= at <= j + 1 or heard[at] == issued[at]
  }

  claim not passes_check(heard)

  if passes_check(heard) and digits_of(issued) is some(a) and digits_of(heard) is some(b) {
    checksum.two_swaps_are_caught(a, b, i, j)
  }
}

// Different codes that pass the check differ in at least three places.
pub proof fn three_places_apart(one: [u8], other: [u8], i: Position, j: Position) {
  require passes_check(one) and passes_check(other)
  require every at in 0..code_size { at == i or at == j or one[at] == other[at] }

  claim one == other

  if digits_of(one) is some(a) and digits_of(other) is some(b) {
    if i == j {
      checksum.two_changes_are_caught(a, b, 0, max(i, 1))
    } else {
      checksum.two_changes_are_caught(a, b, min(i, j), max(i, j))
    }
  }
}
