// Writes an order as a code, and reads it back. A code has three characters for the date, one for
// the warehouse, three for the sequence number and two check characters.
import time { Date }
import ./alphabet { Digit, base, character_of, digit_of }
import ./checksum { Digits }

pub const code_size = 9
pub const group_size = 3
pub const first_date = Date { year: 2020, month: 1, day: 1 }
pub const last_date = Date { year: 2101, month: 7, day: 25 }

// Nine characters as they were written or heard. They may fail the check, or be outside the
// alphabet.
pub type Code = [u8; code_size]
pub type Position = Int where 0 <= it < code_size

type ThreeDigits = Int where 0 <= it < base * base * base
pub type Warehouse = Int where 0 <= it <= 30, "must be from 0 to 30"
pub type Sequence = Int where 0 <= it <= 29_790, "must be from 0 to 29790"

pub data Order { date: Date, warehouse: Warehouse, sequence: Sequence } where can_hold(date)

pub fn can_hold(date: Date) -> Bool {
  not date.is_before(first_date) and not date.is_after(last_date)
}

// Returns none unless there are nine characters.
pub fn as_code(characters: [u8]) -> Code? {
  claim if result is some(code) { code[..] == characters } else { characters.size != code_size }

  [a, b, c, d, e, f, g, h, i] = characters else return none
  [a, b, c, d, e, f, g, h, i]
}

pub fn encode(order: Order) -> Code {
  claim decode(result) == order

  [a, b, c] = split(order.date.day_number() - first_date.day_number())
  [d, e, f] = split(order.sequence)
  characters_of(checksum.with_checks([a, b, c, order.warehouse, d, e, f]))
}

// Returns none if the code fails the check.
pub fn decode(code: Code) -> Order? {
  claim (result is not none) == passes_check(code)

  digits = try digits_of(code)
  if not checksum.is_correct(digits) { return none }

  [a, b, c, warehouse, d, e, f, _, _] = digits
  date = Date.from_day_number(first_date.day_number() + join(a, b, c))
  Order { date, warehouse, sequence: join(d, e, f) }
}

pub fn passes_check(code: Code) -> Bool {
  claim if result {
    every character in code { alphabet.characters.bytes.has(character) }
  }

  digits_of(code) is some(digits) and checksum.is_correct(digits)
}

pub proof fn order_has_one_code(one: Code, other: Code, order: Order) {
  require decode(one) == order and decode(other) == order

  claim one == other

  if digits_of(one) is some(a) and digits_of(other) is some(b) {
    prove join(a[0], a[1], a[2]) == join(b[0], b[1], b[2])
    prove a[0] == b[0] and a[1] == b[1] and a[2] == b[2]
    prove a[3] == b[3] and a[4] == b[4] and a[5] == b[5] and a[6] == b[6]
    checksum.two_changes_are_caught(a, b, 7, 8)
  }
}

pub proof fn wrong_character_fails(issued: Code, heard: Code, wrong: Position) {
  require passes_check(issued)
  require heard[wrong] != issued[wrong]
  require every at in 0..code_size { at == wrong or heard[at] == issued[at] }

  claim not passes_check(heard)

  if passes_check(heard) { three_places_apart(issued, heard, wrong, wrong) }
}

pub proof fn two_wrong_characters_fail(
  issued: Code,
  heard: Code,
  first: Position,
  second: Position,
) {
  require passes_check(issued)
  require first < second and heard[first] != issued[first]
  require every at in 0..code_size { at == first or at == second or heard[at] == issued[at] }

  claim not passes_check(heard)

  if passes_check(heard) { three_places_apart(issued, heard, first, second) }
}

pub proof fn swap_fails(issued: Code, heard: Code, left: Position) {
  require passes_check(issued)
  require left + 1 < code_size and issued[left] != issued[left + 1]
  require heard[left] == issued[left + 1] and heard[left + 1] == issued[left]
  require every at in 0..code_size { at == left or at == left + 1 or heard[at] == issued[at] }

  claim not passes_check(heard)

  two_wrong_characters_fail(issued, heard, left, left + 1)
}

pub proof fn swap_and_wrong_character_fail(
  issued: Code,
  heard: Code,
  left: Position,
  wrong: Position,
) {
  require passes_check(issued)
  require left + 1 < code_size and not (left <= wrong <= left + 1) and heard[wrong] != issued[wrong]
  require heard[left] == issued[left + 1] and heard[left + 1] == issued[left]
  require every at in 0..code_size {
    left <= at <= left + 1 or at == wrong or heard[at] == issued[at]
  }

  claim not passes_check(heard)

  if passes_check(heard) and digits_of(issued) is some(a) and digits_of(heard) is some(b) {
    checksum.swap_and_change_are_caught(a, b, left, wrong)
  }
}

pub proof fn two_swaps_fail(issued: Code, heard: Code, i: Position, j: Position) {
  require passes_check(issued)
  require i + 1 < j and j + 1 < code_size and heard[i] != issued[i]
  require heard[i] == issued[i + 1] and heard[i + 1] == issued[i]
  require heard[j] == issued[j + 1] and heard[j + 1] == issued[j]
  require every at in 0..code_size {
    i <= at <= i + 1 or j <= at <= j + 1 or heard[at] == issued[at]
  }

  claim not passes_check(heard)

  if passes_check(heard) and digits_of(issued) is some(a) and digits_of(heard) is some(b) {
    checksum.two_swaps_are_caught(a, b, i, j)
  }
}

// Different codes that pass the check differ in at least three places.
pub proof fn three_places_apart(one: Code, other: Code, i: Position, j: Position) {
  require passes_check(one) and passes_check(other)
  require every at in 0..code_size { at == i or at == j or one[at] == other[at] }

  claim one == other

  if digits_of(one) is some(a) and digits_of(other) is some(b) {
    if i == j {
      checksum.two_changes_are_caught(a, b, 0, max(i, 1))
    } else {
      checksum.two_changes_are_caught(a, b, min(i, j), max(i, j))
    }
  }
}

pub spec fn with_dashes(code: [u8]) -> [u8] {
  if code.size == code_size { code[..3] + "-" + code[3..6] + "-" + code[6..] } else { code }
}

// Writes a code in groups of three, as it's shown to people. One with too few or too many
// characters gets no dashes, since its groups aren't known.
pub fn grouped(code: [u8]) -> Text {
  require code.is_ascii()  // `speech.hear` refuses any other character.

  claim result == with_dashes(code)

  text = code.utf8() else panic("ASCII is UTF-8")
  if code.size == code_size { "{text[..3]}-{text[3..6]}-{text[6..]}" } else { text }
}

// Writes a code with no dashes, as the store's order system takes it.
pub fn ungrouped(code: Code) -> Text {
  require code.is_ascii()

  claim result == code[..]

  code.utf8() else panic("ASCII is UTF-8")
}

fn split(number: ThreeDigits) -> [Digit; 3] {
  claim join(result[0], result[1], result[2]) == number

  [number / (base * base), number / base % base, number % base]
}

fn join(high: Digit, middle: Digit, low: Digit) -> ThreeDigits {
  (high * base + middle) * base + low
}

fn characters_of(digits: Digits) -> Code {
  claim digits_of(result) == digits

  var code: Code = [0; code_size]
  for at in 0..code_size { code[at] = character_of(digits[at]) }
  code
}

fn digits_of(code: Code) -> Digits? {
  claim if result is some(digits) {
    every at in 0..code_size { digit_of(code[at]) == digits[at] }
  } else {
    any at in 0..code_size { digit_of(code[at]) is none }
  }

  var digits: Digits = [0; code_size]
  for at in 0..code_size { digits[at] = try digit_of(code[at]) }
  digits
}
