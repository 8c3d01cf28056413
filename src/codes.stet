// Writes an order as a code, and reads it back. A code has three characters for the date, one for
// the warehouse, three for the sequence number and two check characters.
part proofs/codes

import time { Date }
import ./alphabet { Digit, base, character_of, digit_of }
import ./checksum { Digits }

pub const code_size = 9
pub const group_size = 3
pub const first_date = Date { year: 2020, month: 1, day: 1 }
pub const last_date = Date { year: 2101, month: 7, day: 25 }

// The characters that the agent heard. There may be eight or ten, and some may be outside the
// alphabet.
pub type Heard = [u8]

// A code that's issued, listed or tried as a guess. It may fail the check.
pub type Code = [u8; code_size]
pub type Position = Int where 0 <= it < code_size

type ThreeDigits = Int where 0 <= it < base * base * base
pub type Warehouse = Int where 0 <= it <= 30, "must be from 0 to 30"
pub type Sequence = Int where 0 <= it <= 29_790, "must be from 0 to 29790"

pub data Order { date: Date, warehouse: Warehouse, sequence: Sequence } where can_hold(date)

pub fn can_hold(date: Date) -> Bool {
  not date.is_before(first_date) and not date.is_after(last_date)
}

// Returns none unless there are nine characters.
pub fn as_code(characters: [u8]) -> Code? {
  claim if result is some(code) { code[..] == characters } else { characters.size != code_size }

  [a, b, c, d, e, f, g, h, i] = characters else return none
  [a, b, c, d, e, f, g, h, i]
}

pub fn encode(order: Order) -> Code {
  claim decode(result) == order

  [a, b, c] = split(order.date.day_number() - first_date.day_number())
  [d, e, f] = split(order.sequence)
  characters_of(checksum.with_checks([a, b, c, order.warehouse, d, e, f]))
}

// Returns none unless there are nine characters, and they pass the check.
pub fn decode(characters: [u8]) -> Order? {
  claim (result is not none) == passes_check(characters)

  digits = try digits_of(characters)
  if not checksum.is_correct(digits) { return none }

  [a, b, c, warehouse, d, e, f, _, _] = digits
  date = Date.from_day_number(first_date.day_number() + join(a, b, c))
  Order { date, warehouse, sequence: join(d, e, f) }
}

// This runs on every line of a list. It and `digits_of` are inline so that a Code's size isn't
// tested each time.
pub inline fn passes_check(characters: [u8]) -> Bool {
  claim if result {
    characters.size == code_size
      and every character in characters { alphabet.characters.bytes.has(character) }
  }

  digits_of(characters) is some(digits) and checksum.is_correct(digits)
}

fn split(number: ThreeDigits) -> [Digit; 3] {
  claim join(result[0], result[1], result[2]) == number

  [number / (base * base), number / base % base, number % base]
}

fn join(high: Digit, middle: Digit, low: Digit) -> ThreeDigits {
  (high * base + middle) * base + low
}

fn characters_of(digits: Digits) -> Code {
  claim digits_of(result) == digits

  var code: Code = [0; code_size]
  for at in 0..code_size { code[at] = character_of(digits[at]) }
  code
}

inline fn digits_of(characters: [u8]) -> Digits? {
  claim if result is some(digits) {
    characters.size == code_size
      and every at in 0..code_size { digit_of(characters[at]) == digits[at] }
  } else {
    characters.size != code_size or any at in 0..code_size { digit_of(characters[at]) is none }
  }

  if characters.size != code_size { return none }

  var digits: Digits = [0; code_size]
  for at in 0..code_size { digits[at] = try digit_of(characters[at]) }
  digits
}

pub spec fn with_dashes(characters: [u8]) -> [u8] {
  if characters.size == code_size {
    characters[..3] + "-" + characters[3..6] + "-" + characters[6..]
  } else {
    characters
  }
}

// Writes nine characters in groups of three, as a code is shown to people. Too few or too many get
// no dashes, since their groups aren't known.
pub fn grouped(characters: [u8]) -> Text {
  require characters.is_ascii()  // `speech.hear` refuses any other character.

  claim result == with_dashes(characters)

  text = characters.utf8() else panic("ASCII is UTF-8")
  if characters.size == code_size { "{text[..3]}-{text[3..6]}-{text[6..]}" } else { text }
}

// Writes a code with no dashes, as the store's order system takes it.
pub fn ungrouped(code: Code) -> Text {
  require code.is_ascii()

  claim result == code[..]

  code.utf8() else panic("ASCII is UTF-8")
}
