// The characters that codes are written in, which are the digits of base 31.

// The checksum needs a prime base. I, L, O and Q are left out because they look like 1 and 0, and U
// so that "double U" can only mean W.
pub const characters: Str = "0123456789ABCDEFGHJKMNPRSTVWXYZ"
pub const base = 31

pub type Digit = Int where 0 <= it < base

pub fn character_of(digit: Digit) -> u8 {
  claim digit_of(result) == digit

  characters[digit]
}

pub fn digit_of(character: u8) -> Digit? {
  claim if result is some(digit) { characters[digit] == character }

  Digit.of(try characters.bytes.find(character))
}

expect characters.size == base
expect digit_of('Z') == 30
expect digit_of(each('I', 'L', 'O', 'Q', 'U', 'a', '-')) is none
