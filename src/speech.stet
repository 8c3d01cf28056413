// Turns what a customer said, as the agent typed it, into the nine characters of a code.
import ./codes { Code, code_size }

// Stands for a character that the agent didn't catch.
pub const missed: u8 = '?'

pub type Unclear = bad_character(Char) | wrong_size(heard: Text)

pub fn hear(said: Str) -> Code {
  heard = words_of(said).join("")
  if heard.size != code_size { fail Unclear.wrong_size(heard) }

  var code: Code = [0; code_size]
  for at in 0..code_size { code[at] = zero_for_oh(heard[at]) }
  code
}

// "Oh" is an everyday name for zero. I, L, Q and U aren't in the alphabet either, but what they
// stand for is a guess, so they're left to fail the check.
fn zero_for_oh(character: u8) -> u8 {
  if character == 'O' { '0' } else { character }
}

// Splits at spaces, dashes and other punctuation, and returns the words in capitals.
fn words_of(said: Str) -> List<Text> {
  var spaced = ""
  for character in said.chars {
    if character is 'a'..='z' | 'A'..='Z' | '0'..='9' or character == Char(missed) {
      spaced.push_char(character)
    } else if is_separator(character) {
      spaced.push(' ')
    } else {
      fail Unclear.bad_character(character)
    }
  }

  spaced.upper_ascii().words().map(word => copy word)
}

// Pasted text may have no-break spaces and typographic dashes.
fn is_separator(character: Char) -> Bool {
  character.is_space() or character is '-' | ',' | '.' | ';' | '\u{a0}' | '\u{2010}'..='\u{2014}'
}
