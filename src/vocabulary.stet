// The English words for characters and numbers. Words are matched in either case.
import ./proofs/shown_codes

// The first word for each character is the one that's hardest to mishear.
const character_words: [(u8, Str); 36] = [
  ('0', "zero nought naught"),
  ('1', "one"),
  ('2', "two"),
  ('3', "three"),
  ('4', "four"),
  ('5', "five"),
  ('6', "six"),
  ('7', "seven"),
  ('8', "eight"),
  ('9', "nine niner"),
  ('A', "Alpha alfa ay"),
  ('B', "Bravo bee"),
  ('C', "Charlie cee see"),
  ('D', "Delta dee"),
  ('E', "Echo"),
  ('F', "Foxtrot eff"),
  ('G', "Golf gee"),
  ('H', "Hotel aitch haitch"),
  ('I', "India eye"),
  ('J', "Juliet juliett jay"),
  ('K', "Kilo kay"),
  ('L', "Lima el ell"),
  ('M', "Mike em"),
  ('N', "November en"),
  ('O', "Oscar oh"),
  ('P', "Papa pee"),
  ('Q', "Quebec cue queue"),
  ('R', "Romeo are"),
  ('S', "Sierra ess"),
  ('T', "Tango tee tea"),
  ('U', "Uniform you"),
  ('V', "Victor vee"),
  ('W', "Whiskey whisky"),
  ('X', "X-ray xray ex"),
  ('Y', "Yankee why"),
  ('Z', "Zulu zee zed"),
]

const teens: [Str; 10] = [
  "ten", "eleven", "twelve", "thirteen", "fourteen", "fifteen", "sixteen", "seventeen", "eighteen",
  "nineteen",
]

const tens: [Str; 8] = [
  "twenty", "thirty", "forty", "fifty", "sixty", "seventy", "eighty", "ninety",
]

// Returns the character that a word such as "seven", "bee" or "Bravo" names.
pub fn character_named(word: Str) -> u8? {
  for (character, words) in character_words {
    if words.words().any(name => name.equals_no_case_ascii(word)) { return character }
  }

  none
}

// Returns the value of a word from "ten" to "nineteen", or from "twenty" to "ninety".
pub fn number_named(word: Str) -> Int? {
  if teens.find_where(name => name.equals_no_case_ascii(word)) is some(at) { return 10 + at }
  if tens.find_where(name => name.equals_no_case_ascii(word)) is some(at) { return 20 + 10 * at }
  none
}

// Returns the word to say over the phone for a digit or a capital letter.
pub fn word_for(character: u8) -> Text {
  claim shown_codes.is_prose(result)

  (_, words) = character_words.first_where(entry => entry.0 == character)
    else panic("not a digit or a capital letter")
  words.cut(' ').0
}

expect character_named(each("BEE", "bravo")) == 'B'
expect character_named("boy") is none
expect number_named("Nineteen") == 19
expect number_named("ninety") == 90
expect word_for('7') == "seven"
expect word_for('Z') == "Zulu"
