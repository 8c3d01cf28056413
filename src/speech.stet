// Turns what a customer said, as the agent typed it, into the characters of a code.
import ./codes { code_size }
import ./proofs/shown_codes
import ./vocabulary

// Stands for a character that the agent didn't catch.
pub const missed: u8 = '?'

pub type Unclear =
  | bad_character(Char)
  | unknown_word(Text)
  | nothing_to_repeat   // "Double" or "triple" isn't followed by one character.
  | incomplete_example  // "As in" has nothing before it, or nothing after it.
  | conflicting_example(character: u8, example: Text)
  | wrong_size(heard: Text)

// The text is in capitals.
type Word { text: Text, follows_pause: Bool }

// With `allows_miscount`, eight or ten characters are let through as well as nine.
pub fn hear(said: Str, allows_miscount: Bool = false) -> List<u8> {
  words = words_of(said)
  heard = if is_as_printed(words) {
    words.map(word => word.text).join("")
  } else {
    transcribe(words, allows_miscount)
  }

  if not is_allowed_size(heard.size, allows_miscount) { fail Unclear.wrong_size(heard) }
  heard.bytes.map(zero_for_oh)
}

// Returns the words with which to read a code back to the customer.
pub fn say(code: [u8]) -> Text {
  claim shown_codes.is_prose(result)

  groups = code.chunks(codes.group_size).map(group => say_group(group))
  proof shown_codes.joined_prose(groups, ", ")
  groups.join(", ")
}

fn say_group(group: [u8]) -> Text {
  claim shown_codes.is_prose(result)

  words = group.map(character => vocabulary.word_for(character))
  proof shown_codes.joined_prose(words, " ")
  words.join(" ")
}

// A code as it's printed may have a group that spells a word, such as TEN or BEE. In any other
// layout, a word that's known is speech.
fn is_as_printed(words: [Word]) -> Bool {
  words.size == 3 and words.all(word => word.text.size == codes.group_size)
}

fn is_allowed_size(size: Int, allows_miscount: Bool) -> Bool {
  if allows_miscount { code_size - 1 <= size <= code_size + 1 } else { size == code_size }
}

fn transcribe(words: [Word], allows_miscount: Bool = false) -> Text {
  typed = words.sum(word => word.text.size)
  var listener = Listener { words, may_be_all_written: is_allowed_size(typed, allows_miscount) }
  while not listener.words.is_empty() { listener.hear_phrase() }
  listener.heard
}

// Holds the words that remain, and the characters that the earlier ones stood for.
type Listener { words: [Word], may_be_all_written: Bool, heard: Text = "" }

fn Listener.hear_phrase(edit self) {
  if @accept(["DASH"]) or @accept(["HYPHEN"]) { return }

  if @accept(["AS", "IN"]) or @accept(["FOR"]) or @accept(["LIKE"]) {
    @hear_example()
  } else if @next_character() is some(character) {
    @heard.push_char(Char(character))
  } else if @accept(["DOUBLE"]) {
    @hear_repeated(2)
  } else if @accept(["TRIPLE"]) or @accept(["TREBLE"]) {
    @hear_repeated(3)
  } else if @next_number() is some(number) {
    @heard.add_int(number)
  } else {
    @hear_written_group()
  }
}

// An example only confirms the character before it. If they disagree, choosing one would be a guess
// that could end up labeled as valid.
fn Listener.hear_example(edit self) {
  character = @heard.bytes.last() else fail Unclear.incomplete_example
  example = @words.first()?.text else fail Unclear.incomplete_example
  named = @next_character() else @next_word()[0]
  if example[0] != character and zero_for_oh(named) != zero_for_oh(character) {
    fail Unclear.conflicting_example(character, example)
  }
}

fn Listener.hear_repeated(edit self, times: Int) {
  character = @next_character() else fail Unclear.nothing_to_repeat
  for _ in 0..times { @heard.push_char(Char(character)) }
}

// A run of letters that's longer than a group is more likely a mistyped word than part of a code,
// unless the whole code is written out.
fn Listener.hear_written_group(edit self) {
  word = @next_word()
  is_long_word = word.size > codes.group_size and word.bytes.all(byte => byte.is_letter())
  if is_long_word and not @may_be_all_written { fail Unclear.unknown_word(word) }

  @heard.add(word)
}

fn Listener.next_character(edit self) -> u8? {
  if @accept(["DOUBLE", "U"]) or @accept(["DOUBLE", "YOU"]) { return 'W' }
  if @continues_at(1) and @accept(["X", "RAY"]) { return 'X' }

  word = try @words.first()?.text
  character = if word.size == 1 { word[0] } else { try vocabulary.character_named(word) }
  @skip(1)
  character
}

// Takes a number from "ten" to "ninety nine".
fn Listener.next_number(edit self) -> Int? {
  number = try vocabulary.number_named(try @words.first()?.text)
  @skip(1)
  if number >= 20
      and @continues_at(0)
      and vocabulary.character_named(@words[0].text) is some(unit)
      and unit is '1'..='9' {
    @skip(1)
    return number + Int(unit - '0')
  }

  number
}

// There's a word here, with no pause before it.
fn Listener.continues_at(self, at: Size) -> Bool {
  at < @words.size and not @words[at].follows_pause
}

fn Listener.next_word(edit self) -> Text {
  word = @words[0].text
  @skip(1)
  word
}

// Takes these words if they come next.
fn Listener.accept(edit self, phrase: [Str]) -> Bool {
  for at, expected in phrase {
    if at >= @words.size or @words[at].text != expected { return false }
  }

  @skip(phrase.size)
  true
}

fn Listener.skip(edit self, count: Size) { @words = @words[count..] }

// "Oh" is an everyday name for zero. I, L, Q and U aren't in the alphabet either, but what they
// stand for is a guess, so they're left to fail the check.
fn zero_for_oh(character: u8) -> u8 {
  if character == 'O' { '0' } else { character }
}

// Splits at spaces, dashes and other punctuation.
fn words_of(said: Str) -> List<Word> {
  var plain = ""
  for character in said.chars { plain.push_char(plain_form(character)) }

  // A dash beside a space is a pause, while one as in "twenty-five" is a hyphen.
  marked = plain.upper_ascii().replace(" -", ",").replace("- ", ",").replace("-", " ")
  var words = List<Word>()
  for clause in marked.split(',') {
    for at, text in clause.words().list() { words.push(Word { text, follows_pause: at == 0 }) }
  }

  words
}

// Turns a separator into a space, a dash or a comma. Pasted text may have no-break spaces and
// typographic dashes.
fn plain_form(character: Char) -> Char {
  if character.is_space() { return ' ' }
  if character == Char(missed) { return character }

  match character {
    'a'..='z' | 'A'..='Z' | '0'..='9' => character
    '-' | '\u{2010}'..='\u{2013}' => '-'
    ',' | '.' | ';' | '\u{2014}' => ','
    else => fail Unclear.bad_character(character)
  }
}
