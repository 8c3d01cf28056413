// Every word is written out again here, in another arrangement, so that a slip in the program's
// tables can't pass. The words go through `speech.hear`, as a customer's do.
import ./helpers { code }
import ./speech

const characters: Str = "0123456789ABCDEFGHIJKLMNOPQRSTUVWXYZ"

// There's one for each of those characters, in order.
const radio_words: [Str; 36] = [
  "zero", "one", "two", "three", "four", "five", "six", "seven", "eight", "nine", "Alpha", "Bravo",
  "Charlie", "Delta", "Echo", "Foxtrot", "Golf", "Hotel", "India", "Juliet", "Kilo", "Lima", "Mike",
  "November", "Oscar", "Papa", "Quebec", "Romeo", "Sierra", "Tango", "Uniform", "Victor", "Whiskey",
  "X-ray", "Yankee", "Zulu",
]

const other_words: List<(Text, u8)> = [
  ("alfa", 'A'),
  ("juliett", 'J'),
  ("whisky", 'W'),
  ("xray", 'X'),
  ("niner", '9'),
  ("nought", '0'),
  ("naught", '0'),
  ("ay", 'A'),
  ("bee", 'B'),
  ("cee", 'C'),
  ("see", 'C'),
  ("dee", 'D'),
  ("eff", 'F'),
  ("gee", 'G'),
  ("aitch", 'H'),
  ("haitch", 'H'),
  ("eye", 'I'),
  ("jay", 'J'),
  ("kay", 'K'),
  ("el", 'L'),
  ("ell", 'L'),
  ("em", 'M'),
  ("en", 'N'),
  ("oh", '0'),
  ("pee", 'P'),
  ("cue", 'Q'),
  ("queue", 'Q'),
  ("are", 'R'),
  ("ess", 'S'),
  ("tee", 'T'),
  ("tea", 'T'),
  ("you", 'U'),
  ("vee", 'V'),
  ("double u", 'W'),
  ("double you", 'W'),
  ("ex", 'X'),
  ("why", 'Y'),
  ("zee", 'Z'),
  ("zed", 'Z'),
]

const number_words: List<(Text, Int)> = [
  ("ten", 10),
  ("eleven", 11),
  ("twelve", 12),
  ("thirteen", 13),
  ("fourteen", 14),
  ("fifteen", 15),
  ("sixteen", 16),
  ("seventeen", 17),
  ("eighteen", 18),
  ("nineteen", 19),
  ("twenty", 20),
  ("thirty", 30),
  ("forty", 40),
  ("fifty", 50),
  ("sixty", 60),
  ("seventy", 70),
  ("eighty", 80),
  ("ninety", 90),
]

test "every digit's name and NATO word is heard as its character, and said for it" {
  at = each(0..36)
  heard_as = characters.replace("O", "0")[at]
  expect speech.hear("2MN 318 TK {radio_words[at]}") == code("2MN318TK{Char(heard_as)}")
  expect word_for(characters[at]) == radio_words[at]
}

test "every other name is heard as its character" {
  (word, character) = other_words[each(0..other_words.size)]
  expect speech.hear("2MN 318 TK {word}") == code("2MN318TK{Char(character)}")
}

test "no further word names a character" {
  for (_, words) in character_words {
    for word in words.words() {
      expect radio_words.has(word) or other_words.any(entry => entry.0 == word)
    }
  }
}

test "every number from ten to ninety nine is heard as its digits" {
  (word, number) = number_words[each(0..number_words.size)]
  expect speech.hear("2MN 318 T {word}") == code("2MN318T{number}")
  for unit in 0..=9 {
    if number >= 20 and unit > 0 {
      expect speech.hear("2MN 318 T {word} {radio_words[unit]}") == code("2MN318T{number + unit}")
    } else {
      expect speech.hear("2MN 318 {word} {radio_words[unit]}") == code("2MN318{number}{unit}")
    }
  }
}

test "a NATO word confirms its own letter, and contradicts every other" {
  letter = characters[each(10..36)]
  for word in radio_words[10..] {
    said = "2MN 318 TK {Char(letter)}"
    if word[0] == letter {
      expect speech.hear("{said} as in {word}") == speech.hear(said)
    } else {
      expect speech.hear("{said} as in {word}") fails :conflicting_example(_, _)
    }
  }
}

data Phrase { said: Text, meaning: Text }

// Every word above, and every other form that speech can take.
fn all_phrases() -> List<Phrase> {
  var phrases: List<(Text, Text)> = [
    ("double 7", "77"),
    ("triple B", "BBB"),
    ("treble 2", "222"),
    ("B as in boy", "B"),
    ("B for boy", "B"),
    ("B like boy", "B"),
    ("sixty-one", "61"),
    ("dash", ""),
    ("hyphen", ""),
  ]
  for at, word in radio_words {
    phrases.push((word, "{Char(characters[at])}".replace("O", "0")))
  }

  for (word, character) in other_words { phrases.push((word, "{Char(character)}")) }
  for (word, number) in number_words { phrases.push((word, "{number}")) }
  phrases.map(((said, meaning)) => Phrase { said, meaning })
}

// Nine characters make a code, and any other number is refused with what was heard.
fn expect_heard_as(said: Str, meaning: Str) {
  heard = speech.hear(said) catch unclear {
    expect unclear is :wrong_size(text) and text.replace("O", "0") == meaning
    expect meaning.size != 9
    return
  }

  expect heard.utf8() == meaning
}

test "a phrase means the same, however many characters come before and after it" {
  phrases = all_phrases()
  phrase = phrases[each(0..phrases.size)]
  for before_size in 0..=9 {
    for after_size in 0..=9 - before_size {
      before = "2".repeat(before_size)
      after = "8".repeat(after_size)
      said = "{before} {phrase.said} {after}"

      // Three groups of three are a written code, whatever they spell.
      groups = said.replace("-", " ").upper_ascii().words().map(group => copy group)
      if groups.map(group => group.size) == [3, 3, 3] {
        expect_heard_as(said, groups.join("").replace("O", "0"))
      } else {
        expect_heard_as(said, before + phrase.meaning + after)
      }
    }
  }
}

test "phrases with a pause between them each keep their own meaning" {
  // "X" and "RAY" would be one word without the pause.
  phrases = all_phrases() + ["X", "RAY", "5"].map(group => Phrase { said: group, meaning: group })
  pause = each(", ", ",", ". ", "; ", " - ", " \u{2013} ", "\u{2014}")
  for first in phrases {
    for second in phrases {
      expect_heard_as("2 {first.said}{pause}{second.said}", "2{first.meaning}{second.meaning}")
    }
  }
}
