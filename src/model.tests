// A slow, plain account of which slips get a guess and how likely they are. It calls none of the
// program's functions and reads none of its tables, so that one mistake can't change both.
import ./codes { Code }

const alphabet: Str = "0123456789ABCDEFGHJKMNPRSTVWXYZ"

// Each character, with those that sound like it, look like it, and sound a little like it.
const confusions: [(u8, Str, Str, Str); 35] = [
  ('0', "", "DQ", ""),
  ('1', "", "7IL", "9"),
  ('2', "QU", "Z", ""),
  ('3', "", "8", "BCDEGPTVZ"),
  ('4', "", "", ""),
  ('5', "9", "S", "IY"),
  ('6', "", "G", "X"),
  ('7', "", "1", ""),
  ('8', "AH", "3B", "JK"),
  ('9', "5", "", "1IY"),
  ('A', "8JK", "", "H"),
  ('B', "DPV", "8", "3CEGTZ"),
  ('C', "Z", "G", "3BDEPTV"),
  ('D', "BT", "0Q", "3CEGPVZ"),
  ('E', "", "F", "3BCDGPTVZ"),
  ('F', "S", "E", "X"),
  ('G', "J", "6C", "3BDEPTVZ"),
  ('H', "8", "", "AJK"),
  ('I', "Y", "1L", "59R"),
  ('J', "AGK", "", "8H"),
  ('K', "AJ", "", "8H"),
  ('L', "", "1I", "MN"),
  ('M', "N", "", "L"),
  ('N', "M", "", "L"),
  ('P', "BT", "R", "3CDEGVZ"),
  ('Q', "2U", "0D", ""),
  ('R', "", "P", "I"),
  ('S', "FX", "5", ""),
  ('T', "DP", "", "3BCEGVZ"),
  ('U', "2QW", "V", ""),
  ('V', "B", "UWY", "3CDEGPTZ"),
  ('W', "U", "V", ""),
  ('X', "S", "", "6F"),
  ('Y', "I", "V", "59"),
  ('Z', "C", "2", "3BDEGPTV"),
]

// The chance, out of 10,000, that one character is taken for a different one.
pub fn chance(heard: u8, meant: u8) -> Int {
  if heard == '?' { return 10_000 }

  (_, by_ear, by_eye, faintly) =
    confusions.first_where(row => row.0 == heard) else panic("not a character that can be heard")
  if by_ear.has(meant) { return 200 }
  if by_eye.has(meant) { return 100 }
  if faintly.has(meant) { 30 } else { 1 }
}

// Returns none unless a usual guess could turn one code into the other.
pub fn usual_likelihood(heard: Code, meant: Code) -> Int? {
  for at in 0..8 {
    var swapped = copy heard
    swapped.swap(at, at + 1)
    if swapped == meant and swapped != heard { return 50 * 10_000 }
  }

  var chances = List<Int>()
  for at in 0..9 {
    if heard[at] != meant[at] { chances.push(chance(heard[at], meant[at])) }
  }

  match chances {
    [only] => only * 10_000
    [first, second] if first > 1 and second > 1 => first * second
    else => none
  }
}

// Works out the check characters as README.md describes them.
pub fn passes_check(code: Code) -> Bool {
  var first = 0, second = 0
  for at in 0..7 {
    digit = alphabet.bytes.find(code[at]) else return false
    first += (7 + at) * digit
    second += (7 + at) * (7 + at) * digit
  }

  code[7] == alphabet[first % 31] and code[8] == alphabet[second % 31]
}

// Tries every two characters in every two places, and returns each repair with its likelihood.
pub fn usual_repairs_of(heard: Code) -> Map<Code, Int> {
  var found = Map<Code, Int>()
  for i in 0..9 {
    for j in 0..i {
      var meant = heard
      for pair in 0..31 * 31 {
        meant[i] = alphabet[pair / 31]
        meant[j] = alphabet[pair % 31]
        if passes_check(meant) and usual_likelihood(heard, meant) is some(weight) {
          found[meant] = weight
        }
      }
    }
  }

  found
}

// The total likelihood of the repairs that change a position.
pub fn doubt(at: Int, heard: [u8], repairs: Map<Code, Int>) -> Int {
  var total = 0
  for meant, weight in repairs {
    if meant[at] != heard[at] { total += weight }
  }

  total
}

// One way to get from what was heard to a code. A whole account is weighed as in
// `usual_likelihood`.
pub data Account { weight: Int, words: Text, slip_count: Int = 1 }

// One slip, which covers the positions from `start` up to `end`.
data Step { start: Int, end: Int, account: Account }

// Each slip that could be undone on the way to the code, by position, and with a swap first.
fn steps_toward(heard: [u8], meant: Code) -> List<Step> {
  var steps = List<Step>()
  for at in 0..9 {
    if heard[at] == meant[at] { continue }
    if at < 8 and heard[at] == meant[at + 1] and heard[at + 1] == meant[at] {
      words = "characters {at + 1} and {at + 2} were swapped"
      steps.push(Step { start: at, end: at + 2, account: Account { weight: 50, words } })
    }

    var words = "character {at + 1} is {Char(meant[at])}"
    if heard[at] != '?' { words.add(", not {Char(heard[at])}") }
    weight = chance(heard[at], meant[at])
    steps.push(Step { start: at, end: at + 1, account: Account { weight, words } })
  }

  steps
}

fn undo(step: Step, heard: [u8], meant: Code) -> List<u8> {
  concat([heard[..step.start], meant[step.start..step.end], heard[step.end..]])
}

// Tries leaving out each character, from the last to the first.
fn account_of_size(longer: [u8], shorter: [u8], fate: Str) -> Account? {
  for at in reverse 0..longer.size {
    if concat([longer[..at], longer[at + 1..]]) == shorter {
      return Account { weight: 1, words: "character {at + 1}, {Char(longer[at])}, was {fate}" }
    }
  }

  none
}

// Tries every slip, and then every two that share no position.
pub fn account_of(heard: [u8], meant: Code) -> Account? {
  if heard.size < 9 { return account_of_size(meant, heard, "left out") }
  if heard.size > 9 { return account_of_size(heard, meant, "extra") }

  steps = steps_toward(heard, meant)
  for only in steps {
    if undo(only, heard, meant) == meant {
      return Account { ..only.account, weight: only.account.weight * 10_000 }
    }
  }

  for first in steps {
    for second in steps {
      if first.end <= second.start and undo(second, undo(first, heard, meant), meant) == meant {
        return Account {
          weight: first.account.weight * second.account.weight,
          words: "{first.account.words}, and {second.account.words}",
          slip_count: 2,
        }
      }
    }
  }

  none
}
