// The ways that a code gets garbled, and how likely each one is.
part proofs/slips

import ./codes { Code, Heard, Position, code_size }
import ./speech

// A chance is out of 10,000. These are estimates and not measurements, so they're only used for
// ranking, and are never shown.
const certain = 10_000
const swap_chance = 50

pub table Likeness | chance: Int {
  missed           | certain
  sounds_alike     | 200
  looks_alike      | 100
  sounds_similar   | 30
  unrelated        | 1
}

// The table of confusable characters. Any two in one group may be taken for each other, and the
// first row that has them together counts.
const confusables: [(Likeness, Str); 3] = [
  (:sounds_alike, "BD BP BV DT PT CZ GJ JK AJ AK MN FS SX A8 H8 59 IY QU Q2 U2 UW"),
  (:looks_alike, "0DQ 1IL 17 2Z 38 5S 6G 8B CG EF PR UV VW VY"),
  (:sounds_similar, "BCDEGPTVZ3 AHJK8 FSX LMN 6X IY59 IR 19"),
]

pub fn likeness(heard: u8, meant: u8) -> Likeness {
  if heard == speech.missed { return :missed }

  for (kind, groups) in confusables {
    if groups.words().any(group => group.bytes.has(heard) and group.bytes.has(meant)) {
      return kind
    }
  }

  :unrelated
}

pub fn is_confusable(heard: u8, meant: u8) -> Bool {
  heard != meant and likeness(heard, meant) is not :unrelated
}

pub type Slip =
  | wrong(Position)
  | swapped(Position, Position)
  | two_wrong(Position, Position)
  | swapped_and_wrong(left: Position, wrong: Position)
  | two_swaps(first_left: Position, second_left: Position)
  | dropped(Position)  // This counts in the code that was meant.
  | extra(Size)        // This counts in what was heard.

pub fn Slip.is_single(self) -> Bool { self is :wrong(_) | :swapped(_, _) }

// The result is out of `certain` squared, so that it can be the product of two chances.
pub fn Slip.likelihood(self, heard: Heard, meant: Code) -> Int {
  match self {
    :wrong(at) => likeness(heard[at], meant[at]).chance * certain
    :swapped(_, _) => swap_chance * certain
    :two_wrong(i, j) => likeness(heard[i], meant[i]).chance * likeness(heard[j], meant[j]).chance
    :swapped_and_wrong(_, at) => swap_chance * likeness(heard[at], meant[at]).chance
    :two_swaps(_, _) => swap_chance * swap_chance
    :dropped(_) | :extra(_) => 1  // These rank equally, and never compete with another kind.
  }
}

// Returns the slip that a usual guess would suppose, or none if no such slip fits. Changing any two
// places can make any code pass the check, so two wrong characters only count if both are
// confusable.
pub fn usual_between(heard: Heard, meant: Code) -> Slip? {
  claim is_one_slip(heard, meant) == (result is some(slip) and slip.is_single())
  claim if result is some(slip) { explains(slip, heard, meant) }

  if heard.size != code_size { return none }

  match differences(heard, meant) {
    [at] => :wrong(at)
    [i, j] if are_swapped(heard, meant, i, j) => :swapped(i, j)
    [i, j] if is_confusable(heard[i], meant[i]) and is_confusable(heard[j], meant[j]) =>
      :two_wrong(i, j)
    else => none
  }
}

// Returns the slip that a wider guess would suppose, or none if no such slip fits.
pub fn wider_between(heard: Heard, meant: Code) -> Slip? {
  claim if is_wider_slip(heard, meant) { result is not none }
  claim if result is some(slip) { explains(slip, heard, meant) }

  if heard.size == code_size { return two_between(heard, meant) }
  if extra_position(meant, heard) is some(at) { return :dropped(at) }
  :extra(try extra_position(heard, meant))
}

// The two agree up to this position, so in a run of equal characters it's the last.
fn extra_position(longer: [u8], shorter: [u8]) -> Size? {
  claim if result is some(last) { is_extra_at(longer, shorter, last) }
  claim every extra in 0..longer.size {
    if is_extra_at(longer, shorter, extra) { result is some(last) and extra <= last }
  }

  if longer.size != shorter.size + 1 { return none }

  var at = 0
  while at < shorter.size and longer[at] == shorter[at] { at += 1 }
  if longer[at + 1..] == shorter[at..] { at } else { none }
}

// Returns any two slips that share no position, however unlikely.
fn two_between(heard: Heard, meant: Code) -> Slip? {
  require heard.size == code_size

  claim if is_two_slips(heard, meant) { result is not none }
  claim if result is some(slip) { explains(slip, heard, meant) }

  match differences(heard, meant) {
    [i, j] => :two_wrong(i, j)
    // Both of the next two fit ABA for BAB, and the earlier swap is the one to give.
    [i, j, k] if are_swapped(heard, meant, i, j) => :swapped_and_wrong(i, k)
    [i, j, k] if are_swapped(heard, meant, j, k) => :swapped_and_wrong(j, i)
    [i, j, k, l] if are_swapped(heard, meant, i, j) and are_swapped(heard, meant, k, l) =>
      :two_swaps(i, k)
    else => none
  }
}

fn are_swapped(heard: Heard, meant: Code, i: Position, j: Position) -> Bool {
  j == i + 1 and heard[i] == meant[j] and heard[j] == meant[i]
}

// A position with nothing heard counts as differing.
pub fn differences(heard: Heard, meant: Code) -> List<Position> {
  claim every at in result { heard.get(at) != meant[at] }
  claim every at in 0..code_size { heard.get(at) == meant[at] or result.has(at) }
  claim every i, at in result {
    every later in result[i + 1..] { at < later }
  }

  var positions = List<Position>()
  for at in 0..code_size {
    if heard.get(at) != meant[at] { positions.push(at) }
  }

  positions
}

// The rest of this file defines the slips for claims, and never runs.

// One character is wrong, or two unequal neighbors are swapped.
pub spec fn is_one_slip(heard: Heard, meant: Code) -> Bool {
  any at in 0..code_size {
    is_wrong_at(heard, meant, at) or is_swapped_at(heard, meant, at)
  }
}

pub spec fn is_wider_slip(heard: Heard, meant: Code) -> Bool {
  is_two_slips(heard, meant) or is_dropped_or_extra(heard, meant)
}

pub spec fn is_two_slips(heard: Heard, meant: Code) -> Bool {
  any slip: Slip {
    slip is :two_wrong(_, _) | :swapped_and_wrong(_, _) | :two_swaps(_, _)
      and explains(slip, heard, meant)
  }
}

pub spec fn is_dropped_or_extra(heard: Heard, meant: Code) -> Bool {
  any at in 0..code_size + 1 {
    is_extra_at(meant, heard, at) or is_extra_at(heard, meant, at)
  }
}

pub spec fn changes_at_most_two(slip: Slip) -> Bool {
  slip is :wrong(_) | :swapped(_, _) | :two_wrong(_, _)
}

// This slip is the whole difference between the codes.
pub spec fn explains(slip: Slip, heard: Heard, meant: Code) -> Bool {
  match slip {
    :wrong(at) => is_wrong_at(heard, meant, at)
    :swapped(i, j) => j == i + 1 and is_swapped_at(heard, meant, i)
    :two_wrong(i, j) => is_wrong_at_both(heard, meant, i, j)
    :swapped_and_wrong(left, wrong) => has_swap_at(heard, meant, left)
      and not (left <= wrong <= left + 1)
      and every at in 0..code_size {
        (heard[at] != meant[at]) == (left <= at <= left + 1 or at == wrong)
      }
    :two_swaps(i, j) => i + 1 < j
      and has_swap_at(heard, meant, i)
      and has_swap_at(heard, meant, j)
      and every at in 0..code_size {
        (heard[at] != meant[at]) == (i <= at <= i + 1 or j <= at <= j + 1)
      }
    :dropped(at) => is_extra_at(meant, heard, at)
    :extra(at) => is_extra_at(heard, meant, at)
  }
}

pub spec fn is_wrong_at(heard: Heard, meant: Code, wrong: Position) -> Bool {
  heard.size == code_size and every at in 0..code_size { (heard[at] != meant[at]) == (at == wrong) }
}

pub spec fn is_wrong_at_both(heard: Heard, meant: Code, i: Position, j: Position) -> Bool {
  heard.size == code_size
    and i < j
    and every at in 0..code_size { (heard[at] != meant[at]) == (at == i or at == j) }
}

pub spec fn is_swapped_at(heard: Heard, meant: Code, left: Position) -> Bool {
  left + 1 < code_size
    and is_wrong_at_both(heard, meant, left, left + 1)
    and heard[left] == meant[left + 1]
    and heard[left + 1] == meant[left]
}

spec fn has_swap_at(heard: Heard, meant: Code, left: Position) -> Bool {
  heard.size == code_size
    and left + 1 < code_size
    and heard[left] == meant[left + 1]
    and heard[left + 1] == meant[left]
}

// Without this character, the longer one would be the shorter.
spec fn is_extra_at(longer: [u8], shorter: [u8], extra: Int) -> Bool {
  longer.size == shorter.size + 1
    and 0 <= extra < longer.size
    and (every at in 0..extra { longer[at] == shorter[at] })
    and every at in extra..shorter.size { longer[at + 1] == shorter[at] }
}
