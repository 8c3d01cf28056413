import time { Date }
import ./alphabet { Digit }
import ./codes { Position, Sequence, Warehouse }
import ./helpers { code, date, hearable }
import ./model

type Day = Int where 0 <= it <= 29_790
type Pick = Int where 0 <= it < 36  // An index into `hearable`.

// An order whose date is drawn from the whole range.
data Sample { day: Day, warehouse: Warehouse, sequence: Sequence }

fn Sample.code(self) -> Code {
  day = Date.from_day_number(codes.first_date.day_number() + @day)
  codes.encode(Order { date: day, warehouse: @warehouse, sequence: @sequence })
}

// Every order is possible here, so no rival guess is ruled out.
fn widest_store() -> Store {
  warehouses = stores.parse_warehouses("0-30") else panic("that's a valid list")
  Store { since: codes.first_date, today: codes.last_date, warehouses }
}

// The guesses that suppose just one wrong character or one swap.
fn single_slip_guesses(heard: Code) -> List<Code> {
  guesses_for(heard, widest_store())
    .filter(guess => guess.slip.is_single())
    .map(guess => guess.code)
}

test "each wrong character in one code is repaired, and no other single slip explains it" {
  issued = code("2MN-318-TKB")
  var heard = copy issued
  heard[each(0..9)] = hearable[each(0..hearable.size)]
  if heard != issued { expect single_slip_guesses(heard) == [issued] }
}

test "a wrong character in any code is repaired, and no other single slip explains it" (
  sample: Sample,
  at: Position,
  digit: Digit,
) {
  var heard = sample.code()
  heard[at] = alphabet.character_of(digit)
  if heard != sample.code() { expect single_slip_guesses(heard) == [sample.code()] }
}

test "a swap is repaired, and no other single slip explains it" (sample: Sample) {
  for at in 0..8 {
    var heard = sample.code()
    heard.swap(at, at + 1)
    if heard != sample.code() { expect single_slip_guesses(heard) == [sample.code()] }
  }
}

test "two missed characters are filled in" (sample: Sample, i: Position, j: Position) {
  var heard = sample.code()
  heard[i] = '?'
  heard[j] = '?'
  expect guesses_for(heard, widest_store())[0].code == sample.code()
}

test "an impossible order isn't offered" {
  heard = code("2MN-318-TKD")
  store = widest_store()
  expect guesses_for(heard, store)[0].code == code("2MN-318-TKB")
  for narrower in [
    Store { ..store, today: date("2027-01-06") },
    Store { ..store, since: date("2027-01-08") },
    Store { ..store, warehouses: [2, 4] },
  ] {
    expect guesses_for(heard, narrower).all(guess => guess.code != code("2MN-318-TKB"))
  }
}

fn code_of(digits: [Digit; 9]) -> Code {
  code(digits.map(digit => "{Char(alphabet.character_of(digit))}").join(""))
}

fn expect_guesses_match_model(heard: Code) {
  guesses = guesses_for(heard, widest_store())
  expected = model.repairs_of(heard)
  expect Map.of(guesses, guess => (guess.code, guess.likelihood)) == expected
  expect guesses.size == expected.size
  expect guesses.map(guess => guess.likelihood).reversed().is_sorted()
  if position_to_ask(heard, guesses) is some(asked) {
    for at in 0..9 {
      if guesses[0].code[at] != heard[at] {
        expect model.doubt(asked, heard, expected) >= model.doubt(at, heard, expected)
      }
    }
  }
}

test "every plausible code is offered once, likeliest first" (digits: [Digit; 9]) {
  set_time_limit(120s)
  expect_guesses_match_model(code_of(digits))
}

test "the guesses match the model after any two changes to a real code" (
  sample: Sample,
  changes: [(Position, Pick); 2],
) {
  set_time_limit(120s)
  var heard = sample.code()
  for (at, pick) in changes { heard[at] = hearable[pick] }
  expect_guesses_match_model(heard)
}

test "the guesses match the model after a swap, even of two confusable characters" {
  var heard = code("2MN-318-TKB")
  at = each(0..8)
  heard.swap(at, at + 1)
  expect_guesses_match_model(heard)
}

test "the question tells the best guess from all the others" (digits: [Digit; 9]) {
  heard = code_of(digits)
  guesses = guesses_for(heard, widest_store())
  if position_to_ask(heard, guesses) is some(at) {
    expect guesses.count(guess => guess.code[at] == guesses[0].code[at]) == 1
  } else {
    expect guesses.is_empty()
  }
}

test "the question is about the position that most guesses doubt" {
  // Every guess changes the missed character, even if the best one changes another too.
  var heard = code("2MN-318-TK?")
  heard[1] = alphabet.character_of(each(0..31))
  guesses = guesses_for(heard, widest_store())
  if guesses.size > 1 { expect position_to_ask(heard, guesses) == 8 }
}

test "in a tie on one date, the higher sequence number comes first" {
  guesses = guesses_for(code("2MN-38Z-3EZ"), Store { ..widest_store(), today: date("2027-01-07") })
  expect guesses.map(guess => guess.order.sequence) == [8466, 8094]
  expect guesses[0].likelihood == guesses[1].likelihood
  expect guesses[0].order.date == guesses[1].order.date
}
