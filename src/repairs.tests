import time { Date }
import ./alphabet { Digit }
import ./codes { Position, Sequence, Warehouse }
import ./helpers { code, code_of, date, hearable, widest_store }
import ./model
import ./questions

type Day = Int where 0 <= it <= 29_790
type Pick = Int where 0 <= it < 36  // An index into `hearable`.

// An order whose date is drawn from the whole range.
data Sample { day: Day, warehouse: Warehouse, sequence: Sequence }

fn Sample.code(self) -> Code {
  day = Date.from_day_number(codes.first_date.day_number() + @day)
  codes.encode(Order { date: day, warehouse: @warehouse, sequence: @sequence })
}

// The guesses that suppose just one wrong character or one swap.
fn single_slip_guesses(heard: Code) -> List<Code> {
  usual_guesses_for(heard, widest_store())
    .filter(guess => guess.slip.is_single())
    .map(guess => guess.code)
}

test "each wrong character in one code is repaired, and no other single slip explains it" {
  issued = code("2MN-318-TKB")
  var heard = copy issued
  heard[each(0..9)] = hearable[each(0..hearable.size)]
  if heard != issued { expect single_slip_guesses(heard) == [issued] }
}

test "a wrong character in any code is repaired, and no other single slip explains it" (
  sample: Sample,
  at: Position,
  digit: Digit,
) {
  var heard = sample.code()
  heard[at] = alphabet.character_of(digit)
  if heard != sample.code() { expect single_slip_guesses(heard) == [sample.code()] }
}

test "a swap is repaired, and no other single slip explains it" (sample: Sample) {
  for at in 0..8 {
    var heard = sample.code()
    heard.swap(at, at + 1)
    if heard != sample.code() { expect single_slip_guesses(heard) == [sample.code()] }
  }
}

test "two missed characters are filled in" (sample: Sample, i: Position, j: Position) {
  var heard = sample.code()
  heard[i] = '?'
  heard[j] = '?'
  expect usual_guesses_for(heard, widest_store())[0].code == sample.code()
}

test "an impossible order isn't offered" {
  heard = code("2MN-318-TKD")
  store = widest_store()
  expect usual_guesses_for(heard, store)[0].code == code("2MN-318-TKB")
  for narrower in [
    Store { ..store, today: date("2027-01-06") },
    Store { ..store, since: date("2027-01-08") },
    Store { ..store, warehouses: [2, 4] },
  ] {
    expect usual_guesses_for(heard, narrower).all(guess => guess.code != code("2MN-318-TKB"))
  }
}

fn expect_guesses_match_model(heard: Code) {
  guesses = usual_guesses_for(heard, widest_store())
  expected = model.usual_repairs_of(heard)
  expect Map.of(guesses, guess => (guess.code, guess.likelihood)) == expected
  expect guesses.size == expected.size
  expect guesses.map(guess => guess.likelihood).reversed().is_sorted()
  if questions.position_for_usual_guesses(heard, guesses) is some(asked) {
    for at in 0..9 {
      if guesses[0].code[at] != heard[at] {
        expect model.doubt(asked, heard, expected) >= model.doubt(at, heard, expected)
      }
    }
  }
}

test "every usual guess is offered once, likeliest first" (digits: [Digit; 9]) {
  set_time_limit(120s)
  expect_guesses_match_model(code_of(digits))
}

test "the usual guesses match the model after any two changes to a real code" (
  sample: Sample,
  changes: [(Position, Pick); 2],
) {
  set_time_limit(120s)
  var heard = sample.code()
  for (at, pick) in changes { heard[at] = hearable[pick] }
  expect_guesses_match_model(heard)
}

test "the usual guesses match the model after a swap, even of two confusable characters" {
  var heard = code("2MN-318-TKB")
  at = each(0..8)
  heard.swap(at, at + 1)
  expect_guesses_match_model(heard)
}

test "in a tie on one date, the higher sequence number comes first" {
  guesses =
    usual_guesses_for(code("2MN-38Z-3EZ"), Store { ..widest_store(), today: date("2027-01-07") })
  expect guesses.map(guess => guess.order.sequence) == [8466, 8094]
  expect guesses[0].likelihood == guesses[1].likelihood
  expect guesses[0].order.date == guesses[1].order.date
}
