import ./helpers { code, hearable }
import ./model

expect likeness('B', 'D') == :sounds_alike
expect likeness('D', 'B') == :sounds_alike
expect likeness('I', '1') == :looks_alike
expect likeness('3', 'E') == :sounds_similar
expect likeness('?', 'E') == :missed
expect likeness('4', 'M') == :unrelated

test "every pair of characters is as confusable as the model says" {
  for heard in hearable.bytes {
    for meant in hearable.bytes {
      expect is_confusable(heard, meant) == (heard != meant and model.chance(heard, meant) > 1)
      if heard != meant {
        expect likeness(heard, meant).chance == model.chance(heard, meant)
      }
    }
  }
}

fn slip_in(heard: Str) -> Slip? { usual_between(code(heard), code("2MN-318-TKB")) }

expect slip_in("2MN-318-TK4") == :wrong(8)
expect slip_in("2NM-318-TKB") == :swapped(1, 2)
expect slip_in("2M3-N18-TKB") == :swapped(2, 3)
expect slip_in("NM2-318-TKB") is none  // Only neighbors are swapped.
expect slip_in("2NN-318-TKD") == :two_wrong(1, 8)
expect slip_in(each("2MN-318-TKB", "2NN-318-TK4", "2MN-714-TKB", "2NN-31A-TKD")) is none

test "slips are ranked from a common mishearing down to two faint ones" {
  ranked = [
    "2MN-318-TKD", "2MN-318-TK8", "2MN-138-TKB", "2MN-318-TKG", "2NN-318-TKD", "2MN-318-TK4",
    "2MN-E18-TKG",
  ]
  likelihoods = ranked.map(heard => {
    slip = slip_in(heard) else panic("each one gets a usual guess")
    slip.likelihood(code(heard), code("2MN-318-TKB"))
  })

  for at in 1..likelihoods.size { expect likelihoods[at - 1] > likelihoods[at] }
}

test "of two accounts of one code, the one with the earlier swap is given" {
  expect two_between(code("2MN-313-TKB"), code("2MN-131-TKB")) == :swapped_and_wrong(3, 5)
}

test "two slips can't share a position, and three are too many" {
  heard = each("MN2-318-TKB", "444-318-TKB", "M2N-318-T44", "M2N-138-TK4")
  expect two_between(code(heard), code("2MN-318-TKB")) is none
}
