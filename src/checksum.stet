// The checksum. A code is correct if two weighted sums of its digits are both multiples of 31.
part proofs/checksum

import ./alphabet { Digit, base }

pub type Payload = [Digit; 7]
pub type Digits = [Digit; 9]
type Weights = [Digit; 9]

// The payload's weights are 7 to 13, and their squares modulo 31. Most runs of weights would catch
// two wrong digits. This one also gives every wrong digit and every swap of neighbors its own
// effect on the sums, so that one such slip is never mistaken for another.
//
// A check digit weighs 30, which is -1 modulo 31, so it cancels the rest of its sum.
const first_weights: Weights = [7, 8, 9, 10, 11, 12, 13, 30, 0]
const second_weights: Weights = [18, 2, 19, 7, 28, 20, 14, 0, 30]

fn weighted_sum(weights: Weights, digits: Digits) -> Int {
  weights[0] * digits[0]
    + weights[1] * digits[1]
    + weights[2] * digits[2]
    + weights[3] * digits[3]
    + weights[4] * digits[4]
    + weights[5] * digits[5]
    + weights[6] * digits[6]
    + weights[7] * digits[7]
    + weights[8] * digits[8]
}

pub fn is_correct(digits: Digits) -> Bool {
  weighted_sum(first_weights, digits) % base == 0
    and weighted_sum(second_weights, digits) % base == 0
}

pub fn with_checks(payload: Payload) -> Digits {
  claim is_correct(result)
  claim every at in 0..7 { result[at] == payload[at] }

  [a, b, c, d, e, f, g] = payload
  unchecked: Digits = [a, b, c, d, e, f, g, 0, 0]
  first_check = weighted_sum(first_weights, unchecked) % base
  second_check = weighted_sum(second_weights, unchecked) % base
  [a, b, c, d, e, f, g, first_check, second_check]
}

expect with_checks([1, 0, 0, 0, 0, 0, 2]) == [1, 0, 0, 0, 0, 0, 2, 2, 15]
expect not is_correct([0, 1, 0, 0, 0, 0, 2, 2, 15])
