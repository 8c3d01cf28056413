// The checksum. A code is correct if two weighted sums of its digits are both multiples of 31.
part proofs/checksum

import ./alphabet { Digit, base }

pub type Payload = [Digit; 7]
pub type Digits = [Digit; 9]
type Weights = [Digit; 9]

// The payload's weights are 7 to 13, and their squares modulo 31. Most runs of weights would catch
// two wrong digits. This one also gives every wrong digit and every swap of neighbors its own
// effect on the sums, so that one such slip is never mistaken for another.
//
// A check digit weighs 30, which is -1 modulo 31, so it cancels the rest of its sum.
const first_weights: Weights = [7, 8, 9, 10, 11, 12, 13, 30, 0]
const second_weights: Weights = [18, 2, 19, 7, 28, 20, 14, 0, 30]

fn weighted_sum(weights: Weights, digits: Digits) -> Int {
  weights[0] * digits[0]
    + weights[1] * digits[1]
    + weights[2] * digits[2]
    + weights[3] * digits[3]
    + weights[4] * digits[4]
    + weights[5] * digits[5]
    + weights[6] * digits[6]
    + weights[7] * digits[7]
    + weights[8] * digits[8]
}

pub fn is_correct(digits: Digits) -> Bool {
  weighted_sum(first_weights, digits) % base == 0
    and weighted_sum(second_weights, digits) % base == 0
}

pub fn with_checks(payload: Payload) -> Digits {
  claim is_correct(result)
  claim every at in 0..7 { result[at] == payload[at] }

  [a, b, c, d, e, f, g] = payload
  unchecked: Digits = [a, b, c, d, e, f, g, 0, 0]
  first_check = weighted_sum(first_weights, unchecked) % base
  second_check = weighted_sum(second_weights, unchecked) % base
  [a, b, c, d, e, f, g, first_check, second_check]
}

// Two correct codes can't differ in just two places, or in just one of them.
pub proof fn two_changes_are_caught(a: Digits, b: Digits, i: Int, j: Int) {
  require 0 <= i < j < 9
  require is_correct(a) and is_correct(b)
  require every at in 0..9 { at == i or at == j or a[at] == b[at] }

  claim a[i] == b[i] and a[j] == b[j]

  changes_cancel(first_weights, a, b, i, j)
  changes_cancel(second_weights, a, b, i, j)
  only_zero_solves(
    first_weights[i],
    first_weights[j],
    second_weights[i],
    second_weights[j],
    a[i] - b[i],
    a[j] - b[j],
  )
}

// Nor can they differ by a swap of neighbors and one other digit.
pub proof fn swap_and_change_are_caught(a: Digits, b: Digits, left: Int, other: Int) {
  require 0 <= left < 8 and 0 <= other < 9 and not (left <= other <= left + 1)
  require is_correct(a) and is_correct(b)
  require a[left] == b[left + 1] and a[left + 1] == b[left]
  require every at in 0..9 { left <= at <= left + 1 or at == other or a[at] == b[at] }

  claim a[other] == b[other]

  swap_and_change_cancel(first_weights, a, b, left, other)
  swap_and_change_cancel(second_weights, a, b, left, other)
  only_zero_solves(
    swap_weight(first_weights, left),
    first_weights[other],
    swap_weight(second_weights, left),
    second_weights[other],
    a[left] - b[left],
    a[other] - b[other],
  )
}

// Nor by two swaps that share no position.
pub proof fn two_swaps_are_caught(a: Digits, b: Digits, i: Int, j: Int) {
  require 0 <= i and i + 1 < j < 8
  require is_correct(a) and is_correct(b)
  require a[i] == b[i + 1] and a[i + 1] == b[i] and a[j] == b[j + 1] and a[j + 1] == b[j]
  require every at in 0..9 { i <= at <= i + 1 or j <= at <= j + 1 or a[at] == b[at] }

  claim a[i] == b[i]

  swaps_cancel(first_weights, a, b, i, j)
  swaps_cancel(second_weights, a, b, i, j)
  only_zero_solves(
    swap_weight(first_weights, i),
    swap_weight(first_weights, j),
    swap_weight(second_weights, i),
    swap_weight(second_weights, j),
    a[i] - b[i],
    a[j] - b[j],
  )
}

expect with_checks([1, 0, 0, 0, 0, 0, 2]) == [1, 0, 0, 0, 0, 0, 2, 2, 15]
expect not is_correct([0, 1, 0, 0, 0, 0, 2, 2, 15])
