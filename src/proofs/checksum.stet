// The changes that the checksum catches, and the algebra behind them.
part of checksum

// Two correct codes can't differ in just two places, or in just one of them.
pub proof fn two_changes_are_caught(a: Digits, b: Digits, i: Int, j: Int) {
  require 0 <= i < j < 9
  require is_correct(a) and is_correct(b)
  require every at in 0..9 { at == i or at == j or a[at] == b[at] }

  claim a[i] == b[i] and a[j] == b[j]

  changes_cancel(first_weights, a, b, i, j)
  changes_cancel(second_weights, a, b, i, j)
  only_zero_solves(
    first_weights[i],
    first_weights[j],
    second_weights[i],
    second_weights[j],
    a[i] - b[i],
    a[j] - b[j],
  )
}

// Nor can they differ by a swap of neighbors and one other digit.
pub proof fn swap_and_change_are_caught(a: Digits, b: Digits, left: Int, other: Int) {
  require 0 <= left < 8 and 0 <= other < 9 and not (left <= other <= left + 1)
  require is_correct(a) and is_correct(b)
  require a[left] == b[left + 1] and a[left + 1] == b[left]
  require every at in 0..9 { left <= at <= left + 1 or at == other or a[at] == b[at] }

  claim a[other] == b[other]

  swap_and_change_cancel(first_weights, a, b, left, other)
  swap_and_change_cancel(second_weights, a, b, left, other)
  only_zero_solves(
    swap_weight(first_weights, left),
    first_weights[other],
    swap_weight(second_weights, left),
    second_weights[other],
    a[left] - b[left],
    a[other] - b[other],
  )
}

// Nor by two swaps that share no position.
pub proof fn two_swaps_are_caught(a: Digits, b: Digits, i: Int, j: Int) {
  require 0 <= i and i + 1 < j < 8
  require is_correct(a) and is_correct(b)
  require a[i] == b[i + 1] and a[i + 1] == b[i] and a[j] == b[j + 1] and a[j + 1] == b[j]
  require every at in 0..9 { i <= at <= i + 1 or j <= at <= j + 1 or a[at] == b[at] }

  claim a[i] == b[i]

  swaps_cancel(first_weights, a, b, i, j)
  swaps_cancel(second_weights, a, b, i, j)
  only_zero_solves(
    swap_weight(first_weights, i),
    swap_weight(first_weights, j),
    swap_weight(second_weights, i),
    swap_weight(second_weights, j),
    a[i] - b[i],
    a[j] - b[j],
  )
}

proof fn changes_cancel(weights: Weights, a: Digits, b: Digits, i: Int, j: Int) {
  require 0 <= i < j < 9
  require weighted_sum(weights, a) % base == 0 and weighted_sum(weights, b) % base == 0
  require every at in 0..9 { at == i or at == j or a[at] == b[at] }

  claim (weights[i] * (a[i] - b[i]) + weights[j] * (a[j] - b[j])) % base == 0

  prove weighted_sum(weights, a) - weighted_sum(weights, b)
    == weights[i] * (a[i] - b[i]) + weights[j] * (a[j] - b[j])
}

// A swap changes a sum as one wrong digit with this weight would.
spec fn swap_weight(weights: Weights, left: Int) -> Int { weights[left] - weights[left + 1] }

proof fn swap_and_change_cancel(weights: Weights, a: Digits, b: Digits, left: Int, other: Int) {
  require 0 <= left < 8 and 0 <= other < 9 and not (left <= other <= left + 1)
  require weighted_sum(weights, a) % base == 0 and weighted_sum(weights, b) % base == 0
  require a[left] == b[left + 1] and a[left + 1] == b[left]
  require every at in 0..9 { left <= at <= left + 1 or at == other or a[at] == b[at] }

  claim (swap_weight(weights, left) * (a[left] - b[left]) + weights[other] * (a[other] - b[other]))
      % base
    == 0

  prove weighted_sum(weights, a) - weighted_sum(weights, b)
    == swap_weight(weights, left) * (a[left] - b[left]) + weights[other] * (a[other] - b[other])
}

proof fn swaps_cancel(weights: Weights, a: Digits, b: Digits, i: Int, j: Int) {
  require 0 <= i and i + 1 < j < 8
  require weighted_sum(weights, a) % base == 0 and weighted_sum(weights, b) % base == 0
  require a[i] == b[i + 1] and a[i + 1] == b[i] and a[j] == b[j + 1] and a[j + 1] == b[j]
  require every at in 0..9 { i <= at <= i + 1 or j <= at <= j + 1 or a[at] == b[at] }

  claim (swap_weight(weights, i) * (a[i] - b[i]) + swap_weight(weights, j) * (a[j] - b[j])) % base
    == 0

  prove weighted_sum(weights, a) - weighted_sum(weights, b)
    == swap_weight(weights, i) * (a[i] - b[i]) + swap_weight(weights, j) * (a[j] - b[j])
}

// Cramer's rule, for two equations modulo 31 in the unknowns x and y.
proof fn only_zero_solves(p: Int, q: Int, r: Int, s: Int, x: Int, y: Int) {
  require -base < x < base and -base < y < base
  require (p * x + q * y) % base == 0 and (r * x + s * y) % base == 0
  require (p * s - q * r) % base != 0

  claim x == 0 and y == 0

  spec m = (p * x + q * y) / base
  spec n = (r * x + s * y) / base

  // Eliminating y shows that the determinant times x is a multiple of 31, and likewise for y.
  prove (p * s - q * r) * x == base * (s * m - q * n)
  base_is_prime(p * s - q * r, x, s * m - q * n)
  base_is_prime(p * s - q * r, y, p * n - r * m)
}

proof fn base_is_prime(factor: Int, x: Int, quotient: Int) {
  require -base < x < base and factor % base != 0 and factor * x == base * quotient

  claim x == 0 by { cases x }
}
