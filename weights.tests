import math
import random
import ./tests/support/comparing { expect_same_weights, pairs_of }
import ./tests/support/trimming { plain_floored, plain_strength, plain_trim }

fn numbered(values: [F64]) -> List<Weight> {
  List.filled_by(values.size, corner => Weight { corner, value: values[corner] })
}

fn trimmed(values: [F64], limit: WeightLimit, floor: Floor = 0.0) -> List<(Int, F64)> {
  pairs_of(trim(numbered(values), limit, floor).weights)
}

test "the largest weights are kept, less the largest that's dropped" {
  expect trimmed([0.125, 0.25, 0.125, 0.5], 2) == [(1, 0.25), (3, 0.75)]
  expect trimmed([0.125, 0.25, 0.125, 0.5], 3) == [(1, 0.25), (3, 0.75)]
  expect trimmed([0.125, 0.25, 0.125, 0.5], 1) == [(3, 1.0)]
}

test "weights that are within the limit are left alone" {
  expect trimmed([1.5, -0.5], each(2, 3, Int.max_value())) == [(0, 1.5), (1, -0.5)]
  expect trimmed([], 1) == []
}

test "negative weights are dropped, however large they are" {
  expect trimmed([3.0, -2.5, 1.0, -0.5], 3) == [(0, 0.75), (2, 0.25)]
}

test "if the largest all tie, the first of them share equally" {
  expect trimmed([0.25, 0.25, 0.25, 0.25], 2) == [(0, 0.5), (1, 0.5)]
  expect trimmed([0.0, 0.25, 0.25, 0.25, 0.25], 1) == [(1, 1.0)]
}

test "the strength is the sum of the lowered weights, up to 1, and is 0 if the largest all tie" {
  expect trim(numbered([0.125, 0.25, 0.125, 0.5]), 2).strength == 0.5
  expect trim(numbered([3.0, -2.5, 1.0, -0.5]), 3).strength == 1.0
  expect trim(numbered([0.25, 0.25, 0.25, 0.25]), each(1, 2, 3)).strength == 0.0
  expect trim(numbered([0.25, 0.25, 0.25, 0.25]), 4).strength == 1.0
}

test "nothing jumps when two weights change places" {
  before = trimmed([0.5, 0.25 + 1e-9, 0.25 - 1e-9], 2)
  after = trimmed([0.5, 0.25 - 1e-9, 0.25 + 1e-9], 2)
  expect before[0].1.is_near(1.0, 1e-7) and after[0].1.is_near(1.0, 1e-7)
}

type Few = Int where 1 <= it <= 6

test "trimmed weights are a positive mix of the largest" (sixteenths: List<i8>, limit: Few) {
  var values = sixteenths.map(n => F64(n) / 16.0)
  values.push(1.0 - math.sum(values))
  if values.size <= limit { return }

  kept = trim(numbered(values), limit).weights
  expect 1 <= kept.size <= limit
  expect math.sum_of(kept, weight => weight.value).is_near(1.0, 1e-15)
  for i, weight in kept {
    expect weight.value > 0.0 and (i == 0 or kept[i - 1].corner < weight.corner)
    for corner, value in values {
      if value > values[weight.corner] {
        expect kept.any(other => other.corner == corner and other.value > weight.value)
      }
    }
  }
}

// With so few values, most lists have ties.
type Quarters = Int where -2 <= it <= 4

test "trimming agrees with a plain model at every limit" (quarters: List<Quarters>) {
  var values = quarters.map(n => F64(n) / 4.0)
  values.push(1.0 - math.sum(values))
  for limit in 1..=values.size {
    found = trim(numbered(values), limit)
    expect_same_weights(found.weights, plain_trim(numbered(values), limit))
    expect found.strength == plain_strength(numbered(values), limit)
  }
}

test "a floor drops the weights that are at or below it, and a floor of 0 drops none" {
  expect trimmed([0.125, 0.375, 0.125, 0.375], 4, 0.125) == [(1, 0.5), (3, 0.5)]
  expect trimmed([1.5, -1.0, 0.0, 0.5], 4, 1e-300) == [(0, 0.75), (3, 0.25)]
  expect trimmed([1.5, -1.0, 0.0, 0.5], 4, 0.0) == [(0, 1.5), (1, -1.0), (2, 0.0), (3, 0.5)]
  expect trimmed([], 1, 0.5) == []
}

test "a weight fades out between twice the floor and the floor" {
  for (small, strength) in [(0.25, 1.0), (0.1875, 0.9375), (0.125, 0.875)] {
    expect trim(numbered([small, 1.0 - small]), 2, 0.125).strength == strength
  }

  expect trimmed([0.25, 0.75], 2, 0.125) == [(0, 0.25), (1, 0.75)]
  expect trimmed([0.1875, 0.8125], 2, 0.125) == [(0, 2.0 / 15.0), (1, 13.0 / 15.0)]
}

test "above a half, a floor fades only the weights that are below 1" {
  expect trim(numbered([0.125, 0.875]), 2, 0.75).strength == 0.5
  expect not needs_trimming(numbered([1.0]), 1, each(0.5, 0.75, 1.0 - F64.epsilon() / 2.0))
}

test "a weight that's above the floor by the least amount is kept" {
  kept = trimmed([0.25 + F64.epsilon() / 4.0, 0.25, 0.5], each(2, 3), 0.25)
  expect kept is [(0, faint), (2, _)] and faint > 0.0
}

test "if no weight is above the floor, the first of the largest is kept, with no strength" {
  values = [0.125, 0.375, 0.125, 0.375]
  (limit, floor) = (each(1..=4), each(0.375, 0.9))
  expect trimmed(values, limit, floor) == [(1, 1.0)]
  expect trim(numbered(values), limit, floor).strength == 0.0
}

test "if the largest all tie above the floor, they still fill the limit" {
  expect trimmed([0.25, 0.25, 0.25, 0.25], 2, 0.2) == [(0, 0.5), (1, 0.5)]
}

// With so few values, most lists have ties, and many have a weight that's exactly at the floor.
type Eighths = Int where -2 <= it <= 5

test "a floor agrees with a plain model at every limit" (eighths: List<Eighths>) {
  var values = eighths.map(n => F64(n) / 8.0)
  values.push(1.0 - math.sum(values))
  for floor in [1e-300, 0.1, 0.125, 0.25, 0.3, 0.5, 0.6, 0.875] {
    for limit in 1..=values.size {
      found = trim(numbered(values), limit, floor)
      (weights, strength) = plain_floored(numbered(values), limit, floor)
      expect_same_weights(found.weights, weights)
      expect found.strength.is_near(strength, 1e-15)
    }
  }
}

// A large limit has the weights sorted, and a small one has them picked out.
test "long lists with many ties are trimmed as the models say, at small and large limits" (
  seed: u32,
) {
  var rng = random.new(seed)
  levels = 1 + rng.below(40)
  var values = List.filled_by(20 + rng.below(60), _ => F64(8 - rng.below(levels)) / 64.0)
  values.push(1.0 - math.sum(values))
  whole = numbered(values)
  for limit in 1..=values.size {
    found = trim(whole, limit)
    expect_same_weights(found.weights, plain_trim(whole, limit))
    expect found.strength == plain_strength(whole, limit)
    expect_same_weights(trim(whole, limit, 0.1).weights, plain_floored(whole, limit, 0.1).0)
  }
}
