// Ways to compare answers that may differ by rounding.

import vectors { Vec2 }
import ../../weights { Weight }

pub trait Measured { distance_to(self, other: Self) -> F64 }

pub F64 is Measured {
  fn distance_to(self, other: F64) -> F64 { (self - other).abs() }
}

pub Vec2<T: Float> is Measured {
  fn distance_to(self, other: Self) -> F64 { (self - other).to_f64().length() }
}

// Compares two lists of numbers, or of points.
pub fn expect_near<T: Measured>(found: [T], expected: [T], error: F64 = 1e-12) {
  expect found.size == expected.size
  for i, value in found { expect value.distance_to(expected[i]) <= error }
}

// Each weight as its corner and its value, which is shorter to write out.
pub fn pairs_of(weights: [Weight]) -> List<(Int, F64)> {
  weights.map(weight => (Int(weight.corner), weight.value))
}

pub fn corners_of(weights: [Weight]) -> List<Int> { weights.map(weight => Int(weight.corner)) }

pub fn values_of(weights: [Weight]) -> List<F64> { weights.map(weight => weight.value) }

pub fn expect_same_weights(found: [Weight], expected: [Weight]) {
  expect corners_of(found) == corners_of(expected)
  expect_near(values_of(found), values_of(expected), 1e-15)
}

// Expects just these corners to be listed, with these weights to six decimals.
pub fn expect_rounded(found: [Weight], expected: [(Int, F64)]) {
  expect pairs_of(found).map(((corner, value)) => (corner, value.round_to(6))) == expected
}
