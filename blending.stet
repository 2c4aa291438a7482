// The values that can be blended across a cage.

import vectors { Vec2, Vec3, Vec4 }
import ./weights { Weight, names_corners }

// A value that can be scaled and added, such as a number, a vector or a color.
pub trait Blendable: Plain {
  scaled_by(self, factor: F64) -> Self uses nothing
  plus(self, other: Self) -> Self uses nothing
}

pub F64 is Blendable {
  fn scaled_by(self, factor: F64) -> F64 { self * factor }
  fn plus(self, other: F64) -> F64 { self + other }
}

pub F32 is Blendable {
  fn scaled_by(self, factor: F64) -> F32 { self * F32(factor) }
  fn plus(self, other: F32) -> F32 { self + other }
}

pub Vec2<T: Float + Blendable> is Blendable {
  fn scaled_by(self, factor: F64) -> Self { @map(part => part.scaled_by(factor)) }
  fn plus(self, other: Self) -> Self { self + other }
}

pub Vec3<T: Float + Blendable> is Blendable {
  fn scaled_by(self, factor: F64) -> Self { @map(part => part.scaled_by(factor)) }
  fn plus(self, other: Self) -> Self { self + other }
}

pub Vec4<T: Float + Blendable> is Blendable {
  fn scaled_by(self, factor: F64) -> Self { @map(part => part.scaled_by(factor)) }
  fn plus(self, other: Self) -> Self { self + other }
}

// The sum of each corner's value times its weight, added up in the order of the weights.
pub spec fn weighted_mix<T: Blendable>(weights: [Weight], values: [T]) -> T? {
  require names_corners(weights, values.size)

  last = weights.last() else return none
  share = values[last.corner].scaled_by(last.value)
  if weighted_mix(weights[..weights.size - 1], values) is some(rest) {
    rest.plus(share)
  } else {
    share
  }
}

// A corner that has no weight has no effect on the mix.
pub proof fn unlisted_values_add_nothing<T: Blendable>(weights: [Weight], one: [T], other: [T]) {
  require one.size == other.size, names_corners(weights, one.size)
  require every weight in weights { identical(one[weight.corner], other[weight.corner]) }

  claim identical(weighted_mix(weights, one), weighted_mix(weights, other))

  if weights.size > 0 {
    unlisted_values_add_nothing(weights[..weights.size - 1], one, other)
  }
}

// Returns the weighted sum of the corners' values, or none if there are no weights.
pub fn mix<T: Blendable>(weights: [Weight], values: [T]) -> T? {
  proved require names_corners(weights, values.size)

  claim identical(result, weighted_mix(weights, values))

  first = try weights.first()
  var sum = values[first.corner].scaled_by(first.value)
  for weight in weights[1..] {
    sum = sum.plus(values[weight.corner].scaled_by(weight.value))
  }

  sum
}
