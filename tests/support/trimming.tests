// A plain model of trimming and of the fit, for the tests. It shares no code with the package.

import math
import vectors { Vec3, vec2, vec3 }
import ../../plane { Point }
import ../../weights { Weight, WeightLimit }

pub fn plain_trim(weights: [Weight], limit: WeightLimit) -> List<Weight> {
  if weights.size <= limit { return copy weights }

  cutoff = max(weights.map(weight => weight.value).sorted().reversed()[limit], 0.0)
  lowered = weights.map(weight => Weight { ..weight, value: weight.value - cutoff })
  above = lowered.filter(weight => weight.value > 0.0)
  if above.is_empty() {
    tied = weights.filter(weight => weight.value == cutoff)
    return tied[..limit].map(weight => Weight { ..weight, value: 1.0 / F64(limit) })
  }

  total = math.sum_of(above, weight => weight.value)
  above.map(weight => Weight { ..weight, value: weight.value / total })
}

pub fn plain_strength(weights: [Weight], limit: WeightLimit) -> F64 {
  if weights.size <= limit { return 1.0 }

  values = weights.map(weight => weight.value).sorted().reversed()
  cutoff = max(values[limit], 0.0)
  min(math.sum_of(values[..limit], value => max(value - cutoff, 0.0)), 1.0)
}

// Each weight that passes both the limit and a floor above 0, lowered but not yet rescaled.
fn plain_lowered(weights: [Weight], limit: WeightLimit, floor: F64) -> List<Weight> {
  values = weights.map(weight => weight.value).sorted().reversed()
  cutoff = max(values.get(limit) else 0.0, 0.0)
  top = min(2.0 * floor, 1.0)
  weights.filter(weight => weight.value > floor and weight.value > cutoff).map(weight => {
    faded = if weight.value >= top {
      weight.value
    } else {
      top * ((weight.value - floor) / (top - floor))
    }

    Weight { ..weight, value: min(faded, weight.value - cutoff) }
  })
}

// The weights and the strength, for a floor above 0.
pub fn plain_floored(weights: [Weight], limit: WeightLimit, floor: F64) -> (List<Weight>, F64) {
  most = weights.map(weight => weight.value).max() else return ([], 1.0)
  if most <= floor {
    first = weights.first_where(weight => weight.value == most) else panic("one is the largest")
    return ([Weight { ..first, value: 1.0 }], 0.0)
  }

  lowered = plain_lowered(weights, limit, floor)
  if lowered.is_empty() { return (plain_trim(weights, limit), 0.0) }

  total = math.sum_of(lowered, weight => weight.value)
  (lowered.map(weight => Weight { ..weight, value: weight.value / total }), min(total, 1.0))
}

pub fn plain_mix(weights: [Weight], values: [Point]) -> Point {
  x = math.sum_of(weights, weight => weight.value * values[weight.corner].x)
  y = math.sum_of(weights, weight => weight.value * values[weight.corner].y)
  vec2(x, y)
}

// Where the least squares fit takes a point, by the normal equations and Cramer's rule. For small
// whole numbers, only the last division is rounded.
pub fn plain_fit(corners: [Point], moved: [Point], point: Point) -> Point {
  var xs = Vec3<F64>.zero(), ys = Vec3<F64>.zero(), ones = Vec3<F64>.zero()
  for corner in corners {
    row = vec3(corner.x, corner.y, 1.0)
    (xs, ys, ones) = (xs + row * corner.x, ys + row * corner.y, ones + row)
  }

  shares = ys.cross(ones) * point.x + ones.cross(xs) * point.y + xs.cross(ys)
  var sum = vec2(0.0, 0.0)
  for i, corner in corners { sum += moved[i] * shares.dot(vec3(corner.x, corner.y, 1.0)) }
  sum / xs.dot(ys.cross(ones))
}
