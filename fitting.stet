// The affine map that comes nearest to a move of the cage's corners, by least squares.

import math
import vectors { vec2 }
import ./plane { Exponent, Point, scale_exponent, scaled }

// An affine map, which takes p to
// `p + shift + per_x * (p.x - anchor.x) + per_y * (p.y - anchor.y)`. Unlike a plain matrix, this
// form is as accurate far from the origin as near it.
pub data Fit { anchor: Point, shift: Point, per_x: Point, per_y: Point }

// Returns where the map takes a point.
pub fn Fit.apply(self, point: Point) -> Point { point + shift_at(self, point) }

pub fn Fit.is_finite(self) -> Bool {
  @anchor.is_finite() and @shift.is_finite() and @per_x.is_finite() and @per_y.is_finite()
}

pub spec fn is_zero(shift: Point) -> Bool { shift.x == 0.0 and shift.y == 0.0 }

pub spec fn moves_nothing(fit: Fit) -> Bool {
  is_zero(fit.shift) and is_zero(fit.per_x) and is_zero(fit.per_y)
}

// Returns how far a fit moves a point.
pub fn shift_at(fit: Fit, point: Point) -> Point {
  claim if moves_nothing(fit) { is_zero(result) }

  // A plain shift is exact, wherever the point is.
  if fit.per_x == Point.zero() and fit.per_y == Point.zero() { return fit.shift }

  // Two points can be further apart than the largest float, but their halves can't.
  half = point * 0.5 - fit.anchor * 0.5
  (fit.shift * 0.5 + fit.per_x * half.x + fit.per_y * half.y) * 2.0
}

// The corners' coordinates, made independent of each other by modified Gram-Schmidt. Solving the
// normal equations instead would lose every digit in a thin, slanted cage.
pub type Frame {
  // The other fields are measured from the anchor, and scaled by 2^exponent.
  anchor: Point,
  exponent: Exponent,

  // The corners' mean, and the slope of the line through it that fits them best.
  center: Point,
  slope: F64,

  // How far each corner is to the right of the center, and how far it's above that line.
  runs: List<F64>,
  rises: List<F64>,

  // The root mean square of the runs, and that of the rises.
  spread: Point,
} where 0 < runs.size == rises.size

// The corners mustn't all be in line, which a cage's never are.
pub fn Frame.new(corners: [Point]) -> Frame {
  require corners.size > 0

  (anchor, exponent) = (corners[0], scale_exponent(corners))
  offsets = corners.map(corner => scaled(corner, exponent) - scaled(anchor, exponent))
  var runs = offsets.map(offset => offset.x), rises = offsets.map(offset => offset.y)
  center = vec2(remove_mean(edit runs), remove_mean(edit rises))
  slope = remove_multiple(edit rises, runs)
  spread = vec2(root_mean_square(runs), root_mean_square(rises))
  Frame { anchor, exponent, center, slope, runs, rises, spread }
}

// Returns the map that comes nearest to shifting each corner as given. It isn't finite if working
// it out overflows.
pub fn Frame.fit(self, shifts: [Point]) -> Fit {
  require shifts.size == @runs.size

  claim if shifts.all(shift => is_zero(shift)) { moves_nothing(result) }

  x = @trend(shifts.map(shift => shift.x))
  y = @trend(shifts.map(shift => shift.y))
  Fit {
    anchor: @anchor,
    shift: vec2(x.at_anchor, y.at_anchor),
    per_x: vec2(x.gradient.x, y.gradient.x),
    per_y: vec2(x.gradient.y, y.gradient.y),
  }
}

// Returns a bound on how far a point's fitted place can change if each moved corner changes by 1.
// It's a few in a typical cage, and grows with the distance from the corners.
pub fn Frame.leverage(self, point: Point) -> F64 {
  offset = scaled(point, @exponent) - scaled(@anchor, @exponent) - @center
  1.0 + offset.x.abs() / @spread.x + (offset.y - @slope * offset.x).abs() / @spread.y
}

// A number that changes evenly across the plane, in the caller's units.
data Trend { at_anchor: F64, gradient: Point }

// Returns the trend that comes nearest to a value at each corner.
fn Frame.trend(self, values: [F64]) -> Trend {
  require values.size == @runs.size

  claim if values.all(value => value == 0.0) {
    result.at_anchor == 0.0 and is_zero(result.gradient)
  }

  if values.all(value => value == 0.0) { return Trend { at_anchor: 0.0, gradient: Point.zero() } }

  var largest = 0.0
  for value in values { largest = max(largest, value.abs()) }

  // Like the corners, the values are scaled so that no sum overflows or underflows, and measured
  // from the first. So equal values have no gradient at all.
  exponent = largest.frexp().1
  first = values[0].ldexp(-exponent)
  var left = values.map(value => value.ldexp(-exponent) - first)
  mean = remove_mean(edit left)
  per_run = remove_multiple(edit left, @runs)
  per_rise = remove_multiple(edit left, @rises)
  gradient = vec2(per_run - per_rise * @slope, per_rise)
  Trend {
    at_anchor: (first + (mean - gradient.dot(@center))).ldexp(exponent),
    gradient: scaled(gradient, exponent + @exponent),
  }
}

fn root_mean_square(values: [F64]) -> F64 { (math.dot(values, values) / F64(values.size)).sqrt() }

// Subtracts the values' mean from each, and returns it.
fn remove_mean(edit values: [F64]) -> F64 {
  mean = math.sum(values) / F64(values.size)
  for edit value in values { value -= mean }
  mean
}

// Subtracts the multiple of a pattern that leaves the values smallest, and returns that multiple.
fn remove_multiple(edit values: [F64], pattern: [F64]) -> F64 {
  require values.size == pattern.size

  multiple = math.dot(values, pattern) / math.dot(pattern, pattern)
  for i, part in pattern { values[i] -= multiple * part }
  multiple
}
