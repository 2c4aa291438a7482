// Points in the plane, and which way three of them turn.

import vectors { Vec2 }

pub type Point = Vec2<F64>

// Left as a call, this slows deform by a tenth.
pub inline fn first_not_finite(points: [Point]) -> Size? {
  points.find_where(point => not point.is_finite())
}

pub spec fn is_not_finite_at(points: [Point], index: Int) -> Bool {
  0 <= index < points.size and not points[index].is_finite()
}

pub fn largest_coordinate(points: [Point]) -> F64 {
  var largest = 0.0
  for point in points { largest = max(largest, point.max_abs_component()) }
  largest
}

// Returns the power of 2 that brings the largest coordinate to just below 1.
pub fn scale_exponent(points: [Point]) -> Exponent { -largest_coordinate(points).frexp().1 }

pub fn scaled(point: Point, exponent: Int) -> Point { point.map(x => x.ldexp(exponent)) }

// Returns a triangle's height over its longest side, in any units.
pub fn thickness(a: Point, b: Point, c: Point) -> F64 {
  // The sides are halved, and no two lengths are multiplied, so that nothing overflows.
  var sides = [b / 2.0 - a / 2.0, c / 2.0 - b / 2.0, a / 2.0 - c / 2.0]
  sides.sort_by(side => side.max_abs_component())
  [shortest, _, longest] = sides
  direction = (longest / longest.max_abs_component()).normalize() else return 0.0
  2.0 * direction.cross(shortest).abs()
}

// The names suit a y axis that points up.
pub type Turn = left | right | straight

pub table Turn.is_opposite(self, other: Turn) -> Bool {
  :left  | :right => true
  :right | :left  => true
  _      | _      => false
}

// Returns the way that the path from a through b to c turns. The answer is exact for any finite
// coordinates, however thin the triangle is.
pub fn turn(a: Point, b: Point, c: Point) -> Turn {
  first = (b.x - a.x) * (c.y - a.y)
  second = (b.y - a.y) * (c.x - a.x)

  // Rounding and underflow can't have changed the difference by more than this. After an overflow,
  // both comparisons are false.
  error = 2.0 * F64.epsilon() * (first.abs() + second.abs()) + F64.smallest_normal()
  if first - second > error { return :left }
  if second - first > error { return :right }
  exact_turn(a, b, c)
}

// The number digits * 2^exponent.
data Term { digits: Digits, exponent: Exponent }
type Digits = i128 where -(1 << 106) <= it <= 1 << 106
pub type Exponent = Int where -2400 <= it <= 2400

fn product(x: F64, y: F64) -> Term {
  (x_digits, x_exponent) = split(x)
  (y_digits, y_exponent) = split(y)
  Term { digits: i128(x_digits) * y_digits, exponent: x_exponent + y_exponent }
}

// Returns the digits, of at most 53 bits, and the exponent of a float.
fn split(x: F64) -> (Int, Int) {
  (fraction, exponent) = x.frexp()
  digits = fraction.ldexp(53).to_int(-(1 << 53), 1 << 53) else panic("a coordinate isn't finite")
  (digits, exponent - 53)
}

// The six products of a determinant add up to less than 2 to this power, if none is shifted left.
const sum_bits = 109

// Adds up the determinant in integers, from the highest exponent down. math.ExactSum would round a
// tiny determinant to 0, and lose its sign.
fn exact_turn(a: Point, b: Point, c: Point) -> Turn {
  var terms = [
    product(a.x, b.y),
    product(b.x, c.y),
    product(c.x, a.y),
    product(-a.y, b.x),
    product(-b.y, c.x),
    product(-c.y, a.x),
  ]
  terms.sort_by(term => -term.exponent)

  var sum = terms[0].digits
  for i in 1..terms.size {
    if sum != 0 {
      shift = Size.of(terms[i - 1].exponent - terms[i].exponent) else panic("the terms are sorted")

      // If the sum outgrows the terms that are left, they can't change its sign.
      if shift >= sum_bits { break }
      aligned = sum.checked_mul(i128(1) << shift) else break
      if not (-(1 << sum_bits) < aligned < 1 << sum_bits) { break }
      sum = aligned
    }

    sum += terms[i].digits
  }

  if sum > 0 { :left } else if sum < 0 { :right } else { :straight }
}
