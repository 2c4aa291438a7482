import big { Integer }
import math
import random
import vectors { vec2 }

fn turn_of_sign(sign: F64) -> Turn {
  if sign > 0.0 { :left } else if sign < 0.0 { :right } else { :straight }
}

// This is right as long as the determinant doesn't underflow.
fn plain_turn(a: Point, b: Point, c: Point) -> Turn {
  turn_of_sign(math.exact_dot([a.x, b.x, c.x, -a.y, -b.y, -c.y], [b.y, c.y, a.y, b.x, c.x, a.x]))
}

test "a triangle's thickness is its least height, from any corner and in any units" {
  unit = each(1.0, 1e-300, 4e307)
  (a, b, c) = (vec2(-3.0, -4.0) * unit, vec2(3.0, 4.0) * unit, vec2(0.8, -0.6) * unit)
  for found in [thickness(a, b, c), thickness(b, c, a), thickness(c, b, a)] {
    expect (found / unit).is_near(1.0, 1e-14)
  }

  expect thickness(a, a, b) == 0.0 and thickness(a, a, a) == 0.0
}

test "every turn on a small grid is right, from the smallest floats to the largest" {
  unit = 1.0.ldexp(each(-1074, -540, 0, 520, 1023))
  grid = List.filled_by(9, i => vec2(F64(i % 3 - 1), F64(i / 3 - 1)))
  for a in grid {
    for b in grid {
      for c in grid {
        expect turn(a * unit, b * unit, c * unit) == turn_of_sign((b - a).cross(c - a))
      }
    }
  }
}

test "a point that's a few bits off a line is on the right side of it" {
  for i in 0..32 {
    for j in 0..32 {
      near = vec2(0.5 + F64(i).ldexp(-53), 0.5 + F64(j).ldexp(-53))
      expect turn(near, vec2(12.0, 12.0), vec2(24.0, 24.0)) == turn_of_sign(F64(j - i))
    }
  }
}

test "huge and tiny coordinates can share a triangle" {
  (huge, tiny) = (1.0.ldexp(1000), 1.0.ldexp(-1000))
  expect turn(vec2(huge, huge), vec2(tiny, 0.0), vec2(2.0 * tiny, tiny)) == :left
  expect turn(vec2(huge, huge), vec2(2.0 * tiny, tiny), vec2(tiny, 0.0)) == :right
}

test "three points that are nearly in line agree with an exact sum" (
  from: (i16, i16),
  to: (i16, i16),
  along: i16,
  exponent: i8,
) {
  a = vec2(F64(from.0) / 7.0, F64(from.1) / 13.0)
  b = vec2(F64(to.0) / 3.0, F64(to.1) / 11.0) * 1.0.ldexp(exponent)
  c = a + (b - a) * (F64(along) / 1000.0)
  expect turn(a, b, c) == plain_turn(a, b, c)
}

// Returns a float times 2^1200, which is always a whole number.
fn whole(x: F64) -> Integer {
  (fraction, exponent) = x.frexp()
  digits = Integer.from_float(fraction.ldexp(53)) else panic("it's finite")
  digits.shl(exponent - 53 + 1200)
}

// This is right for any finite coordinates.
fn whole_number_turn(a: Point, b: Point, c: Point) -> Turn {
  first = whole(b.x).sub(whole(a.x)).mul(whole(c.y).sub(whole(a.y)))
  second = whole(b.y).sub(whole(a.y)).mul(whole(c.x).sub(whole(a.x)))
  turn_of_sign(F64(first.compare(second)))
}

// Each coordinate is up to 2^spread times smaller than 2^exponent.
fn random_point(edit rng: random.Rng, exponent: Int, spread: Size) -> Point {
  vec2(0.0, 0.0).map(_ => (rng.float() - 0.5).ldexp(exponent - rng.below(spread + 1)))
}

// Around 2^-513, the products of differences begin to underflow.
test "slivers of any size, and of mixed sizes, agree with whole numbers" (seed: u32) {
  var rng = random.new(seed)
  for exponent in [-1030, -513, 0, 513, 1023] {
    for spread in [0, 4, 60, 120, 2000] {
      for _ in 0..10 {
        (a, b) =
          (random_point(edit rng, exponent, spread), random_point(edit rng, exponent, spread))
        c = a + (b - a) * rng.float().ldexp(-rng.below(spread + 1))
        expected = whole_number_turn(a, b, c)
        expect turn(a, b, c) == expected and turn(b, c, a) == expected and turn(c, a, b) == expected
      }
    }
  }
}

// The line from a to b misses the origin by about 2^-105, since two products cancel to one bit.
test "a tiny coordinate decides the turn when the large ones cancel" {
  bit = F64.epsilon()
  (a, b) = (vec2(1.0 + bit, 1.0 + 2.0 * bit), vec2(-1.0, -1.0 - bit))
  for exponent in -200..0 {
    expect turn(a, b, vec2(1.0.ldexp(exponent), 0.0))
      == if exponent >= -105 { :left } else { :right }
  }
}
