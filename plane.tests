import math
import vectors { vec2 }

fn turn_of_sign(sign: F64) -> Turn {
  if sign > 0.0 { :left } else if sign < 0.0 { :right } else { :straight }
}

// This is right as long as the determinant doesn't underflow.
fn plain_turn(a: Point, b: Point, c: Point) -> Turn {
  turn_of_sign(math.exact_dot([a.x, b.x, c.x, -a.y, -b.y, -c.y], [b.y, c.y, a.y, b.x, c.x, a.x]))
}

test "every turn on a small grid is right, from the smallest floats to the largest" {
  unit = 1.0.ldexp(each(-1074, -540, 0, 520, 1023))
  grid = List.filled_by(9, i => vec2(F64(i % 3 - 1), F64(i / 3 - 1)))
  for a in grid {
    for b in grid {
      for c in grid {
        expect turn(a * unit, b * unit, c * unit) == turn_of_sign((b - a).cross(c - a))
      }
    }
  }
}

test "a point that's a few bits off a line is on the right side of it" {
  for i in 0..32 {
    for j in 0..32 {
      near = vec2(0.5 + F64(i).ldexp(-53), 0.5 + F64(j).ldexp(-53))
      expect turn(near, vec2(12.0, 12.0), vec2(24.0, 24.0)) == turn_of_sign(F64(j - i))
    }
  }
}

test "huge and tiny coordinates can share a triangle" {
  (huge, tiny) = (1.0.ldexp(1000), 1.0.ldexp(-1000))
  expect turn(vec2(huge, huge), vec2(tiny, 0.0), vec2(2.0 * tiny, tiny)) == :left
  expect turn(vec2(huge, huge), vec2(2.0 * tiny, tiny), vec2(tiny, 0.0)) == :right
}

test "three points that are nearly in line agree with an exact sum" (
  from: (i16, i16),
  to: (i16, i16),
  along: i16,
  exponent: i8,
) {
  a = vec2(F64(from.0) / 7.0, F64(from.1) / 13.0)
  b = vec2(F64(to.0) / 3.0, F64(to.1) / 11.0) * 1.0.ldexp(exponent)
  c = a + (b - a) * (F64(along) / 1000.0)
  expect turn(a, b, c) == plain_turn(a, b, c)
}
