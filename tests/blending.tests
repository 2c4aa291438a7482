// Blending values from the corners across a drawing, trimmed or not.

import cage { Binding, Cage, Weighting }
import random
import vectors { vec3, vec4 }
import ./support/bindings { Settings, bind, bind_grid, cell_size, no_limit, random_floor, sample }
import ./support/comparing { expect_near }
import ./support/shapes { kick_marks, legs, points, random_polygon, ring, square }

test "numbers and vectors are blended, and an unbound point gets nothing" {
  heights = [0.0, 4.0, 8.0, 0.0]
  expect sample().blend(heights) == [3.0, none, 5.0, 8.0]
  expect sample().blend(heights.map(h => F32(h)))[2] == F32(5.0)
  expect sample().blend(heights.map(h => vec3(h, 1.0, -h)))[2] == vec3(5.0, 1.0, -5.0)
  expect sample().blend(heights.map(h => vec4(h, 1.0, -h, 0.0)))[2] == vec4(5.0, 1.0, -5.0, 0.0)
}

test "blending the corners themselves gives back the points" (seed: u32) {
  binding = bind_grid(random_polygon(seed))
  for i, blended in binding.blend(binding.corners) {
    expect (blended is none) == binding.outside.has(i)
    if blended is some(point) { expect (point - binding.points[i]).length() < 1e-13 }
  }
}

// Blends the values, and leaves out the unbound points.
fn bound_values(binding: Binding, corner_values: [F64]) -> List<F64> {
  binding.blend(corner_values).filter_map(value => value)
}

test "a gradient across a round cage survives a limit or a floor" {
  (count, limit, floor) = each((32, 6, 0.0), (64, 64, 0.01), (99, 99, 0.01), (128, 128, 0.01))
  rest = Cage(ring(count).map(corner => corner * 100.0))
  drawing = points([(-0.01, 0.0), (0.01, 0.0), (5.0, 0.0), (50.0, 0.0)])
  binding = bind(rest, drawing, Settings { limit, weighting: each(Weighting.all), floor })
  expect_near(
    bound_values(binding, rest.corners.map(corner => corner.x)),
    [-0.01, 0.01, 5.0, 50.0],
    1e-12,
  )
}

test "a trimmed blend doesn't jump at the center of a square, where the weights tie" {
  binding =
    Binding(Cage(square()), points([(1.999, 1.999), (2.0, 2.0), (2.001, 2.001)]), max_weights: 3)
  expect_near(bound_values(binding, [0.0, 0.0, 100.0, 0.0]), [24.97501, 25.0, 25.02501], 5e-6)
}

test "the corners that a floor drops are still blended, inside, on an edge and for a near miss" {
  drawing = points([(2.0, 0.1), (0.1, 0.0), (0.1, -0.1), (4.0, 4.0), (9.0, 9.0)])
  binding = Binding(Cage(square()), drawing, margin: 0.5, floor: 0.05)
  values = [0.0, 8.0, 100.0, 100.0]
  expect_near(bound_values(binding, values), [6.4, 0.2, 0.2, 100.0], 1e-14)
  expect binding.blend(values)[4] is none
}

test "trimmed legs blend as whole ones do, and so overshoot by the whole outline" {
  drawing = points([(35.0, 85.0), (65.0, 70.0), (70.0, 180.0)])
  by_sight = Binding(Cage(legs()), drawing, max_weights: 2, weighting: :line_of_sight)
  expect_near(bound_values(by_sight, kick_marks()), [0.0, 0.98135, 0.24101], 5e-6)
  by_outline = Binding(Cage(legs()), drawing, max_weights: 2)
  expect_near(bound_values(by_outline, kick_marks()), [-0.34906, 1.30765, 0.31977], 5e-6)
}

// Bits are compared so that a NaN matches itself.
fn blended_bits(binding: Binding, corner_values: [F64]) -> List<u64?> {
  binding.blend(corner_values).map(blended => blended.map(value => value.bits()))
}

test "no limit or floor changes a blended value, or where a NaN spreads" (seed: u32) {
  var rng = random.new(seed)
  for weighting in Weighting.all {
    margin = cell_size * F64(rng.below(3))
    whole = bind_grid(random_polygon(seed), Settings { margin, weighting })
    values = whole.corners.map(_ => rng.float())
    var spoiled = copy values
    spoiled[rng.below(values.size)] = F64.nan()
    for limit in [1, 2 + rng.below(5), no_limit] {
      for floor in [0.0, random_floor(edit rng)] {
        trimmed = bind_grid(random_polygon(seed), Settings { limit, margin, weighting, floor })
        expect blended_bits(trimmed, values) == blended_bits(whole, values)
        expect blended_bits(trimmed, spoiled) == blended_bits(whole, spoiled)
      }
    }
  }
}
