// Binding with a limit on each point's weights.

import cage { Binding, Cage, Weight, WeightLimit, Weighting }
import vectors { vec2 }
import ./support/bindings { Settings, bind_grid, no_limit }
import ./support/comparing { corners_of, expect_near, expect_same_weights }
import ./support/shapes {
  Cell, dragged_square, notched, points, random_cave, random_polygon, ring, square,
}
import ./support/trimming { plain_strength, plain_trim }

test "trimming limits each point's weights, and unbinds none" (seed: u32) {
  whole = bind_grid(random_polygon(seed))
  for limit in 1..6 {
    binding = bind_grid(random_polygon(seed), Settings { limit })
    expect binding.outside == whole.outside
    for i, row in binding.weights {
      expect row.size <= limit
      if whole.weights[i].size <= limit { expect row == whole.weights[i] }
    }
  }
}

test "a point gets all the weights that it's allowed, unless some tie or are negative" {
  rest = Cage(ring(40))
  for limit in 1..=40 {
    expect Binding(rest, [vec2(0.5, 0.2)], max_weights: limit).weights[0].size == limit
  }
}

// The point's untrimmed weights are 0.5, 0.125 and 0.375.
fn in_triangle(limit: WeightLimit) -> Binding {
  triangle = Cage(points([(0.0, 0.0), (8.0, 0.0), (0.0, 8.0)]))
  Binding(triangle, [vec2(1.0, 3.0)], max_weights: limit)
}

test "a trimmed binding holds the largest weights, less the largest that's dropped" {
  expect in_triangle(limit: 1).weights[0] == [Weight { corner: 0, value: 1.0 }]
  expect_same_weights(in_triangle(limit: 2).weights[0], [
    Weight { corner: 0, value: 0.6 },
    Weight { corner: 2, value: 0.4 },
  ])
}

// Any move of three corners is affine, so there are no leftovers.
test "trimming doesn't change where a triangle's points go" {
  dragged = points([(0.0, 0.0), (50.0, 50.0), (10.0, 28.0)])
  expect_near(in_triangle(limit: each(1, 2, 3)).deform(dragged), [vec2(10.0, 16.75)], 1e-14)
}

fn expect_model_trimming(outline: [Cell], limit: WeightLimit) {
  for weighting in Weighting.all {
    binding = bind_grid(outline, Settings { limit, weighting })
    rest = Cage(binding.corners)
    for i, point in binding.points {
      whole = rest.weights_at(point, weighting)
      expect_same_weights(binding.weights[i], plain_trim(whole, limit))
      expect binding.strengths[i].is_near(plain_strength(whole, limit), 1e-15)
      expect binding.follows_fit[i] == (whole.size > limit)
    }
  }
}

test "a binding holds each point's weights and strength, as the model trims them" (seed: u32) {
  for limit in [1, 2, 3, 4, 6, no_limit] { expect_model_trimming(random_polygon(seed), limit) }
  expect_model_trimming(random_cave(seed), limit: 1 + Int(seed) % 42)
}

test "a trimmed point goes where the fit takes it, plus its share of the leftovers" {
  binding = Binding(Cage(square()), points([(3.0, 2.0), (4.0, 1.0)]), max_weights: 2)
  expect_same_weights(binding.weights[0], [
    Weight { corner: 1, value: 0.5 },
    Weight { corner: 2, value: 0.5 },
  ])
  expect binding.strengths[0].is_near(0.5, 1e-15)
  expect_near(binding.deform(dragged_square(8.0, 8.0)), points([(4.5, 3.5), (5.0, 2.0)]))
}

test "beside a notch, lowered weights that add up to more than 1 have a strength of 1" {
  corners = notched(2.9, 3.1)
  binding = Binding(Cage(corners), [vec2(2.5, 4.0)], max_weights: 2)
  expect corners_of(binding.weights[0]) == [5, 6]
  expect binding.strengths == [1.0]

  moved = corners.map(corner => if corner.y == 6.0 { corner + vec2(2.0, 0.0) } else { corner })
  expect_near(binding.deform(moved), [vec2(3.52035, 4.0)], 5e-6)
}
