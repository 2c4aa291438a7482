// Binding with a floor for weights.

import cage { Binding, Cage, Weight, Weighting }
import math
import random
import vectors { vec2 }
import ./support/bindings { Settings, bind_grid, in_u, no_limit, random_floor, sample_floors }
import ./support/comparing {
  corners_of, expect_near, expect_rounded, expect_same_weights, pairs_of, values_of,
}
import ./support/shapes {
  dragged_square, kicked_legs, legs, legs_grid, points, random_polygon, square,
}
import ./support/trimming { plain_floored }

test "by sight, a point keeps the corners that are above the floor, and follows the fit" {
  low = in_u(Settings { weighting: :line_of_sight, floor: 0.01 })
  high = in_u(Settings { weighting: :line_of_sight, floor: 0.15 })
  expect corners_of(low.weights[0]) == [0, 5, 6, 7] and corners_of(high.weights[0]) == [6, 7]
  for binding in [low, high] {
    values = values_of(binding.weights[0])
    expect binding.follows_fit == [true] and math.sum(values).is_near(1.0, 1e-15)
    for i in 1..values.size { expect 0.0 < values[i - 1] < values[i] }
  }
}

test "with a floor and a limit, a point keeps the corners that pass both" {
  limited = Settings { limit: 3, weighting: :line_of_sight }
  expect corners_of(in_u(Settings { ..limited, floor: 0.01 }).weights[0]) == [5, 6, 7]
  expect corners_of(in_u(Settings { ..limited, floor: 0.15 }).weights[0]) == [6, 7]
}

test "a floor drops negative weights, unless it's 0" {
  expect corners_of(in_u(Settings { weighting: :whole_outline, floor: 0.01 }).weights[0])
    == [0, 1, 2, 5, 6, 7]

  binding = in_u(Settings { weighting: :whole_outline, floor: each(0.0, -0.0) })
  expect binding.weights[0] == Cage(binding.corners).weights_at(binding.points[0])
  expect binding.weights[0][3..5].map(weight => weight.value.round_to(3)) == [-0.038, -0.043]
  expect binding.weights[0].size == 8 and binding.strengths == [1.0]
  expect binding.follows_fit == [false]
}

test "the weights that a floor leaves add up to 1" {
  binding = Binding(Cage(square()), [vec2(2.0, 0.1)], floor: 0.05)
  expect_rounded(binding.weights[0], [(0, 0.5), (1, 0.5)])
}

test "a point whose weights are all at least twice the floor isn't trimmed" {
  drawing = points([(2.0, 2.0), (4.0, 1.0), (4.0, 4.0), (4.0, 0.75)])
  binding = Binding(Cage(square()), drawing, floor: 0.12)
  expect binding.follows_fit == [false, false, false, true]
  expect binding.weights[..3] == Binding(Cage(square()), drawing).weights[..3]
}

test "a floor trims points on the outline and near misses, and a corner's point still goes with it" {
  drawing = points([(0.1, 0.0), (0.1, -0.1), (9.0, 9.0), (4.0, 4.0)])
  binding = Binding(Cage(square()), drawing, margin: 0.5, floor: 0.05)
  expect pairs_of(binding.weights[each(0, 1)]) == [(0, 1.0)] and binding.outside == [2]

  moved = binding.deform(dragged_square(5.0, 7.0))
  expect moved[2..] == points([(9.0, 9.0), (5.0, 7.0)])
}

test "a floor moves a point off an edge that hasn't moved" {
  drawing = points([(0.1, 0.0), (1.0, 0.0)])
  dragged = dragged_square(5.0, 7.0)
  floored = Binding(Cage(square()), drawing, floor: 0.05)
  expect floored.strengths[0].is_near(0.975, 1e-15)
  expect_near(floored.deform(dragged), points([(0.10625, 0.01875), (1.0, 0.0)]))
  expect Binding(Cage(square()), drawing).deform(dragged) == drawing
}

test "a floor of 0.01 drops two fifths of a figure's weights, and hardly changes a kick" {
  whole = Binding(Cage(legs()), legs_grid(), weighting: :line_of_sight)
  floored = Binding(Cage(legs()), legs_grid(), weighting: :line_of_sight, floor: 0.01)
  expect floored.points.size - floored.outside.size == 1_241
  expect whole.weights.sum(row => row.size) == 9_820
  expect floored.weights.sum(row => row.size) == 5_938
  expect_near(floored.deform(kicked_legs()), whole.deform(kicked_legs()), 1.0)
}

test "a point with no weight above the floor stays bound, and goes where the fit takes it" {
  binding = Binding(Cage(square()), points([(2.0, 2.0), (3.0, 3.0), (4.0, 2.0)]), floor: 0.9)
  expect binding.weights.map(row => pairs_of(row)) == [[(0, 1.0)], [(2, 1.0)], [(1, 1.0)]]
  expect binding.outside == [] and binding.strengths == [0.0, 0.0, 0.0]
  expect_near(
    binding.deform(dragged_square(8.0, 8.0)),
    points([(3.0, 3.0), (5.0, 5.0), (6.0, 4.0)]),
  )
}

test "a floor takes just the corners at or below it from what the limit keeps" (seed: u32) {
  var rng = random.new(seed)
  for weighting in Weighting.all {
    whole = bind_grid(random_polygon(seed), Settings { margin: 0.6, weighting })
    for limit in [1 + rng.below(6), no_limit] {
      limited = bind_grid(random_polygon(seed), Settings { limit, margin: 0.6, weighting })
      for floor in sample_floors {
        binding = bind_grid(random_polygon(seed), Settings { limit, margin: 0.6, weighting, floor })
        expect binding.outside == whole.outside
        for i, row in binding.weights {
          above = corners_of(whole.weights[i].filter(weight => weight.value > floor))
          if above.is_empty() { continue }
          expect corners_of(row) == corners_of(limited.weights[i]).filter(k => above.has(k))
        }
      }
    }
  }
}

fn expect_positive_mix_in_order(row: [Weight], whole: [Weight]) {
  expect math.sum_of(row, weight => weight.value).is_near(1.0, 1e-14)
  pairs = row.map(weight => {
    before = whole.first_where(other => other.corner == weight.corner) else panic("none is new")
    (before.value, weight.value)
  })

  expect pairs.all(((_, after)) => after > 0.0)
  expect pairs.sorted_by(pair => pair).map(((_, after)) => after).is_sorted()
}

test "with a floor, weights are positive, keep their order, add up to 1 and match the model" (
  seed: u32,
) {
  var rng = random.new(seed)
  for weighting in Weighting.all {
    whole = bind_grid(random_polygon(seed), Settings { margin: 0.6, weighting })
    for limit in [1 + rng.below(6), no_limit] {
      floor = random_floor(edit rng)
      binding = bind_grid(random_polygon(seed), Settings { limit, margin: 0.6, weighting, floor })
      for i, row in whole.weights {
        (weights, strength) = plain_floored(row, limit, floor)
        expect_same_weights(binding.weights[i], weights)
        expect binding.strengths[i].is_near(strength, 1e-15)
        expect binding.follows_fit[i] or binding.weights[i] == row
        if not row.is_empty() { expect_positive_mix_in_order(binding.weights[i], row) }
      }
    }
  }
}
