// Binding with a margin, and how the near misses that it binds move.

import cage { Binding, Cage, Weighting }
import vectors { vec2 }
import ./support/bindings { Settings, bind_grid, cell_size, no_limit }
import ./support/comparing { expect_near, pairs_of }
import ./support/shapes {
  all_cells, dragged_square, kicked_legs, legs, nearest_foot, points, quarter_turn, random_polygon,
  square, u_shape,
}

test "a near miss has the weights of the nearest place, and isn't pulled onto it" {
  drawing = points([(2.0, -0.5), (-0.25, -0.25), (2.0, 0.25), (-0.4, -0.4), (2.0, -0.75)])
  binding = Binding(Cage(square()), drawing, margin: 0.5)
  expect pairs_of(binding.weights[0]) == [(0, 0.5), (1, 0.5)]
    and pairs_of(binding.weights[1]) == [(0, 1.0)]
  expect binding.weights[2].size == 4
    and binding.weights[2] == Cage(square()).weights_at(drawing[2])
  expect binding.outside == [3, 4]
  expect binding.blend([2.0, 4.0, 0.0, 0.0])[..2] == [3.0, 2.0]
  expect binding.deform(square()) == drawing

  turned = binding.deform(square().map(quarter_turn))
  expect_near(turned[..2], points([(0.5, 2.0), (0.25, -0.25)]))
  expect_near(binding.deform(dragged_square(8.0, 8.0))[..2], points([(1.75, -0.75), (-0.5, -0.5)]))
  expect turned[3..] == drawing[3..]
}

test "a near miss is trimmed like any other point" {
  drawing = points([(3.0, -0.5), (2.0, -0.5), (-0.25, -0.25)])
  binding = Binding(Cage(square()), drawing, max_weights: 1, margin: 0.5)
  expect binding.weights.map(row => pairs_of(row)) == [[(1, 1.0)], [(0, 1.0)], [(0, 1.0)]]
  expect binding.strengths == [0.5, 0.0, 1.0]
  expect_near(
    binding.deform(dragged_square(8.0, 8.0)),
    points([(2.75, -0.75), (1.75, -0.75), (-0.5, -0.5)]),
  )
}

test "a margin binds a slanted edge's points that were saved in 32-bit floats" {
  rest = Cage(points([(0.0, 0.0), (10.0, 3.0), (2.0, 9.0)]))
  saved = List.filled_by(101, i => vec2(F64(i) / 10.0, F64(3 * i) / 100.0).to_f32().to_f64())
  expect Binding(rest, saved).outside.size == 40
  expect Binding(rest, saved, margin: 1e-5).outside == []
}

test "a near miss between two edges goes to the nearer, or to the first if they tie" {
  binding = Binding(Cage(u_shape()), points([(3.0, 5.0), (2.5, 5.0)]), margin: 1.0)
  expect pairs_of(binding.weights[0]) == [(3, 0.75), (4, 0.25)]
  expect pairs_of(binding.weights[1]) == [(5, 0.25), (6, 0.75)]
}

test "beside a thin cage, a near miss moves further than any handle" {
  var corners = points([(0.0, 0.0), (100.0, 0.0), (100.0, 1.0), (0.0, 1.0)])
  binding = Binding(Cage(corners), [vec2(0.0, -5.0)], margin: 5.0)
  corners[2] = vec2(100.0, 11.0)
  expect_near(binding.deform(corners), [vec2(0.0, -30.0)])
}

test "near misses part along the middle of a notch" {
  drawing = points([(49.0, 50.0), (50.0, 50.0), (51.0, 50.0)])
  binding = Binding(Cage(legs()), drawing, margin: 5.0, weighting: each(Weighting.all))
  expected = points([(49.98263, 50.0), (51.22829, 50.0), (95.01737, 50.0)])
  expect_near(binding.deform(kicked_legs()), expected, 5e-6)
}

test "a point is reported and left alone exactly when it's beyond the margin" (seed: u32) {
  cells = random_polygon(seed)
  without = bind_grid(random_polygon(seed))
  for margin in 1..4 {
    binding = bind_grid(random_polygon(seed), Settings { margin: F64(margin) * cell_size })
    moved = binding.deform(binding.corners.map(corner => corner + 1.0))
    for i, cell in all_cells() {
      foot = nearest_foot(cells, cell)
      is_beyond = without.outside.has(i) and foot.gap > margin * margin * foot.span
      expect binding.outside.has(i) == is_beyond and (moved[i] == binding.points[i]) == is_beyond
    }
  }
}

test "a margin changes nothing for a point that's bound without one" (seed: u32) {
  for limit in [1, 2, 3, no_limit] {
    without = bind_grid(random_polygon(seed), Settings { limit })
    binding = bind_grid(random_polygon(seed), Settings { limit, margin: 0.6 })
    bent = binding.corners.map(corner => corner * corner.x)
    moved = binding.deform(bent)
    for i, point in without.deform(bent) {
      expect without.outside.has(i) or (binding.weights[i], moved[i]) == (without.weights[i], point)
    }
  }
}

test "an unmoved cage of any size gives back a near miss at any distance" {
  unit = each(1e-310, 1.0, 4e307)
  corners = square().map(corner => corner * unit)
  drawing = points([(-1e-300, -1e-300), (-1.0, 1e-310), (-1e308, 1e308)])
  binding = Binding(Cage(corners), drawing, max_weights: each(1, 2), margin: F64.max_value())
  expect binding.outside == [] and binding.deform(corners) == drawing
}
