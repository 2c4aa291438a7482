// Binding by line of sight, and what that keeps apart.

import cage { Binding, Cage, Point }
import random
import vectors { vec2 }
import ./support/bindings { Settings, bind, bind_grid, in_u, no_limit, random_floor }
import ./support/comparing { expect_near, expect_rounded, pairs_of }
import ./support/seeing { plain_wedges }
import ./support/shapes {
  cells_inside, kick_marks, kicked_legs, legs, legs_grid, nudged_grid_point, points, random_cave,
  random_outlines, random_polygon, u_shape,
}

fn opened_u() -> List<Point> {
  var corners = u_shape()
  for i in [2, 3] { corners[i].x += 3.0 }
  corners
}

test "by sight, opening a U leaves its other arm alone, if the listed weights are within the limit" {
  point = vec2(1.0, 5.0)
  binding = in_u(Settings { limit: each(5, no_limit), weighting: :line_of_sight })
  expect_rounded(binding.weights[0], [
    (0, 0.091874),
    (1, 0.004608),
    (5, 0.105278),
    (6, 0.380899),
    (7, 0.417342),
  ])
  expect binding.strengths == [1.0] and binding.deform(opened_u()) == [point]
  expect_near(
    Binding(Cage(binding.corners), [point]).deform(opened_u()),
    [vec2(0.96244, 5.0)],
    5e-6,
  )
}

test "by sight, a trimmed point follows the fit of all the corners" {
  binding = in_u(Settings { limit: 3, weighting: :line_of_sight })
  expect_rounded(binding.weights[0], [(5, 0.021348), (6, 0.460306), (7, 0.518346)])
  expect binding.strengths[0].round_to(6) == 0.627898
  expect_near(binding.deform(opened_u()), [vec2(1.058247, 5.0)], 5e-7)
}

test "by sight, a near miss still follows the fit, and a point on the outline its edge" {
  drawing = points([(2.0, 5.0), (2.25, 5.0), (3.0, 5.0)])
  binding = bind(Cage(u_shape()), drawing, Settings { margin: 0.5, weighting: :line_of_sight })
  expect pairs_of(binding.weights[each(0, 1)]) == [(5, 0.25), (6, 0.75)] and binding.outside == [2]

  moved = binding.deform(opened_u())
  expect moved[0] == drawing[0] and moved[2] == drawing[2]
  expect_near(moved[1..2], [vec2(2.325, 5.0)])
}

test "by sight, kicking one leg leaves the other where it is, and its values out of the other" {
  grid = legs_grid()
  binding = Binding(Cage(legs()), grid, weighting: :line_of_sight)
  (moved, blended) = (binding.deform(kicked_legs()), binding.blend(kick_marks()))
  for i, point in grid {
    if point.x <= 45.0 and point.y < 200.0 { expect moved[i] == point and blended[i] == 0.0 }
    if blended[i] is some(mark) { expect 0.0 <= mark <= 1.0 + 1e-15 }
  }

  shin = vec2(35.0, 45.0)
  expect (Binding(Cage(legs()), [shin]).deform(kicked_legs())[0] - shin).length().round_to(1)
    == 13.9
}

test "by sight, a handle whose edges are both hidden has no effect, however far it's moved" (
  seed: u32,
) {
  var rng = random.new(seed)
  for cells in random_outlines(seed) {
    rest = Cage(cells.map(cell => cell.point()))
    bent = rest.corners.map(corner => corner + vec2(rng.float(), rng.float()))
    values = cells.map(_ => rng.float())
    for eye in cells_inside(cells, edit rng) {
      seen = Set.of(plain_wedges(cells, eye)
        .flat_map(wedge => [wedge.edge, (wedge.edge + 1) % cells.size]))
      flung =
        List.filled_by(cells.size, k => if seen.has(k) { bent[k] } else { vec2(1e308, -1e308) })
      spoiled = List.filled_by(cells.size, k => if seen.has(k) { values[k] } else { F64.nan() })

      // This is the lowest limit that leaves the point untrimmed.
      binding =
        Binding(rest, [eye.point()], max_weights: max(seen.size, 1), weighting: :line_of_sight)
      expect binding.deform(flung) == binding.deform(bent)
      expect binding.blend(spoiled) == binding.blend(values)
    }
  }
}

fn expect_blends_within_range(binding: Binding, edit rng: random.Rng) {
  expect binding.weights.all(row => row.all(weight => weight.value > 0.0))
  for blended in binding.blend(binding.corners.map(_ => F64(rng.below(2)))) {
    if blended is some(value) { expect 0.0 <= value <= 1.0 + 1e-15 }
  }
}

test "by sight, every weight is positive, and a blend stays within the corners' values" (
  seed: u32,
) {
  var rng = random.new(seed)
  for limit in [1 + rng.below(6), no_limit] {
    settings = Settings { limit, weighting: :line_of_sight }
    for floor in [0.0, random_floor(edit rng)] {
      binding = bind_grid(random_polygon(seed), Settings { ..settings, margin: 0.6, floor })
      expect_blends_within_range(binding, edit rng)
    }

    expect_blends_within_range(bind_grid(random_cave(seed), settings), edit rng)
    for _ in 0..10 {
      corners = List.filled_by(3 + rng.below(4), _ => nudged_grid_point(edit rng))
      rest = Cage(corners) catch _ { continue }
      drawing = List.filled_by(50, _ => nudged_grid_point(edit rng))
      expect_blends_within_range(bind(rest, drawing, settings), edit rng)
    }
  }
}

test "the weighting matters only to the points that are inside" (seed: u32) {
  for limit in [1, 2, no_limit] {
    whole = bind_grid(random_polygon(seed), Settings { limit, margin: 0.4 })
    seen =
      bind_grid(random_polygon(seed), Settings { limit, margin: 0.4, weighting: :line_of_sight })
    expect seen.outside == whole.outside

    rest = Cage(whole.corners)
    bent = whole.corners.map(corner => corner * corner.x)
    moved = seen.deform(bent)
    for i, point in whole.deform(bent) {
      if rest.locate(whole.points[i]) is :inside { continue }
      expect (seen.weights[i], seen.strengths[i], moved[i])
        == (whole.weights[i], whole.strengths[i], point)
    }
  }
}
