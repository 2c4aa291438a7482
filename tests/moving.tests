// Moving a drawing, by one handle or by an affine map of its whole cage.

import cage { Binding, Cage, Point, Triangle, WeightLimit, Weighting }
import random
import vectors { vec2 }
import ./support/bindings {
  Settings, all_settings, bind_grid, bind_placed_grid, in_u, limits_up_to, no_limit, random_floor,
  sample,
}
import ./support/comparing { expect_near, expect_rounded }
import ./support/shapes {
  dragged_square, points, quarter_turn, random_cave, random_polygon, ring, square, tilted,
}

test "dragging a corner pulls each point by its share, and leaves an unbound one" {
  moved = sample().deform(dragged_square(8.0, 12.0))
  expect moved == points([(3.0, 4.0), (9.0, 9.0), (5.0, 3.0), (8.0, 12.0)])
}

test "the moved corners needn't make a simple polygon" {
  drawing = points([(2.0, 2.0), (4.0, 1.0), (1.0, 4.0), (9.0, 9.0)])
  bow_tie = points([(0.0, 0.0), (4.0, 0.0), (0.0, 4.0), (4.0, 4.0)])
  twisted = Binding(Cage(square()), drawing).deform(bow_tie)
  expect_near(twisted, points([(2.0, 2.0), (3.0, 1.0), (3.0, 4.0), (9.0, 9.0)]))

  spot = vec2(7.0, 7.0)
  collapsed = Binding(Cage(square()), drawing, max_weights: 1).deform(List.filled(4, spot))
  expect_near(collapsed, [spot, spot, spot, drawing[3]])
}

test "a handle may sit on a straight side" {
  var corners = points([(0.0, 0.0), (2.0, 0.0), (4.0, 0.0), (4.0, 4.0), (0.0, 4.0)])
  drawing = points([(2.0, 2.0), (1.0, 0.0)])
  binding = Binding(Cage(corners), drawing, weighting: each(Weighting.all))
  expected = [(0, 0.176777), (1, 0.146447), (2, 0.176777), (3, 0.25), (4, 0.25)]
  expect_rounded(binding.weights[0], expected)

  corners[1] = vec2(2.0, -1.0)
  moved = binding.deform(corners)
  expect_near(moved[..1], [vec2(2.0, 1.853553)], 5e-7)
  expect_near(moved[1..], [vec2(1.0, -0.5)])
}

test "an unmoved cage gives back the very same points" (seed: u32) {
  binding = bind_grid(random_polygon(seed))
  expect binding.deform(binding.corners) == binding.points
}

fn shear_and_shift(point: Point) -> Point {
  vec2(0.6 * point.x - 1.7 * point.y + 5.0, 0.9 * point.x + 0.2 * point.y - 3.0)
}

test "turning, stretching or shifting the whole cage does the same to its contents" (seed: u32) {
  binding = bind_grid(random_polygon(seed))
  for i, moved in binding.deform(binding.corners.map(shear_and_shift)) {
    if binding.outside.has(i) {
      expect moved == binding.points[i]
    } else {
      expect (moved - shear_and_shift(binding.points[i])).length() < 1e-12
    }
  }
}

test "a point on a corner lands exactly on the moved corner" (seed: u32) {
  corners = bind_grid(random_polygon(seed)).corners
  moved = corners.map(shear_and_shift)
  expect Binding(Cage(corners), corners).deform(moved) == moved
}

test "the fit of a dragged square is the nearest that an affine map can come" {
  fit = sample().fit(dragged_square(8.0, 8.0))
  for i, place in points([(-1.0, -1.0), (5.0, 1.0), (7.0, 7.0), (1.0, 5.0)]) {
    expect (fit.apply(square()[i]) - place).length() < 1e-14
  }
}

test "a trimmed drawing stays put at rest, and follows a cage that's shifted" (seed: u32) {
  shift = vec2(7.0, -2.0)
  for limit in 1..6 {
    binding = bind_grid(random_polygon(seed), Settings { limit })
    expect binding.deform(binding.corners) == binding.points
    for i, moved in binding.deform(binding.corners.map(corner => corner + shift)) {
      expect binding.outside.has(i) or (moved - binding.points[i] - shift).length() < 1e-12
    }
  }
}

// Expects a drawing to stay put at rest, and to follow its cage through a random affine map, which
// mirrors it half of the time.
fn expect_follows_whole_cage(binding: Binding, unit: F64, edit rng: random.Rng) {
  expect binding.deform(binding.corners) == binding.points

  [x_axis, y_axis, shift] =
    List.filled_by(3, _ => vec2(rng.float(), rng.float()) * 4.0 - 2.0) else panic("there are three")
  moved = binding.deform(binding.corners.map(at => x_axis * at.x + y_axis * at.y + shift * unit))
  var expected = binding.points.map(at => x_axis * at.x + y_axis * at.y + shift * unit)
  for i in binding.outside { expected[i] = binding.points[i] }
  for i, point in moved {
    expect (point - expected[i]).max_abs_component() < 1e-12 * unit
  }
}

test "a drawing follows any affine move of its cage, in any units" (seed: u32) {
  var rng = random.new(seed)
  outline = random_polygon(seed)
  for unit in [0.3, 1e-300, 1e300] {
    for settings in all_settings(
      limits: limits_up_to(outline.size),
      margins: [0.0, 2.0 * unit],
      floors: [0.0, random_floor(edit rng)],
    ) {
      binding = bind_placed_grid(outline, point => tilted(point) * unit, settings)
      expect_follows_whole_cage(binding, unit, edit rng)
    }
  }
}

test "a drawing follows any affine move of a cage that's thin and slanted" (seed: u32) {
  var rng = random.new(seed)
  outline = random_polygon(seed)
  sizes = [(1e-4, 1.0), (1e-8, 1.0), (1e-11, 1.0), (1e-8, 0.3), (1e-8, 1e-300), (1e-8, 1e300)]
  for (height, unit) in sizes {
    for settings in all_settings(
      limits: [1 + rng.below(2), 1 + rng.below(outline.size), no_limit],
      margins: [0.0, 2.0 * height * unit],
      floors: [0.0],
    ) {
      binding = bind_placed_grid(outline, at => tilted(vec2(at.x, at.y * height)) * unit, settings)
      expect_follows_whole_cage(binding, unit, edit rng)
    }
  }
}

test "a drawing follows any affine move of a cage with many corners" (seed: u32) {
  var rng = random.new(seed)
  cave = random_cave(seed)
  for settings in all_settings(limits: [1 + rng.below(cave.size)], margins: [0.0], floors: [
    0.0,
    random_floor(edit rng),
  ]) {
    expect_follows_whole_cage(bind_grid(cave, settings), 1.0, edit rng)
  }
}

test "a trimmed drawing follows a shift that dwarfs its cage" {
  corners = ring(each(3..12)).map(corner => corner * 1e-300)
  shift = vec2(0.7e300, -0.1e300)
  binding = Binding(Cage(corners), [vec2(1e-301, 0.0)], max_weights: 2)
  expect binding.deform(corners.map(corner => corner + shift)) == [shift]
}

fn round_cage() -> Cage { Cage(ring(12).map(corner => corner * 200.0)) }

// A grid with spacing 5 over the round cage, and those of its triangles that are bound.
fn round_drawing(limit: WeightLimit) -> (Binding, List<Triangle>) {
  grid = List.filled_by(81 * 81, i => vec2(F64(i % 81), F64(i / 81)) * 5.0 - 200.0)
  binding = Binding(round_cage(), grid, max_weights: limit)
  var triangles = List<Triangle>()
  for at in 81..grid.size {
    if at % 81 > 0 {
      triangles.extend([[at - 82, at - 81, at], [at - 82, at, at - 1]])
    }
  }

  triangles.retain(triangle => triangle.all(i => not binding.weights[i].is_empty()))
  (binding, triangles)
}

test "a trimmed drawing follows a quarter turn, and nothing flips" {
  limit = each(1..=12)
  turned = round_cage().corners.map(quarter_turn)
  two = Binding(round_cage(), points([(50.0, 20.0), (0.0, 0.0)]), max_weights: limit)
  expect_near(two.deform(turned), points([(-20.0, 50.0), (0.0, 0.0)]))

  (binding, triangles) = round_drawing(limit)
  expect binding.flipped(triangles, binding.deform(turned)) == []
}

test "by sight, a point follows a quarter turn at any limit" {
  binding = in_u(Settings { limit: each(1..=8), weighting: :line_of_sight })
  expect_near(binding.deform(binding.corners.map(quarter_turn)), [vec2(-5.0, 1.0)])
}

test "a gentle bend with 6 weights is near the untrimmed one, and nothing flips" {
  bent = round_cage().corners.map(corner => corner + vec2(0.0, corner.x * corner.x / 500.0))
  (binding, triangles) = round_drawing(6)
  expect binding.flipped(triangles, binding.deform(bent)) == []
  expect_near(binding.deform(bent), round_drawing(12).0.deform(bent), 1.5)
}
