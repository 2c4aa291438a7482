// Which triangles are listed as flipped, and which count as flat.

import cage { Binding, Cage, Point, Triangle, Weighting }
import math
import random
import vectors { vec2 }
import ./support/bindings { Settings, all_settings, bind, bind_grid, no_limit, random_floor }
import ./support/shapes {
  all_cells, area, dragged_square, points, quarter_turn, random_cells, random_polygon, ring, slit,
  square, tilted,
}

// Four triangles around the square's center, which is point 4. The last winds the other way.
const fan: List<Triangle> = [[0, 1, 4], [1, 2, 4], [2, 3, 4], [0, 3, 4]]

fn fan_flips(moved_corners: [Point]) -> List<Int> {
  binding = Binding(Cage(square()), square() + [vec2(2.0, 2.0)])
  binding.flipped(fan, binding.deform(moved_corners))
}

test "dragging a corner through the drawing flips the triangles that it passes" {
  expect fan_flips(dragged_square(3.0, 3.0)) == []
  expect fan_flips(dragged_square(1.0, 1.0)) == [1, 2]
}

test "a mirror flips every triangle, and a half turn or a flattening flips none" {
  expect fan_flips(square().map(corner => vec2(-corner.x, corner.y))) == [0, 1, 2, 3]
  expect fan_flips(square().map(corner => -corner)) == []
  expect fan_flips(square().map(corner => vec2(corner.x, 0.0))) == []
}

test "a triangle flips each time that it's listed, unless it repeats a point or is all unbound" {
  drawing = points([(1.0, 1.0), (3.0, 1.0), (1.0, 3.0), (9.0, 9.0), (12.0, 9.0), (9.0, 12.0)])
  binding = Binding(Cage(square()), drawing)
  moved = binding.deform(square().map(corner => vec2(4.0 - corner.x, corner.y)))
  triangles: List<Triangle> = [[0, 1, 2], [0, 0, 1], [3, 4, 5], [0, 1, 2], [2, 1, 0]]
  expect binding.flipped(triangles, moved) == [0, 3, 4]
}

test "an unmoved cage flips nothing, not even a sliver" (seed: u32) {
  slivers: List<Triangle> = List.filled_by(61, i => [i, i + 10, i + 20])
  for limit in [2, no_limit] {
    binding = bind_grid(random_polygon(seed), Settings { limit })
    expect binding.flipped(slivers, binding.deform(binding.corners)) == []
  }
}

type Pick = Int where 0 <= it < 8

test "flips are those of a model in whole numbers" (seed: u32, picks: List<[Pick; 3]>) {
  var rng = random.new(seed)
  (before, after) = (random_cells(edit rng, 8), random_cells(edit rng, 8))
  triangles = picks.map(pick => [Int(pick[0]), Int(pick[1]), Int(pick[2])])
  var expected = List<Int>()
  for i, [a, b, c] in triangles {
    if area(before[a], before[b], before[c]) * area(after[a], after[b], after[c]) < 0 {
      expected.push(i)
    }
  }

  binding = Binding(Cage(square()), before.map(cell => cell.point()))
  expect binding.flipped(triangles, after.map(cell => cell.point())) == expected
}

// Takes the whole cage through a random linear map and a shift, and expects a triangle to flip
// exactly when the map mirrors and the triangle has an area, both worked out in whole numbers.
// About 40% of the maps flatten the cage, and many of the triangles are flat to begin with.
fn expect_flips_only_if_mirrored(
  corners: [Point],
  place: fn(Point) -> Point,
  settings: Settings,
  edit rng: random.Rng,
) {
  cells = all_cells()
  drawing = cells.map(cell => place(cell.point()))
  binding = bind(Cage(corners.map(place)), drawing, settings)
  bound = List.filled_by(cells.size, i => Int(i)).filter(i => not binding.outside.has(i))
  triangles: List<Triangle> = List.filled_by(100, _ => {
    [bound[rng.below(bound.size)], bound[rng.below(bound.size)], bound[rng.below(bound.size)]]
  })

  for _ in 0..6 {
    [xx, xy, yx, yy] = List.filled_by(4, _ => rng.below(3) - 1) else panic("there are four")
    size = 0.7 * 1000.0.powi(rng.below(3) - 1)
    shift = vec2(rng.float(), rng.float()) * 1000.0.powi(rng.below(3) - 1)
    moved = binding.deform(corners.map(corner => {
      mapped = vec2(corner.dot(vec2(F64(xx), F64(xy))), corner.dot(vec2(F64(yx), F64(yy))))
      place(mapped * size + shift)
    }))

    var expected = List<Int>()
    for i, [a, b, c] in triangles {
      if xx * yy < xy * yx and area(cells[a], cells[b], cells[c]) != 0 { expected.push(i) }
    }

    expect binding.flipped(triangles, moved) == expected
  }
}

test "moving the whole cage flips triangles only if it's mirrored" (seed: u32) {
  var rng = random.new(seed)
  corners = random_polygon(seed).map(cell => cell.point())
  for settings in all_settings(
    limits: [1 + rng.below(corners.size - 1), no_limit],
    margins: [0.0, 2.0],
    floors: [0.0, random_floor(edit rng)],
  ) {
    expect_flips_only_if_mirrored(corners, tilted, settings, edit rng)
  }
}

test "in any units, and far from the origin, triangles flip only if they're mirrored" (seed: u32) {
  var rng = random.new(seed)
  corners = random_polygon(seed).map(cell => cell.point())
  for settings in all_settings(
    limits: [1 + rng.below(corners.size - 1), no_limit],
    margins: [0.0],
    floors: [0.0],
  ) {
    for unit in [0.3, 1e-300, 1e300] {
      expect_flips_only_if_mirrored(corners, point => tilted(point) * unit, settings, edit rng)
    }

    expect_flips_only_if_mirrored(corners, point => tilted(point) + 5e6, settings, edit rng)
  }
}

test "near misses that are far from the cage flip only if they're mirrored" (seed: u32) {
  var rng = random.new(seed)
  corners = random_polygon(seed).map(cell => cell.point())
  settings = Settings { limit: 1 + rng.below(corners.size), margin: 20.0 }

  // The fit magnifies rounding at points that are far from a small or a thin cage.
  for size in [vec2(1.0, 1.0), vec2(1e-3, 1e-3), vec2(1.0, 1e-3)] {
    shrunk = corners.map(corner => corner.times(size) + 4.0)
    expect_flips_only_if_mirrored(shrunk, tilted, settings, edit rng)
  }

  // This cage ends up at the origin, and no point is near enough to show how far it's shifted.
  speck = corners.map(corner => corner * 1e-4 - 2.0)
  expect_flips_only_if_mirrored(speck, point => tilted(point + 2.0), settings, edit rng)
}

// A longer sum is rounded more.
test "moving a cage of thousands of corners flips triangles only if it's mirrored" {
  var rng = random.new(each(0..10))
  round = ring(2000).map(corner => corner * 6.0 + 4.0)
  for settings in all_settings(limits: [2, no_limit], margins: [0.0], floors: [0.0]) {
    expect_flips_only_if_mirrored(round, tilted, settings, edit rng)
  }
}

// So is a sum of large weights that cancel. The strip runs from far off the slit to right beside
// it.
test "triangles beside a hairline slit flip when they're mirrored, and not when they're squashed" {
  corners = slit(each(1e-3, 1e-6, 1e-9))
  strip = List.filled_by(40, i => vec2(2.0 - 0.5.powi(i / 2), 2.7 + 0.4 * F64(i % 2)))
  triangles: List<Triangle> = List.filled_by(38, i => [i, i + 1, i + 2])
  binding = Binding(Cage(corners), strip, weighting: each(Weighting.all))
  squashed = binding.deform(corners.map(corner => tilted(vec2(corner.y, 0.0))))
  expect binding.flipped(triangles, squashed) == []
  mirrored = binding.deform(corners.map(corner => tilted(vec2(corner.y, corner.x))))
  expect binding.flipped(triangles, mirrored).size == 38
}

// A square's corners and center move exactly, but these points are rounded.
test "squashing a detailed drawing to a line or a point flips nothing" {
  grid = List.filled_by(100, i => vec2(F64(i % 10), F64(i / 10)) * 0.3 + 0.5)
  triangles: List<Triangle> = List.filled_by(9, i => [11 * i, 11 * i + 1, 11 * i + 10])
  binding = Binding(Cage(square()), grid)
  width = each(1.0, 0.0)
  moved = binding.deform(square().map(corner => vec2(corner.x * width, 0.0)))
  expect binding.flipped(triangles, moved) == []
}

test "shifting the cage doesn't flip a triangle that lies along one of its edges" {
  corners = points([(0.0, 0.0), (10.0, 3.0), (2.0, 9.0)])
  binding = Binding(Cage(corners), List.filled_by(101, i => corners[1] * (F64(i) / 100.0)))
  slivers: List<Triangle> = List.filled_by(99, i => [i, i + 1, i + 2])
  moved = binding.deform(corners.map(corner => corner + vec2(1.0, 0.0)))
  expect binding.flipped(slivers, moved) == []
}

test "a triangle that's thin or tiny, but not by rounding, can flip" {
  unit = each(1.0, 1e-300, 4e307)
  drawing = points([(1.0, 1.0), (each(3.0, 1.0 + 1e-12), 1.0), (1.0, 1.0 + 1e-12)])
  binding = Binding(Cage(square().map(p => p * unit)), drawing.map(p => p * unit))
  moved = binding.deform(binding.corners.map(corner => vec2(corner.y, corner.x)))
  expect binding.flipped([[0, 1, 2], [1, 2, 0], [2, 1, 0]], moved) == [0, 1, 2]
}

test "enlarging the cage doesn't hide a thin triangle's flip" {
  binding = Binding(Cage(square()), points([(1.0, 1.0), (3.0, 1.0), (1.0, 1.0 + 1e-12)]))
  moved = binding.deform(square().map(corner => vec2(corner.y, corner.x) * 1e6))
  expect binding.flipped([[0, 1, 2]], moved) == [0]
}

test "a triangle whose points are all on one edge is flat, though they miss it on either side" {
  drawing = points([(1.0, 3.9e-14), (2.0, -3.9e-14), (3.0, 3.9e-14)])
  binding = Binding(Cage(square()), drawing)
  expect binding.weights.all(row => row.size == 2)
  expect binding.flipped([[0, 1, 2]], binding.deform(square().map(corner => -corner))) == []
}

test "squashing a drawing flips nothing, even in the smallest floats" {
  unit = 1e-318
  corners = square().map(corner => corner * unit)
  binding = Binding(Cage(corners), ring(50).map(point => (point + 2.0) * unit))
  triangles: List<Triangle> = List.filled_by(30, i => [i, i + 10, i + 20])
  moved = binding.deform(corners.map(corner => tilted(vec2(corner.x, 0.0))))
  expect binding.flipped(triangles, moved) == []
}

test "a near miss that's far away hides no flip" {
  drawing = points([(1.0, 1.0), (1.0, 3.0), (3.0, 1.0), (each(9.0, 1e20, 1e300), 0.0)])
  binding = Binding(Cage(square()), drawing, max_weights: each(2, 4), margin: F64.max_value())
  moved = binding.deform(square().map(corner => vec2(corner.x, 4.0 - corner.y)))
  expect binding.outside == [] and binding.flipped([[0, 1, 2]], moved) == [0]
}

test "an unbound point that's far away hides no flip" {
  far = vec2(each(9.0, 1e20, F64.max_value()), 0.0)
  binding = Binding(Cage(square()), points([(1.0, 1.0), (1.0, 3.0), (3.0, 1.0)]) + [far])
  moved = binding.deform(square().map(corner => vec2(corner.x, 4.0 - corner.y)))
  expect binding.flipped([[0, 1, 2], [0, 1, 3], [3, 0, 1]], moved) == [0, 1, 2]
}

// Takes the square up or down, and asks about the triangle of the first three points.
fn flips_when_raised(drawing: [Point], rise: F64) -> Bool {
  binding = Binding(Cage(square()), drawing)
  moved = binding.deform(square().map(corner => corner + vec2(0.0, rise)))
  binding.flipped([[0, 1, 2]], moved) == [0]
}

test "a triangle with two distant unbound points hasn't flipped if it's flat, before or after" {
  expect not flips_when_raised(points([(-353.1, -141.24), (1.6, 0.64), (478.7, 191.48)]), -1.0)
  expect not flips_when_raised(points([(-290.2, -203.14), (2.5, 0.75), (280.1, 196.07)]), 1.0)
}

test "a thin triangle with two distant unbound points can flip, whatever else is in the drawing" {
  var drawing = points([(-353.1, -141.24), (1.6, 0.640001), (478.7, 191.48)])
  if each(false, true) { drawing.push(vec2(1e15, 1e15)) }
  expect flips_when_raised(drawing, -1.0) and not flips_when_raised(drawing, 1.0)
}

// Returns a number from 1 to 1e100, which is below 1,000 about half of the time.
fn random_factor(edit rng: random.Rng) -> F64 { 10.0.pow(rng.float() * [3.0, 100.0][rng.below(2)]) }

// Tilting makes the second of these level, apart from its rounding.
fn random_direction(edit rng: random.Rng) -> Point {
  angle = math.tau * rng.float()
  [vec2(angle.cos(), angle.sin()), vec2(0.8, -0.6)][rng.below(2)]
}

// Tilts and scales a triangle and the square, and adds a distant point that's no part of either.
fn expect_flip(is_flipped: Bool, triangle: [Point], moved_square: [Point], edit rng: random.Rng) {
  unit = [1.0, 1e-300, 1e100][rng.below(3)]
  drawing = triangle + [vec2(9.0, 9.0) * random_factor(edit rng)]
  cage = Cage(square().map(corner => tilted(corner) * unit))
  binding = Binding(cage, drawing.map(point => tilted(point) * unit), max_weights: 1 + rng.below(8))
  moved = binding.deform(moved_square.map(corner => tilted(corner) * unit))
  found = binding.flipped([[0, 1, 2], [1, 2, 0], [1, 0, 2]], moved)
  expect found.size == if is_flipped { 3 } else { 0 }
}

// The bound point is on the line through the other two or a hair to one side, before and after.
test "a triangle with two unbound points, however distant, flips only if it really turns over" (
  seed: u32,
) {
  var rng = random.new(seed)
  for before in [-1.0, 0.0, 1.0] {
    for after in [-1.0, 0.0, 1.0] {
      (bound, along) = (vec2(rng.float(), rng.float()) + 1.5, random_direction(edit rng))
      near = 10.0 * random_factor(edit rng)
      far = near * random_factor(edit rng) * [-2.0, 2.0][rng.below(2)]
      hair = quarter_turn(along) * 1e-12 * near
      on_line = bound - hair * before
      triangle = [bound, on_line + along * near, on_line + along * far]
      shifted_square = square().map(corner => corner + hair * (after - before))
      expect_flip(before * after < 0.0, triangle, shifted_square, edit rng)
    }
  }
}

// The two bound points aim at the third or a hair to one side, before and after.
test "a triangle with one unbound point, however distant, flips only if it really turns over" (
  seed: u32,
) {
  var rng = random.new(seed)
  for before in [-1.0, 0.0, 1.0] {
    for after in [-1.0, 0.0, 1.0] {
      (pivot, along) = (vec2(rng.float(), rng.float()) + 1.5, random_direction(edit rng))
      aim = along.rotate(vec2(1.0, 1e-11 * before))
      triangle = [pivot, pivot + aim, pivot + along * 10.0 * random_factor(edit rng)]
      swing = vec2(1.0, 1e-11 * (after - before))
      turned_square = square().map(corner => pivot + (corner - pivot).rotate(swing))
      expect_flip(before * after < 0.0, triangle, turned_square, edit rng)
    }
  }
}
