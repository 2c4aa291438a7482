// Points that start close together in the cage stay close, however its corners are moved.

import cage { Binding, Cage, Point, WeightLimit, Weighting }
import random
import vectors { vec2 }
import ./support/bindings { Settings, all_settings, bind, limits_up_to, random_floor }
import ./support/comparing { corners_of, expect_near }
import ./support/shapes {
  all_cells, cells_inside, dragged_square, random_maze, random_polygon, ring, slit, square, tilted,
}

// Drags a corner, and measures a circle of points that crosses each line where the kept corners
// change.
fn widest_gap(count: Size, limit: WeightLimit) -> F64 {
  circle = ring(count).map(point => point * 0.6)
  var dragged = ring(12)
  dragged[0] += vec2(1.0, 1.0)
  moved = Binding(Cage(ring(12)), circle, max_weights: limit).deform(dragged)
  var widest = 0.0
  for i, point in moved {
    widest = max(widest, (point - moved[(i + 1) % count]).length())
  }

  widest
}

// Ten times the points make a stretch's gaps a tenth as wide, but leave a tear as it was.
test "dragging a corner doesn't tear a trimmed drawing" {
  limit = each(1..=12)
  expect widest_gap(4000, limit) < 0.12 * widest_gap(400, limit)
}

test "dragging a square doesn't tear it at the center, where the weights tie" {
  around = ring(8).map(offset => offset * 1e-9 + 2.0)
  moved = Binding(Cage(square()), [vec2(2.0, 2.0)] + around, max_weights: each(1, 2, 3))
    .deform(dragged_square(8.0, 8.0))
  expect_near(moved[..1], [vec2(3.0, 3.0)])
  expect_near(moved[1..], List.filled(8, vec2(3.0, 3.0)), 1e-8)
}

// Moves each point its own way, by up to half the width along each axis.
fn jostled(places: [Point], width: F64, edit rng: random.Rng) -> List<Point> {
  places.map(place => place + (vec2(rng.float(), rng.float()) - 0.5) * width)
}

// Jostles the corners, and expects each place to stay close to a point that's 1e-9 away.
fn expect_no_tear_at(places: [Point], corners: [Point], edit rng: random.Rng) {
  rest = Cage(corners)
  moved_corners = jostled(corners, 1.0, edit rng)
  nudged = jostled(places, 1e-9, edit rng)
  for settings in all_settings(limits: limits_up_to(corners.size), margins: [0.0], floors: [
    0.0,
    random_floor(edit rng),
  ]) {
    (here, beside) = (bind(rest, places, settings), bind(rest, nudged, settings))
    moved_beside = beside.deform(moved_corners)
    for i, moved in here.deform(moved_corners) {
      if here.outside.has(i) or beside.outside.has(i) { continue }
      expect (moved - moved_beside[i]).length() < 1e-6
    }
  }
}

// Weights tie on a regular cage's lines of symmetry.
test "no move of the corners tears a drawing where weights tie" (seed: u32) {
  var rng = random.new(seed)
  count = 3 + rng.below(10)
  ties = ring(2 * count).map(point => point * rng.float() * 0.5) + [vec2(0.0, 0.0)]
  expect_no_tear_at(ties, ring(count), edit rng)
}

// The grid has points on edges, on corners and in line with two corners.
test "no move of the corners tears a drawing at the outline" (seed: u32) {
  var rng = random.new(seed)
  corners = random_polygon(seed).map(cell => cell.point())
  expect_no_tear_at(all_cells().map(cell => cell.point()), corners, edit rng)
}

// That happens where a point is in line with two corners, as most in a maze are.
test "no move of the corners tears a drawing where an edge comes into sight" (seed: u32) {
  var rng = random.new(seed)
  maze = random_maze(seed)
  eyes = cells_inside(maze, edit rng).map(cell => cell.point() * 0.4)
  expect_no_tear_at(eyes, maze.map(cell => cell.point() * 0.4), edit rng)
}

test "a drawing doesn't tear below a hairline slit, where its walls come into sight" {
  var rng = random.new(1)
  width = each(1e-3, 1e-9, 1e-13)
  places =
    List.filled_by(30, i => tilted(vec2(2.0 + width * F64(i % 3) / 2.0, 0.1 + F64(i) * 0.06)))
  expect_no_tear_at(places, slit(width).map(tilted), edit rng)
}

// In a lopsided cage the kept corners don't change on the grid, so this closes in on such a place
// by halving a random line. It returns a point on either side.
fn straddle_a_change(rest: Cage, settings: Settings, edit rng: random.Rng) -> List<Point> {
  var ends = List.filled_by(2, _ => vec2(rng.float(), rng.float()) * 8.0)
  for _ in 0..36 {
    middle = (ends[0] + ends[1]) / 2.0
    kept = bind(rest, [ends[0], middle], settings).weights.map(row => corners_of(row))
    ends[if kept[0] == kept[1] { 0 } else { 1 }] = middle
  }

  ends
}

fn expect_no_tear_where_kept_corners_change(corners: [Point], edit rng: random.Rng) {
  rest = Cage(corners)
  moved_corners = jostled(corners, 1.0, edit rng)
  for settings in all_settings(
    limits: List.filled_by(20, _ => 1 + rng.below(corners.size - 1)),
    margins: [0.0],
    floors: [0.0, random_floor(edit rng)],
  ) {
    binding = bind(rest, straddle_a_change(rest, settings, edit rng), settings)
    moved = binding.deform(moved_corners)
    expect not binding.outside.is_empty() or (moved[0] - moved[1]).length() < 1e-6
  }
}

test "no move of the corners tears a drawing where the kept corners change" (seed: u32) {
  var rng = random.new(seed)
  corners = random_polygon(seed).map(cell => cell.point())
  expect_no_tear_where_kept_corners_change(corners, edit rng)
}

test "no move of a maze's corners tears a drawing where the kept corners change" (seed: u32) {
  var rng = random.new(seed)
  corners = random_maze(seed).map(cell => cell.point() * 0.4)
  expect_no_tear_where_kept_corners_change(corners, edit rng)
}

// Puts the floor on either side of each weight, and of half of it, where the fading begins.
test "nothing jumps as a weight crosses the floor or starts to fade" (seed: u32) {
  var rng = random.new(seed)
  cells = random_polygon(seed)
  cage = Cage(cells.map(cell => cell.point()))
  bent = cage.corners.map(corner => corner + vec2(rng.float(), rng.float()))
  for weighting in Weighting.all {
    for point in cells_inside(cells, edit rng).first_items(3).map(cell => cell.point()) {
      limit = 1 + rng.below(2 * cells.size)
      values = cage.weights_at(point, weighting).map(weight => weight.value)
      for floor in values + values.map(value => value / 2.0) {
        if not (1e-9 < floor < 0.99) { continue }
        below = bind(cage, [point], Settings { limit, weighting, floor: floor - 1e-9 })
        above = bind(cage, [point], Settings { limit, weighting, floor: floor + 1e-9 })
        expect_near(below.deform(bent), above.deform(bent), 1e-6)
      }
    }
  }
}
