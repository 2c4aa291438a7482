import math
import random
import vectors { vec2 }
import ./tests/support/comparing { corners_of, expect_near, expect_rounded, values_of }
import ./tests/support/seeing { plain_sight_weights, plain_wedges, spread }
import ./tests/support/shapes {
  Cell, all_cells, cave_width, cells_inside, random_outlines, is_between, is_simple, nearest_foot,
  notched, nudged_grid_point, points, random_cave, random_cells, random_polygon, ring, slit, square,
  tilted, u_shape, winds_around,
}

test "a cage keeps its corners as they were given" {
  expect Cage.new(square()).corners == square()
  expect Cage.new(square().reversed()).corners == square().reversed()
}

test "a cage needs three finite corners" {
  count = each(0..3)
  expect Cage.new(square()[..count]) fails :too_few_corners(count)
  expect Cage.new(square() + [vec2(each(F64.nan(), F64.infinity()), 2.0)]) fails :corner_not_finite(
    4
  )
}

test "a corner can't be repeated, even to close the outline" {
  expect Cage.new(square() + [vec2(0.0, each(0.0, 1e-16))]) fails :repeated_corner(0, 4)
  expect Cage.new(points([(0.0, 0.0), (0.0, 0.0), (0.0, 0.0)])) fails :repeated_corner(0, 1)
}

test "edges can't cross or fold back" {
  bow_tie = points([(0.0, 0.0), (4.0, 4.0), (4.0, 0.0), (0.0, 4.0)])
  expect Cage.new(bow_tie) fails :edges_meet(0, 2)
  expect Cage.new(points([(0.0, 0.0), (4.0, 0.0), (2.0, 0.0)])) fails :edges_meet(0, 2)
}

fn pinched(gap: F64) -> List<Point> {
  points([(0.0, 0.0), (4.0, 0.0), (4.0, 4.0), (2.0, gap), (0.0, 4.0)])
}

test "a corner may come close to an edge, but not within rounding" {
  expect Cage.new(pinched(1e-12)) succeeds
  expect Cage.new(pinched(each(0.0, 1e-15))) fails :edges_meet(0, 3)
}

test "a polygon is accepted exactly when it's simple, in any units" (seed: u32) {
  var rng = random.new(seed)
  for count in 3..8 {
    cells = random_cells(edit rng, count)
    for unit in [1.0, 0.1, 1e-300, 1e300] {
      corners = cells.map(cell => cell.point() * unit)
      if is_simple(cells) {
        expect Cage.new(corners) succeeds
      } else {
        expect Cage.new(corners) fails _
      }
    }
  }
}

// Moves one corner of a ring to an edge that isn't its own, which spoils the ring only there.
fn expect_edge_stops_corner(count: Size, edge: Size, corner: Size) {
  var corners = ring(count)
  (from, to) = (corners[edge], corners[(edge + 1) % count])
  middle = (from + to) / 2.0

  corners[corner] = from
  expect Cage.new(corners) fails :repeated_corner(i, j)
    and (i, j) == (min(edge, corner), max(edge, corner))

  // The corner stops just short of the edge, comes within rounding of it, and then pokes through.
  corners[corner] = middle * (1.0 - 1e-12)
  expect Cage.new(corners) succeeds

  corners[corner] = middle * (1.0 - 2e-15)
  expect Cage.new(corners) fails :edges_meet(i, j)
    and (i, j) == (min(edge, corner), max(edge, corner))

  corners[corner] = middle * (1.0 + 1e-12)
  own_edges = [(corner + count - 1) % count, corner]
  expect Cage.new(corners) fails :edges_meet(i, j)
    and own_edges.any(own => (i, j) == (min(edge, own), max(edge, own)))
}

test "every corner of a large cage is stopped by every other edge" {
  count = 48
  edge = each(0..count)
  for steps in 2..count {
    expect_edge_stops_corner(count, edge, (edge + steps) % count)
  }
}

test "a cage of hundreds of corners is refused for one flaw, wherever it is" (seed: u32) {
  var rng = random.new(seed)
  count = 50 + rng.below(250)
  edge = rng.below(count)
  expect_edge_stops_corner(count, edge, (edge + 2 + rng.below(count - 2)) % count)
}

test "a refusal says what's wrong" {
  expect "{CageError.too_few_corners(2)}" == "a cage needs at least 3 corners, and this one has 2"
  expect "{CageError.corner_not_finite(4)}" == "corner 4 of the cage isn't finite"
  expect "{CageError.repeated_corner(0, 4)}" == "corners 0 and 4 of the cage are in the same place"
  expect "{CageError.edges_meet(0, 2)}" == "edges 0 and 2 of the cage cross or touch"
}

test "a point is on a corner, on an edge, inside or outside" {
  cage = Cage.new(square())
  expect cage.locate(vec2(4.0, 4.0)) == :on_corner(2)
  expect cage.locate(vec2(0.0, 3.0)) == :on_edge(3, 0.25)
  expect cage.locate(vec2(1.0, 1.0)) == :inside
  expect cage.locate(vec2(each(-1.0, 5.0, F64.max_value(), F64.nan()), each(0.0, 2.0, 4.0)))
    == :outside
}

test "only rounding is forgiven beside an edge or a corner" {
  cage = Cage.new(square())
  expect cage.locate(vec2(1.0, each(1e-14, -1e-14))) == :on_edge(0, 0.25)
  expect cage.locate(vec2(1.0, 1e-13)) == :inside
  expect cage.locate(vec2(1.0, -1e-13)) == :outside
  expect cage.locate(vec2(-1e-15, -1e-15)) == :on_corner(0)
  expect cage.locate(vec2(-1e-15, 4.0 + 1e-15)) == :on_corner(3)
}

// A side just under a power of 2 is scaled to just under 1, so the margin reaches past 1.
test "an edge's margin is 1e-14 times the largest coordinate, on either side" {
  side = each(1.0, 1.0 - F64.epsilon(), 3.0, -700.0, 1e-200)
  cage = Cage.new(square().map(corner => corner / 4.0 * side))
  expect cage.locate(vec2(1.0 + each(-0.9e-14, 0.9e-14), 0.5) * side) is :on_edge(1, _)
  expect cage.locate(vec2(1.0 - 1.1e-14, 0.5) * side) == :inside
  expect cage.locate(vec2(1.0 + 1.1e-14, 0.5) * side) == :outside
}

test "a point that touches two edges is on the nearer" {
  cage = Cage.new(square())
  expect cage.locate(vec2(2e-14, 1e-14)) is :on_edge(0, _)
  expect cage.locate(vec2(1e-14, 2e-14)) is :on_edge(3, _)
}

fn expect_model_locations(cells: [Cell], grid: [Cell], unit: F64) {
  cage = Cage.new(cells.map(cell => cell.point() * unit))
  edges = List.filled_by(cells.size, i => (cells[i], cells[(i + 1) % cells.size]))
  for cell in grid {
    location = cage.locate(cell.point() * unit)
    if cells.find(cell) is some(corner) {
      expect location == :on_corner(corner)
    } else if edges.find_where(((a, b)) => is_between(a, b, cell)) is some(edge) {
      expect location is :on_edge(found, _) and found == edge
    } else {
      expect location == if winds_around(cells, cell) { :inside } else { :outside }
    }
  }
}

test "every grid point is located as the model says, in any units" (seed: u32) {
  for unit in [1.0, 0.1, 1e-300, 1e300] {
    expect_model_locations(random_polygon(seed), all_cells(), unit)
  }
}

test "every grid point is located as the model says in a large cage" (seed: u32) {
  expect_model_locations(random_cave(seed), all_cells(cave_width), 0.1)
}

test "a point that's computed along an edge is on it, however it was rounded" (
  seed: u32,
  shift: i32,
) {
  corners = random_polygon(seed).map(cell => cell.point() / 7.0 + vec2(F64(shift), 0.3))
  cage = Cage.new(corners)
  for edge, from in corners {
    for step in 1..10 {
      point = from + (corners[(edge + 1) % corners.size] - from) * (F64(step) / 10.0)
      expect cage.locate(point) is :on_edge(found, _) and found == edge
    }
  }
}

// Many cells are equally near two edges, square on to a corner, or exactly a margin away.
fn expect_model_near_misses(cells: [Cell], grid: [Cell], place: fn(Point) -> Point, unit: F64) {
  cage = Cage.new(cells.map(cell => place(cell.point()) * unit))
  for cell in grid {
    point = place(cell.point()) * unit
    if cage.locate(point) is not :outside { continue }

    foot = nearest_foot(cells, cell)
    for margin in [0, 1, 2, 20] {
      found = near_miss(cage, point, F64(margin) * unit)
      if foot.gap > margin * margin * foot.span {
        expect found == :outside
      } else if foot.reach == 0 or foot.reach == foot.span {
        expect found == :on_corner((foot.edge + foot.reach / foot.span) % cells.size)
      } else {
        expect found is :on_edge(edge, along)
          and edge == foot.edge
          and along.is_near(F64(foot.reach) / F64(foot.span), 1e-13)
      }
    }
  }
}

test "a near miss is placed as a model in whole numbers says, in any units" (seed: u32) {
  cells = random_polygon(seed)
  for unit in [1.0, 0.1, 1e-300, 1e300] {
    expect_model_near_misses(cells, all_cells(), point => point, unit)
    expect_model_near_misses(cells, all_cells(), tilted, unit)
  }

  expect_model_near_misses(random_cave(seed), all_cells(cave_width), point => point, 0.1)
}

test "only rounding is forgiven beyond a margin" {
  cage = Cage.new(square())
  expect near_miss(cage, vec2(4.4, 1.0), 0.4) == :on_edge(1, 0.25)
  expect near_miss(cage, vec2(4.4 + 1e-13, 1.0), 0.4) == :outside
  expect near_miss(cage, vec2(4.0 + 1e-13, 1.0), each(0.0, 1e-300, 5e-14)) == :outside
}

test "a point at the margin is within it, though the margin is far smaller or larger than the cage" {
  cage = Cage.new(square())
  for margin in [1e-9, 1e-6, 1e-3, 1e3, 1e6, 1e9] {
    for direction in ring(400)[1..100] {
      expect near_miss(cage, direction * margin + 4.0, margin) == :on_corner(2)
    }
  }
}

test "a near miss that's just past a corner is on the edge, whichever is numbered first" {
  cage = Cage.new(square())
  expect near_miss(cage, vec2(4.5, 4e-9), 1.0) == :on_edge(1, 1e-9)
  expect near_miss(cage, vec2(-0.5, 4e-9), 1.0) is :on_edge(3, along)
    and along.is_near(1.0 - 1e-9, 1e-15)
}

test "the nearest place is found for a point that's any distance away" {
  (cage, far) = (Cage.new(square()), each(1e9, 1e20, 1e200))
  expect near_miss(cage, vec2(-far, 1.0), far * 1.001) == :on_edge(3, 0.75)
  expect near_miss(cage, vec2(1.0, far), far * 1.001) == :on_edge(2, 0.75)
  expect near_miss(cage, vec2(-far, 1.0), far * 0.999) == :outside
}

test "a margin may be the largest float, around a cage of any size" {
  unit = each(1e-310, 1.0, 1e300)
  cage = Cage.new(square().map(corner => corner * unit))
  most = F64.max_value()
  expect near_miss(cage, vec2(-most, most) * 0.7, most) == :on_corner(3)
  expect near_miss(cage, vec2(-most, most) * 0.8, most) == :outside
}

test "a corner has one weight, an edge has two, and the outside has none" {
  cage = Cage.new(square())
  expect cage.weights_at(vec2(4.0, 0.0)) == [Weight { corner: 1, value: 1.0 }]
  expect cage.weights_at(vec2(4.0, 1.0))
    == [Weight { corner: 1, value: 0.75 }, Weight { corner: 2, value: 0.25 }]
  expect cage.weights_at(vec2(0.0, 1.0))
    == [Weight { corner: 0, value: 0.75 }, Weight { corner: 3, value: 0.25 }]
  expect cage.weights_at(vec2(5.0, 1.0)) == []
}

test "a square's center is shared equally, and a triangle's weights are barycentric" {
  expect values_of(Cage.new(square()).weights_at(vec2(2.0, 2.0))) == [0.25, 0.25, 0.25, 0.25]
  found = Cage.new(points([(0.0, 0.0), (1.0, 0.0), (0.0, 1.0)])).weights_at(vec2(0.2, 0.3))
  for corner, value in [0.5, 0.2, 0.3] { expect found[corner].value.is_near(value, 1e-15) }
}

// The textbook formula, with real angles. It loses accuracy near an edge.
fn plain_weights(corners: [Point], point: Point) -> List<F64> {
  n = corners.size
  angles = corners.map(corner => (corner.y - point.y).atan2(corner.x - point.x))
  tangents = List.filled_by(n, i => ((angles[(i + 1) % n] - angles[i]) / 2.0).tan())
  raw = List.filled_by(n, i => {
    (tangents[(i + n - 1) % n] + tangents[i]) / (corners[i] - point).length()
  })

  total = math.sum(raw)
  raw.map(value => value / total)
}

fn expect_textbook_weights(cells: [Cell], grid: [Cell], unit: F64) {
  cage = Cage.new(cells.map(cell => cell.point() * unit))
  for cell in grid {
    if cage.locate(cell.point() * unit) is not :inside { continue }
    found = cage.weights_at(cell.point() * unit)
    expect found.size == cells.size
    for corner, value in plain_weights(cells.map(each => each.point()), cell.point()) {
      expect found[corner].corner == corner and found[corner].value.is_near(value, 1e-12)
    }
  }
}

test "weights inside are the textbook's, in any units and either winding" (seed: u32) {
  cells = random_polygon(seed)
  for outline in [cells, cells.reversed()] {
    for unit in [1.0, 1e-300, 1e300] { expect_textbook_weights(outline, all_cells(), unit) }
  }
}

test "weights inside a large cage are the textbook's" (seed: u32) {
  expect_textbook_weights(random_cave(seed), all_cells(cave_width), 0.1)
}

test "a point on any edge of a large cage is shared by that edge's ends, in order" {
  corners = ring(100)
  cage = Cage.new(corners)
  for from in 0..100 {
    to = (from + 1) % 100
    found = cage.weights_at(corners[from] * 0.75 + corners[to] * 0.25)
    expect corners_of(found) == [min(from, to), max(from, to)]
    for weight in found {
      expect weight.value.is_near(if weight.corner == from { 0.75 } else { 0.25 }, 1e-13)
    }
  }
}

// Whether both kinds of weights add up to 1 and mix the corners into the point, for a cage of size
// 10 or so. Rounding grows with the weights, which are large beside a narrow gap.
fn gives_back(cage: Cage, point: Point) -> Bool {
  Weighting.all.all(weighting => mixes_into(cage.weights_at(point, weighting), cage, point))
}

fn mixes_into(found: [Weight], cage: Cage, point: Point) -> Bool {
  var mixed = vec2(0.0, 0.0), magnitude = 0.0
  for weight in found {
    mixed += cage.corners[weight.corner] * weight.value
    magnitude += weight.value.abs()
  }

  magnitude.is_finite()
    and math.sum(values_of(found)).is_near(1.0, 1e-14 * magnitude)
    and (mixed - point).length() <= 1e-13 * magnitude
}

test "weights give the point back, however near it is to an edge or a corner" (seed: u32) {
  corners = random_polygon(seed).map(cell => cell.point() * 0.9)
  cage = Cage.new(corners)
  for edge, from in corners {
    direction = corners[(edge + 1) % corners.size] - from
    for along in [0.0, 1e-13, 1e-7, 0.3] {
      for digits in 1..18 {
        start = from + direction * along
        step = direction.perpendicular() * 10.0.powi(-digits)
        for point in [start + step, start - step] {
          expect cage.locate(point) is :outside or gives_back(cage, point)
        }
      }
    }
  }
}

test "weights give the point back beside a hairline slit" {
  cage = Cage.new(slit(each(1e-3, 1e-9, 1e-13)).map(tilted))
  for digits in 0..17 {
    expect gives_back(cage, tilted(vec2(2.0 - 10.0.powi(-digits), 3.1)))
  }
}

test "weights don't jump as a point comes off an edge" {
  cage = Cage.new(slit(1.0))
  found = spread(cage.weights_at(vec2(2.0 - each(1e-10, 1e-13), 2.5), each(Weighting.all)), 8)
  for corner, value in [0.0, 0.0, 0.0, 0.0, 0.0, 0.75, 0.25, 0.0] {
    expect found[corner].is_near(value, 1e-9)
  }
}

// Nudging a polygon that touches itself leaves gaps and spikes that are barely wide enough.
test "weights give the point back in cages that barely miss themselves" (seed: u32) {
  var rng = random.new(seed)
  for _ in 0..40 {
    corners = List.filled_by(3 + rng.below(4), _ => nudged_grid_point(edit rng))
    cage = Cage.new(corners) catch _ { continue }
    for _ in 0..100 {
      point = nudged_grid_point(edit rng)
      expect cage.locate(point) is :outside or gives_back(cage, point)
    }
  }
}

fn edges_in_sight(cage: Cage, point: Point) -> List<Int> {
  stretches_in_sight(cage.edges, scaled(point, cage.exponent)).map(each => Int(each.edge)).sorted()
}

test "an edge that's hidden, or is seen only end-on, isn't in sight" {
  cage = Cage.new(slit(1.0))
  expect edges_in_sight(cage, vec2(1.0, 3.0)) == [0, 5, 6, 7]
  expect edges_in_sight(cage, vec2(1.0, 2.0)) == [0, 1, 5, 6, 7]
  expect edges_in_sight(cage, vec2(2.0, 1.0)) == [0, 1, 4, 6, 7]
}

fn angle_between(a: Point, b: Point) -> F64 { a.cross(b).atan2(a.dot(b)).abs() }

test "the stretches in sight are those of a model in whole numbers" (seed: u32) {
  var rng = random.new(seed)
  for cells in random_outlines(seed) {
    cage = Cage.new(cells.map(cell => cell.point()))
    for cell in cells_inside(cells, edit rng) {
      wedges = plain_wedges(cells, cell)
      expect edges_in_sight(cage, cell.point())
        == Set.of(wedges.map(wedge => Int(wedge.edge))).keys().sorted()

      at = scaled(cell.point(), cage.exponent)
      for stretch in stretches_in_sight(cage.edges, at) {
        own = wedges.filter(wedge => wedge.edge == stretch.edge)
        angle = math.sum_of(own, wedge => angle_between(wedge.from, wedge.to))
        expect angle_between(stretch.from - at, stretch.to - at).is_near(angle, 1e-14)
      }
    }
  }
}

fn by_sight(corners: [Point], point: Point) -> List<Weight> {
  Cage.new(corners).weights_at(point, :line_of_sight)
}

test "by sight, a hidden corner has a weight if part of one of its edges is in sight" {
  expect_rounded(by_sight(u_shape(), vec2(1.0, 5.0)), [
    (0, 0.091874),
    (1, 0.004608),
    (5, 0.105278),
    (6, 0.380899),
    (7, 0.417342),
  ])
}

test "by sight, nothing jumps where a point is in line with two corners" {
  found = by_sight(u_shape(), vec2(1.0, 2.0))
  expect_rounded(found, [
    (0, 0.455868),
    (1, 0.070803),
    (2, 0.003453),
    (5, 0.209993),
    (6, 0.067239),
    (7, 0.192644),
  ])

  beside = by_sight(u_shape(), vec2(1.0, 2.0 + each(1e-9, -1e-9)))
  expect_near(spread(beside, 8), spread(found, 8), 1e-8)
}

test "by sight, a spiral's weights are the same in any units and either winding" {
  unit = each(1.0, 1e300, 1e-300)
  outer = points([(0.0, 0.0), (10.0, 0.0), (10.0, 10.0), (2.0, 10.0), (2.0, 4.0), (6.0, 4.0)])
  inner = points([(6.0, 6.0), (4.0, 6.0), (4.0, 8.0), (8.0, 8.0), (8.0, 2.0), (0.0, 2.0)])
  (spiral, point) = ((outer + inner).map(corner => corner * unit), vec2(9.0, 5.0) * unit)
  expected = [
    (0, 0.003307),
    (1, 0.263227),
    (2, 0.2624),
    (3, 0.004133),
    (9, 0.233467),
    (10, 0.233467),
  ]
  expect_rounded(by_sight(spiral, point), expected)
  expect_rounded(
    by_sight(spiral.reversed(), point),
    expected.reversed().map(((corner, value)) => (11 - corner, value)),
  )
}

test "by sight, nothing reaches across a hairline gap" {
  (corners, point) = (notched(3.0, 3.0 + 1e-9), vec2(2.9, 5.0))
  expect_rounded(by_sight(corners, point), [
    (0, 0.010233),
    (1, 0.001363),
    (5, 0.232606),
    (6, 0.731334),
    (7, 0.024464),
  ])
  expect Cage.new(corners).weights_at(point)[3].value.round_to(2) == -4.95
}

test "a point that sees the whole outline has the same weights either way" {
  corners = points([(0.0, 0.0), (4.0, 0.0), (4.0, 2.0), (2.0, 2.0), (2.0, 4.0), (0.0, 4.0)])
  expect_rounded(Cage.new(corners).weights_at(vec2(1.0, 1.0), each(Weighting.all)), [
    (0, 0.542705),
    (1, 0.146353),
    (2, 0.042705),
    (3, 0.07918),
    (4, 0.042705),
    (5, 0.146353),
  ])
}

test "every point in a convex cage has the same weights either way" (seed: u32) {
  var rng = random.new(seed)
  cage = Cage.new(ring(3 + rng.below(100)).map(corner => corner.times(vec2(1.0, 0.3))))
  for _ in 0..20 {
    point = (vec2(rng.float(), rng.float()) - 0.5).times(vec2(2.0, 0.6))
    expect_near(
      values_of(cage.weights_at(point, :line_of_sight)),
      values_of(cage.weights_at(point)),
      1e-13,
    )
  }
}

test "weights by sight are the model's, in any units, and whatever rounding does to corners in line" (
  seed: u32,
) {
  var rng = random.new(seed)
  for cells in random_outlines(seed) {
    eyes = cells_inside(cells, edit rng)
    expected = eyes.map(eye => plain_sight_weights(cells, eye))
    for place in points([(1.0, 0.0), (0.1, 0.0), (0.8, 0.6), (1e-300, 0.0), (0.6e300, -0.8e300)]) {
      cage = Cage.new(cells.map(cell => cell.point().rotate(place)))
      for i, eye in eyes {
        found = cage.weights_at(eye.point().rotate(place), :line_of_sight)
        expect_near(spread(found, cells.size), spread(expected[i], cells.size), 1e-12)

        // Where nothing was rounded, not even a sliver may differ.
        if place.x == 1.0 { expect corners_of(found) == corners_of(expected[i]) }
      }
    }
  }
}
