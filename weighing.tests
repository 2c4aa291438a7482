import math
import random
import vectors { vec2 }
import ./tests/support/comparing { corners_of, values_of }
import ./tests/support/seeing { spread }
import ./tests/support/shapes {
  Cell, all_cells, cave_width, nudged_grid_point, points, random_cave, random_polygon, ring, slit,
  square, tilted,
}

test "a corner has one weight, an edge has two, and the outside has none" {
  cage = Cage.new(square())
  expect cage.weights_at(vec2(4.0, 0.0)) == [Weight { corner: 1, value: 1.0 }]
  expect cage.weights_at(vec2(4.0, 1.0))
    == [Weight { corner: 1, value: 0.75 }, Weight { corner: 2, value: 0.25 }]
  expect cage.weights_at(vec2(0.0, 1.0))
    == [Weight { corner: 0, value: 0.75 }, Weight { corner: 3, value: 0.25 }]
  expect cage.weights_at(vec2(5.0, 1.0)) == []
}

test "a square's center is shared equally, and a triangle's weights are barycentric" {
  expect values_of(Cage.new(square()).weights_at(vec2(2.0, 2.0))) == [0.25, 0.25, 0.25, 0.25]
  found = Cage.new(points([(0.0, 0.0), (1.0, 0.0), (0.0, 1.0)])).weights_at(vec2(0.2, 0.3))
  for corner, value in [0.5, 0.2, 0.3] { expect found[corner].value.is_near(value, 1e-15) }
}

// The textbook formula, with real angles. It loses accuracy near an edge.
fn plain_weights(corners: [Point], point: Point) -> List<F64> {
  n = corners.size
  angles = corners.map(corner => (corner.y - point.y).atan2(corner.x - point.x))
  tangents = List.filled_by(n, i => ((angles[(i + 1) % n] - angles[i]) / 2.0).tan())
  raw = List.filled_by(n, i => {
    (tangents[(i + n - 1) % n] + tangents[i]) / (corners[i] - point).length()
  })

  total = math.sum(raw)
  raw.map(value => value / total)
}

fn expect_textbook_weights(cells: [Cell], grid: [Cell], unit: F64) {
  cage = Cage.new(cells.map(cell => cell.point() * unit))
  for cell in grid {
    if cage.locate(cell.point() * unit) is not :inside { continue }
    found = cage.weights_at(cell.point() * unit)
    expect found.size == cells.size
    for corner, value in plain_weights(cells.map(each => each.point()), cell.point()) {
      expect found[corner].corner == corner and found[corner].value.is_near(value, 1e-12)
    }
  }
}

test "weights inside are the textbook's, in any units and either winding" (seed: u32) {
  cells = random_polygon(seed)
  for outline in [cells, cells.reversed()] {
    for unit in [1.0, 1e-300, 1e300] { expect_textbook_weights(outline, all_cells(), unit) }
  }
}

test "weights inside a large cage are the textbook's" (seed: u32) {
  expect_textbook_weights(random_cave(seed), all_cells(cave_width), 0.1)
}

test "a point on any edge of a large cage is shared by that edge's ends, in order" {
  corners = ring(100)
  cage = Cage.new(corners)
  for from in 0..100 {
    to = (from + 1) % 100
    found = cage.weights_at(corners[from] * 0.75 + corners[to] * 0.25)
    expect corners_of(found) == [min(from, to), max(from, to)]
    for weight in found {
      expect weight.value.is_near(if weight.corner == from { 0.75 } else { 0.25 }, 1e-13)
    }
  }
}

// Whether both kinds of weights add up to 1 and mix the corners into the point, for a cage of size
// 10 or so. Rounding grows with the weights, which are large beside a narrow gap.
fn gives_back(cage: Cage, point: Point) -> Bool {
  Weighting.all.all(weighting => mixes_into(cage.weights_at(point, weighting), cage, point))
}

fn mixes_into(found: [Weight], cage: Cage, point: Point) -> Bool {
  var mixed = vec2(0.0, 0.0), magnitude = 0.0
  for weight in found {
    mixed += cage.corners[weight.corner] * weight.value
    magnitude += weight.value.abs()
  }

  magnitude.is_finite()
    and math.sum(values_of(found)).is_near(1.0, 1e-14 * magnitude)
    and (mixed - point).length() <= 1e-13 * magnitude
}

test "weights give the point back, however near it is to an edge or a corner" (seed: u32) {
  corners = random_polygon(seed).map(cell => cell.point() * 0.9)
  cage = Cage.new(corners)
  for edge, from in corners {
    direction = corners[(edge + 1) % corners.size] - from
    for along in [0.0, 1e-13, 1e-7, 0.3] {
      for digits in 1..18 {
        start = from + direction * along
        step = direction.perpendicular() * 10.0.powi(-digits)
        for point in [start + step, start - step] {
          expect cage.locate(point) is :outside or gives_back(cage, point)
        }
      }
    }
  }
}

test "weights give the point back beside a hairline slit" {
  cage = Cage.new(slit(each(1e-3, 1e-9, 1e-13)).map(tilted))
  for digits in 0..17 {
    expect gives_back(cage, tilted(vec2(2.0 - 10.0.powi(-digits), 3.1)))
  }
}

test "weights don't jump as a point comes off an edge" {
  cage = Cage.new(slit(1.0))
  found = spread(cage.weights_at(vec2(2.0 - each(1e-10, 1e-13), 2.5), each(Weighting.all)), 8)
  for corner, value in [0.0, 0.0, 0.0, 0.0, 0.0, 0.75, 0.25, 0.0] {
    expect found[corner].is_near(value, 1e-9)
  }
}

// Nudging a polygon that touches itself leaves gaps and spikes that are barely wide enough.
test "weights give the point back in cages that barely miss themselves" (seed: u32) {
  var rng = random.new(seed)
  for _ in 0..40 {
    corners = List.filled_by(3 + rng.below(4), _ => nudged_grid_point(edit rng))
    cage = Cage.new(corners) catch _ { continue }
    for _ in 0..100 {
      point = nudged_grid_point(edit rng)
      expect cage.locate(point) is :outside or gives_back(cage, point)
    }
  }
}
