import math
import random
import vectors { vec2 }
import ./tests/support/comparing { corners_of, expect_near, expect_rounded, values_of }
import ./tests/support/seeing { plain_sight_weights, plain_wedges, spread }
import ./tests/support/shapes {
  cells_inside, notched, points, random_outlines, ring, slit, u_shape,
}

fn edges_in_sight(cage: Cage, point: Point) -> List<Int> {
  stretches_in_sight(cage.edges, scaled(point, cage.exponent)).map(each => Int(each.edge)).sorted()
}

test "an edge that's hidden, or is seen only end-on, isn't in sight" {
  cage = Cage.new(slit(1.0))
  expect edges_in_sight(cage, vec2(1.0, 3.0)) == [0, 5, 6, 7]
  expect edges_in_sight(cage, vec2(1.0, 2.0)) == [0, 1, 5, 6, 7]
  expect edges_in_sight(cage, vec2(2.0, 1.0)) == [0, 1, 4, 6, 7]
}

fn angle_between(a: Point, b: Point) -> F64 { a.cross(b).atan2(a.dot(b)).abs() }

test "the stretches in sight are those of a model in whole numbers" (seed: u32) {
  var rng = random.new(seed)
  for cells in random_outlines(seed) {
    cage = Cage.new(cells.map(cell => cell.point()))
    for cell in cells_inside(cells, edit rng) {
      wedges = plain_wedges(cells, cell)
      expect edges_in_sight(cage, cell.point())
        == Set.of(wedges.map(wedge => Int(wedge.edge))).keys().sorted()

      at = scaled(cell.point(), cage.exponent)
      for stretch in stretches_in_sight(cage.edges, at) {
        own = wedges.filter(wedge => wedge.edge == stretch.edge)
        angle = math.sum_of(own, wedge => angle_between(wedge.from, wedge.to))
        expect angle_between(stretch.from - at, stretch.to - at).is_near(angle, 1e-14)
      }
    }
  }
}

fn by_sight(corners: [Point], point: Point) -> List<Weight> {
  Cage.new(corners).weights_at(point, :line_of_sight)
}

test "by sight, a hidden corner has a weight if part of one of its edges is in sight" {
  expect_rounded(by_sight(u_shape(), vec2(1.0, 5.0)), [
    (0, 0.091874),
    (1, 0.004608),
    (5, 0.105278),
    (6, 0.380899),
    (7, 0.417342),
  ])
}

test "by sight, nothing jumps where a point is in line with two corners" {
  found = by_sight(u_shape(), vec2(1.0, 2.0))
  expect_rounded(found, [
    (0, 0.455868),
    (1, 0.070803),
    (2, 0.003453),
    (5, 0.209993),
    (6, 0.067239),
    (7, 0.192644),
  ])

  beside = by_sight(u_shape(), vec2(1.0, 2.0 + each(1e-9, -1e-9)))
  expect_near(spread(beside, 8), spread(found, 8), 1e-8)
}

test "by sight, a spiral's weights are the same in any units and either winding" {
  unit = each(1.0, 1e300, 1e-300)
  outer = points([(0.0, 0.0), (10.0, 0.0), (10.0, 10.0), (2.0, 10.0), (2.0, 4.0), (6.0, 4.0)])
  inner = points([(6.0, 6.0), (4.0, 6.0), (4.0, 8.0), (8.0, 8.0), (8.0, 2.0), (0.0, 2.0)])
  (spiral, point) = ((outer + inner).map(corner => corner * unit), vec2(9.0, 5.0) * unit)
  expected = [
    (0, 0.003307),
    (1, 0.263227),
    (2, 0.2624),
    (3, 0.004133),
    (9, 0.233467),
    (10, 0.233467),
  ]
  expect_rounded(by_sight(spiral, point), expected)
  expect_rounded(
    by_sight(spiral.reversed(), point),
    expected.reversed().map(((corner, value)) => (11 - corner, value)),
  )
}

test "by sight, nothing reaches across a hairline gap" {
  (corners, point) = (notched(3.0, 3.0 + 1e-9), vec2(2.9, 5.0))
  expect_rounded(by_sight(corners, point), [
    (0, 0.010233),
    (1, 0.001363),
    (5, 0.232606),
    (6, 0.731334),
    (7, 0.024464),
  ])
  expect Cage.new(corners).weights_at(point)[3].value.round_to(2) == -4.95
}

test "a point that sees the whole outline has the same weights either way" {
  corners = points([(0.0, 0.0), (4.0, 0.0), (4.0, 2.0), (2.0, 2.0), (2.0, 4.0), (0.0, 4.0)])
  expect_rounded(Cage.new(corners).weights_at(vec2(1.0, 1.0), each(Weighting.all)), [
    (0, 0.542705),
    (1, 0.146353),
    (2, 0.042705),
    (3, 0.07918),
    (4, 0.042705),
    (5, 0.146353),
  ])
}

test "every point in a convex cage has the same weights either way" (seed: u32) {
  var rng = random.new(seed)
  cage = Cage.new(ring(3 + rng.below(100)).map(corner => corner.times(vec2(1.0, 0.3))))
  for _ in 0..20 {
    point = (vec2(rng.float(), rng.float()) - 0.5).times(vec2(2.0, 0.6))
    expect_near(
      values_of(cage.weights_at(point, :line_of_sight)),
      values_of(cage.weights_at(point)),
      1e-13,
    )
  }
}

test "weights by sight are the model's, in any units, and whatever rounding does to corners in line" (
  seed: u32,
) {
  var rng = random.new(seed)
  for cells in random_outlines(seed) {
    eyes = cells_inside(cells, edit rng)
    expected = eyes.map(eye => plain_sight_weights(cells, eye))
    for place in points([(1.0, 0.0), (0.1, 0.0), (0.8, 0.6), (1e-300, 0.0), (0.6e300, -0.8e300)]) {
      cage = Cage.new(cells.map(cell => cell.point().rotate(place)))
      for i, eye in eyes {
        found = cage.weights_at(eye.point().rotate(place), :line_of_sight)
        expect_near(spread(found, cells.size), spread(expected[i], cells.size), 1e-12)

        // Where nothing was rounded, not even a sliver may differ.
        if place.x == 1.0 { expect corners_of(found) == corners_of(expected[i]) }
      }
    }
  }
}
