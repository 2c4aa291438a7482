import random
import vectors { vec2 }
import ./tests/support/shapes { is_simple, points, random_cells, ring, square }

test "a cage keeps its corners as they were given" {
  expect Cage.new(square()).corners == square()
  expect Cage.new(square().reversed()).corners == square().reversed()
}

test "a cage needs three finite corners" {
  count = each(0..3)
  expect Cage.new(square()[..count]) fails :too_few_corners(count)
  expect Cage.new(square() + [vec2(each(F64.nan(), F64.infinity()), 2.0)]) fails :corner_not_finite(
    4
  )
}

test "a corner can't be repeated, even to close the outline" {
  expect Cage.new(square() + [vec2(0.0, each(0.0, 1e-16))]) fails :repeated_corner(0, 4)
  expect Cage.new(points([(0.0, 0.0), (0.0, 0.0), (0.0, 0.0)])) fails :repeated_corner(0, 1)
}

test "edges can't cross or fold back" {
  bow_tie = points([(0.0, 0.0), (4.0, 4.0), (4.0, 0.0), (0.0, 4.0)])
  expect Cage.new(bow_tie) fails :edges_meet(0, 2)
  expect Cage.new(points([(0.0, 0.0), (4.0, 0.0), (2.0, 0.0)])) fails :edges_meet(0, 2)
}

fn pinched(gap: F64) -> List<Point> {
  points([(0.0, 0.0), (4.0, 0.0), (4.0, 4.0), (2.0, gap), (0.0, 4.0)])
}

test "a corner may come close to an edge, but not within rounding" {
  expect Cage.new(pinched(1e-12)) succeeds
  expect Cage.new(pinched(each(0.0, 1e-15))) fails :edges_meet(0, 3)
}

test "a polygon is accepted exactly when it's simple, in any units" (seed: u32) {
  var rng = random.new(seed)
  for count in 3..8 {
    cells = random_cells(edit rng, count)
    for unit in [1.0, 0.1, 1e-300, 1e300] {
      corners = cells.map(cell => cell.point() * unit)
      if is_simple(cells) {
        expect Cage.new(corners) succeeds
      } else {
        expect Cage.new(corners) fails _
      }
    }
  }
}

// Moves one corner of a ring to an edge that isn't its own, which spoils the ring only there.
fn expect_edge_stops_corner(count: Size, edge: Size, corner: Size) {
  var corners = ring(count)
  (from, to) = (corners[edge], corners[(edge + 1) % count])
  middle = (from + to) / 2.0

  corners[corner] = from
  expect Cage.new(corners) fails :repeated_corner(i, j)
    and (i, j) == (min(edge, corner), max(edge, corner))

  // The corner stops just short of the edge, comes within rounding of it, and then pokes through.
  corners[corner] = middle * (1.0 - 1e-12)
  expect Cage.new(corners) succeeds

  corners[corner] = middle * (1.0 - 2e-15)
  expect Cage.new(corners) fails :edges_meet(i, j)
    and (i, j) == (min(edge, corner), max(edge, corner))

  corners[corner] = middle * (1.0 + 1e-12)
  own_edges = [(corner + count - 1) % count, corner]
  expect Cage.new(corners) fails :edges_meet(i, j)
    and own_edges.any(own => (i, j) == (min(edge, own), max(edge, own)))
}

test "every corner of a large cage is stopped by every other edge" {
  count = 48
  edge = each(0..count)
  for steps in 2..count {
    expect_edge_stops_corner(count, edge, (edge + steps) % count)
  }
}

test "a cage of hundreds of corners is refused for one flaw, wherever it is" (seed: u32) {
  var rng = random.new(seed)
  count = 50 + rng.below(250)
  edge = rng.below(count)
  expect_edge_stops_corner(count, edge, (edge + 2 + rng.below(count - 2)) % count)
}

test "a refusal says what's wrong" {
  expect "{CageError.too_few_corners(2)}" == "a cage needs at least 3 corners, and this one has 2"
  expect "{CageError.corner_not_finite(4)}" == "corner 4 of the cage isn't finite"
  expect "{CageError.repeated_corner(0, 4)}" == "corners 0 and 4 of the cage are in the same place"
  expect "{CageError.edges_meet(0, 2)}" == "edges 0 and 2 of the cage cross or touch"
}
