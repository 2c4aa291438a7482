import random
import vectors { vec2 }
import ./shapes {
  all_cells, is_between, is_simple, points, random_cells, random_polygon, square, winds_around,
}

test "a cage keeps its corners as they were given" {
  expect Cage.new(square()).corners == square()
  expect Cage.new(square().reversed()).corners == square().reversed()
}

test "a cage needs three finite corners" {
  count = each(0..3)
  expect Cage.new(square()[..count]) fails :too_few_corners(count)
  expect Cage.new(square() + [vec2(each(F64.nan(), F64.infinity()), 2.0)]) fails :corner_not_finite(
    4
  )
}

test "a corner can't be repeated, even to close the outline" {
  expect Cage.new(square() + [vec2(0.0, each(0.0, 1e-16))]) fails :repeated_corner(0, 4)
  expect Cage.new(points([(0.0, 0.0), (0.0, 0.0), (0.0, 0.0)])) fails :repeated_corner(0, 1)
}

test "edges can't cross or fold back" {
  bow_tie = points([(0.0, 0.0), (4.0, 4.0), (4.0, 0.0), (0.0, 4.0)])
  expect Cage.new(bow_tie) fails :edges_meet(0, 2)
  expect Cage.new(points([(0.0, 0.0), (4.0, 0.0), (2.0, 0.0)])) fails :edges_meet(0, 2)
}

fn pinched(gap: F64) -> List<Point> {
  points([(0.0, 0.0), (4.0, 0.0), (4.0, 4.0), (2.0, gap), (0.0, 4.0)])
}

test "a corner may come close to an edge, but not within rounding" {
  expect Cage.new(pinched(1e-12)) succeeds
  expect Cage.new(pinched(each(0.0, 1e-15))) fails :edges_meet(0, 3)
}

test "a polygon is accepted exactly when it's simple, in any units" (seed: u32) {
  var rng = random.new(seed)
  for count in 3..8 {
    cells = random_cells(edit rng, count)
    for unit in [1.0, 0.1, 1e-300, 1e300] {
      corners = cells.map(cell => cell.point() * unit)
      if is_simple(cells) {
        expect Cage.new(corners) succeeds
      } else {
        expect Cage.new(corners) fails _
      }
    }
  }
}

test "a refusal says what's wrong" {
  expect "{CageError.too_few_corners(2)}" == "a cage needs at least 3 corners, and this one has 2"
  expect "{CageError.corner_not_finite(4)}" == "corner 4 of the cage isn't finite"
  expect "{CageError.repeated_corner(0, 4)}" == "corners 0 and 4 of the cage are in the same place"
  expect "{CageError.edges_meet(0, 2)}" == "edges 0 and 2 of the cage cross or touch"
}

test "a point is on a corner, on an edge, inside or outside" {
  cage = Cage.new(square())
  expect cage.locate(vec2(4.0, 4.0)) == :on_corner(2)
  expect cage.locate(vec2(0.0, 3.0)) == :on_edge(3, 0.25)
  expect cage.locate(vec2(1.0, 1.0)) == :inside
  expect cage.locate(vec2(each(-1.0, 5.0, F64.max_value(), F64.nan()), each(0.0, 2.0, 4.0)))
    == :outside
}

test "only rounding is forgiven beside an edge or a corner" {
  cage = Cage.new(square())
  expect cage.locate(vec2(1.0, each(1e-14, -1e-14))) == :on_edge(0, 0.25)
  expect cage.locate(vec2(1.0, 1e-13)) == :inside
  expect cage.locate(vec2(1.0, -1e-13)) == :outside
  expect cage.locate(vec2(-1e-15, -1e-15)) == :on_corner(0)
  expect cage.locate(vec2(-1e-15, 4.0 + 1e-15)) == :on_corner(3)
}

test "a point that touches two edges is on the nearer" {
  cage = Cage.new(square())
  expect cage.locate(vec2(2e-14, 1e-14)) is :on_edge(0, _)
  expect cage.locate(vec2(1e-14, 2e-14)) is :on_edge(3, _)
}

test "every grid point is located as the model says, in any units" (seed: u32) {
  cells = random_polygon(seed)
  for unit in [1.0, 0.1, 1e-300, 1e300] {
    cage = Cage.new(cells.map(cell => cell.point() * unit))
    for cell in all_cells() {
      location = cage.locate(cell.point() * unit)
      edges = List.filled_by(cells.size, i => (cells[i], cells[(i + 1) % cells.size]))
      if cells.find(cell) is some(corner) {
        expect location == :on_corner(corner)
      } else if edges.find_where(((a, b)) => is_between(a, b, cell)) is some(edge) {
        expect location is :on_edge(found, _) and found == edge
      } else {
        expect location == if winds_around(cells, cell) { :inside } else { :outside }
      }
    }
  }
}

test "a point that's computed along an edge is on it, however it was rounded" (
  seed: u32,
  shift: i32,
) {
  corners = random_polygon(seed).map(cell => cell.point() / 7.0 + vec2(F64(shift), 0.3))
  cage = Cage.new(corners)
  for edge, from in corners {
    for step in 1..10 {
      point = from + (corners[(edge + 1) % corners.size] - from) * (F64(step) / 10.0)
      expect cage.locate(point) is :on_edge(found, _) and found == edge
    }
  }
}
