import vectors { vec2 }
import ./tests/support/shapes {
  Cell, all_cells, cave_width, is_between, random_cave, random_polygon, square, winds_around,
}

test "a point is on a corner, on an edge, inside or outside" {
  cage = Cage.new(square())
  expect cage.locate(vec2(4.0, 4.0)) == :on_corner(2)
  expect cage.locate(vec2(0.0, 3.0)) == :on_edge(3, 0.25)
  expect cage.locate(vec2(1.0, 1.0)) == :inside
  expect cage.locate(vec2(each(-1.0, 5.0, F64.max_value(), F64.nan()), each(0.0, 2.0, 4.0)))
    == :outside
}

test "only rounding is forgiven beside an edge or a corner" {
  cage = Cage.new(square())
  expect cage.locate(vec2(1.0, each(1e-14, -1e-14))) == :on_edge(0, 0.25)
  expect cage.locate(vec2(1.0, 1e-13)) == :inside
  expect cage.locate(vec2(1.0, -1e-13)) == :outside
  expect cage.locate(vec2(-1e-15, -1e-15)) == :on_corner(0)
  expect cage.locate(vec2(-1e-15, 4.0 + 1e-15)) == :on_corner(3)
}

// A side just under a power of 2 is scaled to just under 1, so the margin reaches past 1.
test "an edge's margin is 1e-14 times the largest coordinate, on either side" {
  side = each(1.0, 1.0 - F64.epsilon(), 3.0, -700.0, 1e-200)
  cage = Cage.new(square().map(corner => corner / 4.0 * side))
  expect cage.locate(vec2(1.0 + each(-0.9e-14, 0.9e-14), 0.5) * side) is :on_edge(1, _)
  expect cage.locate(vec2(1.0 - 1.1e-14, 0.5) * side) == :inside
  expect cage.locate(vec2(1.0 + 1.1e-14, 0.5) * side) == :outside
}

test "a point that touches two edges is on the nearer" {
  cage = Cage.new(square())
  expect cage.locate(vec2(2e-14, 1e-14)) is :on_edge(0, _)
  expect cage.locate(vec2(1e-14, 2e-14)) is :on_edge(3, _)
}

fn expect_model_locations(cells: [Cell], grid: [Cell], unit: F64) {
  cage = Cage.new(cells.map(cell => cell.point() * unit))
  edges = List.filled_by(cells.size, i => (cells[i], cells[(i + 1) % cells.size]))
  for cell in grid {
    location = cage.locate(cell.point() * unit)
    if cells.find(cell) is some(corner) {
      expect location == :on_corner(corner)
    } else if edges.find_where(((a, b)) => is_between(a, b, cell)) is some(edge) {
      expect location is :on_edge(found, _) and found == edge
    } else {
      expect location == if winds_around(cells, cell) { :inside } else { :outside }
    }
  }
}

test "every grid point is located as the model says, in any units" (seed: u32) {
  for unit in [1.0, 0.1, 1e-300, 1e300] {
    expect_model_locations(random_polygon(seed), all_cells(), unit)
  }
}

test "every grid point is located as the model says in a large cage" (seed: u32) {
  expect_model_locations(random_cave(seed), all_cells(cave_width), 0.1)
}

test "a point that's computed along an edge is on it, however it was rounded" (
  seed: u32,
  shift: i32,
) {
  corners = random_polygon(seed).map(cell => cell.point() / 7.0 + vec2(F64(shift), 0.3))
  cage = Cage.new(corners)
  for edge, from in corners {
    for step in 1..10 {
      point = from + (corners[(edge + 1) % corners.size] - from) * (F64(step) / 10.0)
      expect cage.locate(point) is :on_edge(found, _) and found == edge
    }
  }
}
