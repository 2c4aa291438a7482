// Polygons and moves for the tests, and a plain model of geometry on a grid of whole numbers.

import math { tau }
import random
import vectors { vec2 }
import ../../plane { Point }

pub fn points(pairs: [(F64, F64)]) -> List<Point> { pairs.map(((x, y)) => vec2(x, y)) }

// Turns a point about the origin, so that level lines slant and whole numbers are rounded.
pub fn tilted(point: Point) -> Point { point.rotate(vec2(0.8, 0.6)) }

pub fn quarter_turn(point: Point) -> Point { vec2(-point.y, point.x) }

pub fn square() -> List<Point> { points([(0.0, 0.0), (4.0, 0.0), (4.0, 4.0), (0.0, 4.0)]) }

// The square, with corner 2 moved to (x, y).
pub fn dragged_square(x: F64, y: F64) -> List<Point> {
  points([(0.0, 0.0), (4.0, 0.0), (x, y), (0.0, 4.0)])
}

pub type Coordinate = Int where 0 <= it <= 100
pub data Cell { x: Coordinate, y: Coordinate }

pub fn Cell.point(self) -> Point { vec2(F64(@x), F64(@y)) }

// The grid is small so that corners often line up, repeat or land on an edge.
pub fn random_cells(edit rng: random.Rng, count: Size) -> List<Cell> {
  List.filled_by(count, _ => Cell { x: rng.below(9), y: rng.below(9) })
}

pub fn area(a: Cell, b: Cell, c: Cell) -> Int {
  (b.x - a.x) * (c.y - a.y) - (b.y - a.y) * (c.x - a.x)
}

pub fn is_between(a: Cell, b: Cell, cell: Cell) -> Bool {
  area(a, b, cell) == 0 and (a.x - cell.x) * (b.x - cell.x) + (a.y - cell.y) * (b.y - cell.y) <= 0
}

pub fn is_simple(cells: [Cell]) -> Bool {
  n = cells.size
  for i in 0..n {
    (a, b) = (cells[i], cells[(i + 1) % n])
    for j in 0..n {
      (c, d) = (cells[j], cells[(j + 1) % n])
      if j != i and j != (i + 1) % n and is_between(a, b, c) { return false }
      if area(a, b, c) * area(a, b, d) < 0 and area(c, d, a) * area(c, d, b) < 0 { return false }
    }
  }

  n >= 3
}

// Returns a simple polygon of three to twelve corners. Most are concave.
pub fn random_polygon(seed: u32) -> List<Cell> {
  var rng = random.new(seed), cells = List<Cell>()
  while not is_simple(cells) { cells = random_cells(edit rng, 3) }
  for cell in random_cells(edit rng, rng.below(10)) {
    at = rng.below(cells.size)
    cells.insert(at, cell)
    if not is_simple(cells) { _ = cells.remove(at) }
  }

  cells
}

pub const cave_width = 41

// Returns a simple polygon of 42 corners: a jagged floor, and a jagged roof above it. They're at
// every other column, so that some cells lie halfway along an edge.
pub fn random_cave(seed: u32) -> List<Cell> {
  var rng = random.new(seed)
  floor = List.filled_by(cave_width / 2 + 1, i => Cell { x: 2 * i, y: rng.below(8) })
  roof = floor.map(below => Cell { x: below.x, y: 8 - rng.below(8 - below.y) })
  floor + roof.reversed()
}

// Returns a simple polygon of up to 48 corners, whose passages wind and branch. It grows by pushing
// out one side at a time. Half of these have only right angles and corners in line.
pub fn random_maze(seed: u32) -> List<Cell> {
  var rng = random.new(seed), at = 0
  var cells = [(3, 3), (4, 3), (4, 4), (3, 4)].map(((x, y)) => Cell { x, y })
  for _ in 0..300 {
    at = (at + rng.below(3)) % cells.size
    (a, b) = (cells[at], cells[(at + 1) % cells.size])
    pushed = [a, b].map(cell => (cell.x + b.y - a.y, cell.y + a.x - b.x))
    if not pushed.all(((x, y)) => 0 <= x < 7 and 0 <= y < 7) { continue }
    added = pushed.map(((x, y)) => Cell { x, y })
    if not added.any(cell => cells.has(cell)) { cells = cells[..at + 1] + added + cells[at + 1..] }
  }

  play = 1 + rng.below(2)
  cells.map(cell => Cell { x: 3 * cell.x + rng.below(play), y: 3 * cell.y + rng.below(play) })
}

// Returns a simple polygon of up to 40 corners, with long, slanted spikes that overlap.
pub fn random_thicket(seed: u32) -> List<Cell> {
  var rng = random.new(seed), cells = random_polygon(seed).map(c => Cell { x: 2 * c.x, y: 2 * c.y })
  for _ in 0..400 {
    if cells.size == 40 { break }
    (cell, at) = (Cell { x: rng.below(20), y: rng.below(20) }, rng.below(cells.size))
    cells.insert(at, cell)
    if not fits_at(cells, at) { _ = cells.remove(at) }
  }

  cells
}

// Whether the two edges at a corner keep clear of all the others.
fn fits_at(cells: [Cell], at: Size) -> Bool {
  n = cells.size
  for i in [(at + n - 1) % n, at] {
    (a, b) = (cells[i], cells[(i + 1) % n])
    for j in 0..n {
      (c, d) = (cells[j], cells[(j + 1) % n])
      if j != i and j != (i + 1) % n and is_between(a, b, c) { return false }
      if j != i and i != (j + 1) % n and is_between(c, d, a) { return false }
      if area(a, b, c) * area(a, b, d) < 0 and area(c, d, a) * area(c, d, b) < 0 { return false }
    }
  }

  true
}

// One polygon of each kind, winding either way.
pub fn random_outlines(seed: u32) -> List<List<Cell>> {
  [random_polygon(seed), random_cave(seed), random_maze(seed), random_thicket(seed)].map(
    cells => if seed % 2 == 0 { cells } else { cells.reversed() }
  )
}

// Returns up to a dozen cells that are strictly inside a polygon.
pub fn cells_inside(cells: [Cell], edit rng: random.Rng) -> List<Cell> {
  (right, top) = (cells.map(cell => cell.x).max() else 0, cells.map(cell => cell.y).max() else 0)
  sides = List.filled_by(cells.size, i => (cells[i], cells[(i + 1) % cells.size]))
  var found = List<Cell>()
  for _ in 0..60 {
    cell = Cell { x: rng.below(right), y: rng.below(top) }
    if sides.any(((a, b)) => is_between(a, b, cell)) or not winds_around(cells, cell) { continue }
    found.push_unique(cell)
    if found.size == 12 { break }
  }

  found
}

pub fn all_cells(width: Size = 9) -> List<Cell> {
  List.filled_by(9 * width, i => Cell { x: i % width, y: i / width })
}

// The cells of the grid that a random polygon or cave is drawn on.
pub fn grid_under(outline: [Cell]) -> List<Cell> {
  if outline.all(cell => cell.x < 9) { all_cells() } else { all_cells(cave_width) }
}

// Whether the outline winds around a cell that isn't on it. It adds up angles, and casts no ray.
pub fn winds_around(cells: [Cell], cell: Cell) -> Bool {
  var angle = 0.0
  for i in 0..cells.size {
    (a, b) = (cells[i].point() - cell.point(), cells[(i + 1) % cells.size].point() - cell.point())
    angle += a.cross(b).atan2(a.dot(b))
  }

  angle.abs() > 3.0
}

// The place on an edge that's `reach / span` of the way along, at a squared distance of
// `gap / span`.
pub data Foot { edge: Size, reach: Int, span: Int, gap: Int }

// Returns the place on the outline that's nearest to a cell, on the first edge if some tie.
pub fn nearest_foot(cells: [Cell], cell: Cell) -> Foot {
  feet = List.filled_by(cells.size, edge => {
    (a, b) = (cells[edge], cells[(edge + 1) % cells.size])
    (dx, dy, x, y) = (b.x - a.x, b.y - a.y, cell.x - a.x, cell.y - a.y)
    (span, dot) = (dx * dx + dy * dy, dx * x + dy * y)
    reach = dot.clamp(0, span)
    Foot { edge, reach, span, gap: (x * x + y * y) * span - 2 * reach * dot + reach * reach }
  })

  feet.first_where(foot => feet.all(other => foot.gap * other.span <= other.gap * foot.span))
    else panic("one is the nearest")
}

// A square with a slit of the given width cut halfway down from its top.
pub fn slit(width: F64) -> List<Point> {
  points([
    (0.0, 0.0),
    (4.0, 0.0),
    (4.0, 4.0),
    (2.0 + width, 4.0),
    (2.0 + width, 2.0),
    (2.0, 2.0),
    (2.0, 4.0),
    (0.0, 4.0),
  ])
}

// A square of side 6, with a notch cut down from its top between two values of x.
pub fn notched(left: F64, right: F64) -> List<Point> {
  points([(0.0, 0.0), (6.0, 0.0), (6.0, 6.0), (right, 6.0), (right, 2.0)])
    + points([(left, 2.0), (left, 6.0), (0.0, 6.0)])
}

pub fn u_shape() -> List<Point> { notched(2.0, 4.0) }

// Two legs that are 10 apart, from the feet at y = 0 to the hips at y = 200, and a body above them.
pub fn legs() -> List<Point> {
  points([(0.0, 0.0), (45.0, 0.0), (45.0, 100.0), (45.0, 200.0), (55.0, 200.0), (55.0, 100.0)])
    + points([(55.0, 0.0), (100.0, 0.0), (100.0, 100.0), (100.0, 200.0), (100.0, 300.0)])
    + points([(0.0, 300.0), (0.0, 200.0), (0.0, 100.0)])
}

// The right leg's foot goes right by 60, and its knee by 30.
pub fn kicked_legs() -> List<Point> {
  var corners = legs()
  for (corner, distance) in [(5, 30.0), (6, 60.0), (7, 60.0), (8, 30.0)] {
    corners[corner].x += distance
  }

  corners
}

// A value for each of the legs' corners, which is 1 if the kick moves it and otherwise 0.
pub fn kick_marks() -> List<F64> {
  List.filled_by(14, corner => if 5 <= corner <= 8 { 1.0 } else { 0.0 })
}

// A grid with spacing 5 over the legs.
pub fn legs_grid() -> List<Point> {
  List.filled_by(21 * 61, i => vec2(F64(i % 21), F64(i / 21)) * 5.0)
}

// A regular polygon around the origin, with its corners at a distance of 1.
pub fn ring(count: Size) -> List<Point> {
  List.filled_by(count, i => {
    angle = tau * F64(i) / F64(count)
    vec2(angle.cos(), angle.sin())
  })
}

// A point of a 3 by 3 grid, moved by about as much as a cage's tolerance.
pub fn nudged_grid_point(edit rng: random.Rng) -> Point {
  nudge = vec2(rng.float() - 0.5, rng.float() - 0.5) * 10.0.powi(-11 - rng.below(4))
  vec2(F64(rng.below(3)), F64(rng.below(3))) + nudge
}
