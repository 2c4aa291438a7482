// Polygons for the tests, and a plain model of their geometry on a grid of whole numbers.

import math { tau }
import random
import vectors { vec2 }
import ./plane { Point }

pub fn points(pairs: [(F64, F64)]) -> List<Point> { pairs.map(((x, y)) => vec2(x, y)) }

pub fn square() -> List<Point> { points([(0.0, 0.0), (4.0, 0.0), (4.0, 4.0), (0.0, 4.0)]) }

pub type Coordinate = Int where 0 <= it <= 100
pub data Cell { x: Coordinate, y: Coordinate }

pub fn Cell.point(self) -> Point { vec2(F64(@x), F64(@y)) }

// The grid is small so that corners often line up, repeat or land on an edge.
pub fn random_cells(edit rng: random.Rng, count: Size) -> List<Cell> {
  List.filled_by(count, _ => Cell { x: rng.below(9), y: rng.below(9) })
}

pub fn area(a: Cell, b: Cell, c: Cell) -> Int {
  (b.x - a.x) * (c.y - a.y) - (b.y - a.y) * (c.x - a.x)
}

pub fn is_between(a: Cell, b: Cell, cell: Cell) -> Bool {
  area(a, b, cell) == 0 and (a.x - cell.x) * (b.x - cell.x) + (a.y - cell.y) * (b.y - cell.y) <= 0
}

pub fn is_simple(cells: [Cell]) -> Bool {
  n = cells.size
  for i in 0..n {
    (a, b) = (cells[i], cells[(i + 1) % n])
    for j in 0..n {
      (c, d) = (cells[j], cells[(j + 1) % n])
      if j != i and j != (i + 1) % n and is_between(a, b, c) { return false }
      if area(a, b, c) * area(a, b, d) < 0 and area(c, d, a) * area(c, d, b) < 0 { return false }
    }
  }

  n >= 3
}

// Returns a simple polygon of three to twelve corners. Most are concave.
pub fn random_polygon(seed: u32) -> List<Cell> {
  var rng = random.new(seed), cells = List<Cell>()
  while not is_simple(cells) { cells = random_cells(edit rng, 3) }
  for cell in random_cells(edit rng, rng.below(10)) {
    at = rng.below(cells.size)
    cells.insert(at, cell)
    if not is_simple(cells) { _ = cells.remove(at) }
  }

  cells
}

pub const cave_width = 41

// Returns a simple polygon of 42 corners: a jagged floor, and a jagged roof above it. They're at
// every other column, so that some cells lie halfway along an edge.
pub fn random_cave(seed: u32) -> List<Cell> {
  var rng = random.new(seed)
  floor = List.filled_by(cave_width / 2 + 1, i => Cell { x: 2 * i, y: rng.below(8) })
  roof = floor.map(below => Cell { x: below.x, y: 8 - rng.below(8 - below.y) })
  floor + roof.reversed()
}

pub fn all_cells(width: Size = 9) -> List<Cell> {
  List.filled_by(9 * width, i => Cell { x: i % width, y: i / width })
}

// Whether the outline winds around a cell that isn't on it. It adds up angles, and casts no ray.
pub fn winds_around(cells: [Cell], cell: Cell) -> Bool {
  var angle = 0.0
  for i in 0..cells.size {
    (a, b) = (cells[i].point() - cell.point(), cells[(i + 1) % cells.size].point() - cell.point())
    angle += a.cross(b).atan2(a.dot(b))
  }

  angle.abs() > 3.0
}

// The place on an edge that's `reach / span` of the way along, at a squared distance of
// `gap / span`.
pub data Foot { edge: Size, reach: Int, span: Int, gap: Int }

// Returns the place on the outline that's nearest to a cell, on the first edge if some tie.
pub fn nearest_foot(cells: [Cell], cell: Cell) -> Foot {
  feet = List.filled_by(cells.size, edge => {
    (a, b) = (cells[edge], cells[(edge + 1) % cells.size])
    (dx, dy, x, y) = (b.x - a.x, b.y - a.y, cell.x - a.x, cell.y - a.y)
    (span, dot) = (dx * dx + dy * dy, dx * x + dy * y)
    reach = dot.clamp(0, span)
    Foot { edge, reach, span, gap: (x * x + y * y) * span - 2 * reach * dot + reach * reach }
  })

  feet.first_where(foot => feet.all(other => foot.gap * other.span <= other.gap * foot.span))
    else panic("one is the nearest")
}

// A square with a slit of the given width cut halfway down from its top.
pub fn slit(width: F64) -> List<Point> {
  points([
    (0.0, 0.0),
    (4.0, 0.0),
    (4.0, 4.0),
    (2.0 + width, 4.0),
    (2.0 + width, 2.0),
    (2.0, 2.0),
    (2.0, 4.0),
    (0.0, 4.0),
  ])
}

// A regular polygon around the origin, with its corners at a distance of 1.
pub fn ring(count: Size) -> List<Point> {
  List.filled_by(count, i => {
    angle = tau * F64(i) / F64(count)
    vec2(angle.cos(), angle.sin())
  })
}

// A point of a 3 by 3 grid, moved by about as much as a cage's tolerance.
pub fn nudged_grid_point(edit rng: random.Rng) -> Point {
  nudge = vec2(rng.float() - 0.5, rng.float() - 0.5) * 10.0.powi(-11 - rng.below(4))
  vec2(F64(rng.below(3)), F64(rng.below(3))) + nudge
}
