// The cage at rest, and the check that it's a simple polygon. Its parts say where a point lies, and
// what that point's weights are.

part locating, near_misses, sight, weighing

import ./plane {
  Exponent, Point, Turn, first_not_finite, is_not_finite_at, largest_coordinate, scale_exponent,
  scaled, turn,
}
import ./weights { Weight, are_finite, are_positive, is_in_order, names_corners, normalize }

// Edge i runs from corner i to the next, and the last edge runs back to corner 0.
pub type CageError =
  | too_few_corners(Int)
  | corner_not_finite(Int)
  | repeated_corner(Int, Int)
  | edges_meet(Int, Int)

CageError is Shown {
  fn text(self) -> Text {
    match self {
      :too_few_corners(count) => "a cage needs at least 3 corners, and this one has {count}"
      :corner_not_finite(i) => "corner {i} of the cage isn't finite"
      :repeated_corner(i, j) => "corners {i} and {j} of the cage are in the same place"
      :edges_meet(i, j) => "edges {i} and {j} of the cage cross or touch"
    }
  }
}

// Two things touch if they're no further apart than this times the cage's largest coordinate. It's
// several times the rounding error in making a point on an edge and measuring its distance.
pub const relative_tolerance = 1e-14

// A simple polygon, which may be concave and may wind either way.
pub type Cage {
  pub readonly corners: List<Point>,

  // The edges are scaled by 2^exponent, which brings every coordinate below 1 and changes no
  // weight. So a product of two lengths can't overflow or underflow, whatever the caller's units.
  exponent: Exponent,
  edges: List<Edge>,
  tolerance: F64,
} where corners.size >= 3, edges.size == corners.size
  claim @corners.all(corner => corner.is_finite())
  claim joins_corners(@edges, @corners, @exponent)

Cage is Equal

data Edge { from: Point, to: Point, length: F64 }

// The next corner or edge, on the way around that many.
fn index_after(index: Size, count: Size) -> Size {
  proved require index < count

  if index + 1 == count { 0 } else { index + 1 }
}

fn index_before(index: Size, count: Size) -> Size {
  proved require index < count

  if index == 0 { count - 1 } else { index - 1 }
}

// Whether one corner or edge comes straight after another, on the way around that many. Claims
// use this and not index_after, so that they would catch a slip there.
pub spec fn follows(next: Int, previous: Int, count: Int) -> Bool {
  next == if previous == count - 1 { 0 } else { previous + 1 }
}

// Whether edge i runs from corner i to the next.
spec fn joins_corners(edges: [Edge], corners: [Point], exponent: Int) -> Bool {
  edges.size == corners.size and every i, edge in edges {
    identical(edge.from, scaled(corners[i], exponent))
      and identical(edge.to, scaled(corners[(i + 1) % corners.size], exponent))
  }
}

// Makes a cage from its corners, in order. Don't repeat the first corner at the end.
//
// A polygon that misses itself only by rounding is refused too, since the weights beside such a gap
// would be noise.
pub fn Cage.new(corners: [Point]) -> Cage fails CageError {
  claim succeeds
    == (corners.size >= 3
      and corners.all(corner => corner.is_finite())
      and is_flawless(scaled_edges(corners), scaled_tolerance(corners)))

  claim if succeeds { identical(result.corners, corners) }

  // The reason for a refusal is true.
  claim if fails :too_few_corners(count) { count == corners.size < 3 }
  claim if fails :corner_not_finite(i) { is_not_finite_at(corners, i) }
  claim if fails :repeated_corner(i, j) {
    corners_coincide(scaled_edges(corners), i, j, scaled_tolerance(corners))
  }

  claim if fails :edges_meet(i, j) {
    edges_meet(scaled_edges(corners), i, j, scaled_tolerance(corners))
  }

  if corners.size < 3 { fail :too_few_corners(corners.size) }
  if first_not_finite(corners) is some(i) { fail :corner_not_finite(i) }

  (edges, tolerance) = (scaled_edges(corners), scaled_tolerance(corners))
  check_simple(edges, tolerance)
  Cage { corners, exponent: scale_exponent(corners), edges, tolerance }
}

fn scaled_tolerance(corners: [Point]) -> F64 {
  relative_tolerance * largest_coordinate(corners).ldexp(scale_exponent(corners))
}

fn scaled_edges(corners: [Point]) -> List<Edge> {
  claim result.size == corners.size and joins_corners(result, corners, scale_exponent(corners))

  exponent = scale_exponent(corners)
  List.filled_by(corners.size, i => {
    from = scaled(corners[i], exponent)
    to = scaled(corners[index_after(i, corners.size)], exponent)
    Edge { from, to, length: (to - from).length() }
  })
}

// Whether no two corners are in the same place, and no two edges meet.
spec fn is_flawless(edges: [Edge], tolerance: F64) -> Bool {
  (every j in 0..edges.size {
    every i in 0..j { not corners_coincide(edges, i, j, tolerance) }
  })
    and every j in 0..edges.size {
      every i in 0..j { not edges_meet(edges, i, j, tolerance) }
    }
}

spec fn corners_coincide(edges: [Edge], i: Int, j: Int, tolerance: F64) -> Bool {
  0 <= i < j < edges.size and edges[j].starts_near(edges[i], tolerance)
}

// Whether two edges cross, or one touches the other's start, apart from a corner that they share.
spec fn edges_meet(edges: [Edge], i: Int, j: Int, tolerance: F64) -> Bool {
  if not (0 <= i < j < edges.size) { return false }

  (i_leads, j_leads) = (follows(j, i, edges.size), follows(i, j, edges.size))
  (not i_leads and edges[i].touched_by(edges[j].from, tolerance))
    or (not j_leads and edges[j].touched_by(edges[i].from, tolerance))
    or (not i_leads and not j_leads and edges[i].crosses(edges[j]))
}

fn check_simple(edges: [Edge], tolerance: F64) fails CageError {
  claim succeeds == is_flawless(edges, tolerance)
  claim if fails { fails :repeated_corner(_, _) | :edges_meet(_, _) }
  claim if fails :repeated_corner(i, j) { corners_coincide(edges, i, j, tolerance) }
  claim if fails :edges_meet(i, j) { edges_meet(edges, i, j, tolerance) }

  // This comes first, because a distance can't be measured from an edge that has no length.
  for j, later in edges {
    invariant every b in 0..j {
      every a in 0..b { not corners_coincide(edges, a, b, tolerance) }
    }

    for i, earlier in edges[..j] {
      if later.starts_near(earlier, tolerance) { fail :repeated_corner(i, j) }
    }
  }

  for j, later in edges {
    invariant every b in 0..j {
      every a in 0..b { not edges_meet(edges, a, b, tolerance) }
    }

    for i, earlier in edges[..j] {
      invariant every a in 0..i { not edges_meet(edges, a, j, tolerance) }

      // Neighbors share a corner, which doesn't count as touching. Since i is below j, these
      // don't need index_after, which would slow this loop by a sixth.
      is_next = j == i + 1
      is_previous = i == 0 and j == edges.size - 1
      if (not is_next and earlier.touched_by(later.from, tolerance))
          or (not is_previous and later.touched_by(earlier.from, tolerance))
          or (not is_next and not is_previous and earlier.crosses(later)) {
        fail :edges_meet(i, j)
      }
    }
  }
}

fn Edge.starts_near(self, other: Edge, tolerance: F64) -> Bool {
  (@from - other.from).length() <= tolerance
}

// Where a point touches an edge, as a fraction of the way along it, and by how much it misses.
data Contact { along: F64, distance: F64 }

// Returns none if the point is further from the edge than the tolerance.
fn Edge.contact(self, point: Point, tolerance: F64) -> Contact? {
  claim if result is some(contact) { 0.0 <= contact.along <= 1.0 }

  direction = @to - @from
  offset = point - @from

  // Most points are far from the edge's line, which takes no division or root to see.
  if direction.cross(offset).abs() > tolerance * @length { return none }

  along = (direction.dot(offset) / direction.length_squared()).clamp(0.0, 1.0)
  distance = (offset - direction * along).length()
  if distance <= tolerance { Contact { along, distance } } else { none }
}

fn Edge.touched_by(self, point: Point, tolerance: F64) -> Bool {
  @contact(point, tolerance) is not none
}

// Whether each edge has its ends strictly on opposite sides of the other.
fn Edge.crosses(self, other: Edge) -> Bool { @separates_ends(other) and other.separates_ends(self) }

fn Edge.separates_ends(self, other: Edge) -> Bool {
  turn(@from, @to, other.from).is_opposite(turn(@from, @to, other.to))
}
