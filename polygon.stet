// The cage at rest: a simple polygon, where a point lies in it, and that point's weights.

part sight

import ./plane {
  Exponent, Point, Turn, first_not_finite, is_not_finite_at, largest_coordinate, scale_exponent,
  scaled, turn,
}
import ./weights { Weight, are_finite, are_positive, is_in_order, names_corners, normalize }

// Edge i runs from corner i to the next, and the last edge runs back to corner 0.
pub type CageError =
  | too_few_corners(Int)
  | corner_not_finite(Int)
  | repeated_corner(Int, Int)
  | edges_meet(Int, Int)

CageError is Shown {
  fn text(self) -> Text {
    match self {
      :too_few_corners(count) => "a cage needs at least 3 corners, and this one has {count}"
      :corner_not_finite(i) => "corner {i} of the cage isn't finite"
      :repeated_corner(i, j) => "corners {i} and {j} of the cage are in the same place"
      :edges_meet(i, j) => "edges {i} and {j} of the cage cross or touch"
    }
  }
}

// Two things touch if they're no further apart than this times the cage's largest coordinate. It's
// several times the rounding error in making a point on an edge and measuring its distance.
pub const relative_tolerance = 1e-14

// A simple polygon, which may be concave and may wind either way.
pub type Cage {
  pub readonly corners: List<Point>,

  // The edges are scaled by 2^exponent, which brings every coordinate below 1 and changes no
  // weight. So a product of two lengths can't overflow or underflow, whatever the caller's units.
  exponent: Exponent,
  edges: List<Edge>,
  tolerance: F64,
} where corners.size >= 3, edges.size == corners.size
  claim @corners.all(corner => corner.is_finite())
  claim joins_corners(@edges, @corners, @exponent)

Cage is Equal

data Edge { from: Point, to: Point, length: F64 }

// Whether edge i runs from corner i to the next.
spec fn joins_corners(edges: [Edge], corners: [Point], exponent: Int) -> Bool {
  edges.size == corners.size and every i, edge in edges {
    identical(edge.from, scaled(corners[i], exponent))
      and identical(edge.to, scaled(corners[(i + 1) % corners.size], exponent))
  }
}

// Makes a cage from its corners, in order. Don't repeat the first corner at the end.
//
// A polygon that misses itself only by rounding is refused too, since the weights beside such a gap
// would be noise.
pub fn Cage.new(corners: [Point]) -> Cage fails CageError {
  claim succeeds
    == (corners.size >= 3
      and corners.all(corner => corner.is_finite())
      and is_flawless(scaled_edges(corners), scaled_tolerance(corners)))

  claim if succeeds { identical(result.corners, corners) }

  // The reason for a refusal is true.
  claim if fails :too_few_corners(count) { count == corners.size < 3 }
  claim if fails :corner_not_finite(i) { is_not_finite_at(corners, i) }
  claim if fails :repeated_corner(i, j) {
    corners_coincide(scaled_edges(corners), i, j, scaled_tolerance(corners))
  }

  claim if fails :edges_meet(i, j) {
    edges_meet(scaled_edges(corners), i, j, scaled_tolerance(corners))
  }

  if corners.size < 3 { fail :too_few_corners(corners.size) }
  if first_not_finite(corners) is some(i) { fail :corner_not_finite(i) }

  (edges, tolerance) = (scaled_edges(corners), scaled_tolerance(corners))
  check_simple(edges, tolerance)
  Cage { corners, exponent: scale_exponent(corners), edges, tolerance }
}

fn scaled_tolerance(corners: [Point]) -> F64 {
  relative_tolerance * largest_coordinate(corners).ldexp(scale_exponent(corners))
}

fn scaled_edges(corners: [Point]) -> List<Edge> {
  claim result.size == corners.size and joins_corners(result, corners, scale_exponent(corners))

  exponent = scale_exponent(corners)
  List.filled_by(corners.size, i => {
    from = scaled(corners[i], exponent)
    to = scaled(corners[(i + 1) % corners.size], exponent)
    Edge { from, to, length: (to - from).length() }
  })
}

// Whether no two corners are in the same place, and no two edges meet.
spec fn is_flawless(edges: [Edge], tolerance: F64) -> Bool {
  (every j in 0..edges.size {
    every i in 0..j { not corners_coincide(edges, i, j, tolerance) }
  })
    and every j in 0..edges.size {
      every i in 0..j { not edges_meet(edges, i, j, tolerance) }
    }
}

spec fn corners_coincide(edges: [Edge], i: Int, j: Int, tolerance: F64) -> Bool {
  0 <= i < j < edges.size and edges[j].starts_near(edges[i], tolerance)
}

// Whether two edges cross, or one touches the other's start, apart from a corner that they share.
spec fn edges_meet(edges: [Edge], i: Int, j: Int, tolerance: F64) -> Bool {
  if not (0 <= i < j < edges.size) { return false }

  (i_leads, j_leads) = (follows(j, i, edges.size), follows(i, j, edges.size))
  (not i_leads and edges[i].touched_by(edges[j].from, tolerance))
    or (not j_leads and edges[j].touched_by(edges[i].from, tolerance))
    or (not i_leads and not j_leads and edges[i].crosses(edges[j]))
}

// Whether one corner or edge comes straight after another, on the way around that many.
pub spec fn follows(next: Int, previous: Int, count: Int) -> Bool {
  next == if previous == count - 1 { 0 } else { previous + 1 }
}

fn check_simple(edges: [Edge], tolerance: F64) fails CageError {
  claim succeeds == is_flawless(edges, tolerance)
  claim if fails { fails :repeated_corner(_, _) | :edges_meet(_, _) }
  claim if fails :repeated_corner(i, j) { corners_coincide(edges, i, j, tolerance) }
  claim if fails :edges_meet(i, j) { edges_meet(edges, i, j, tolerance) }

  // This comes first, because a distance can't be measured from an edge that has no length.
  for j, later in edges {
    invariant every b in 0..j {
      every a in 0..b { not corners_coincide(edges, a, b, tolerance) }
    }

    for i, earlier in edges[..j] {
      if later.starts_near(earlier, tolerance) { fail :repeated_corner(i, j) }
    }
  }

  for j, later in edges {
    invariant every b in 0..j {
      every a in 0..b { not edges_meet(edges, a, b, tolerance) }
    }

    for i, earlier in edges[..j] {
      invariant every a in 0..i { not edges_meet(edges, a, j, tolerance) }

      // Neighbors share a corner, which doesn't count as touching.
      is_next = j == i + 1
      is_previous = i == 0 and j == edges.size - 1
      if (not is_next and earlier.touched_by(later.from, tolerance))
          or (not is_previous and later.touched_by(earlier.from, tolerance))
          or (not is_next and not is_previous and earlier.crosses(later)) {
        fail :edges_meet(i, j)
      }
    }
  }
}

fn Edge.starts_near(self, other: Edge, tolerance: F64) -> Bool {
  (@from - other.from).length() <= tolerance
}

// The point of an edge that's nearest to some other, as a fraction of the way along the edge.
data Contact { along: F64, distance: F64 }

// Returns none if the point is further from the edge than the tolerance.
fn Edge.contact(self, point: Point, tolerance: F64) -> Contact? {
  claim if result is some(contact) { 0.0 <= contact.along <= 1.0 }

  direction = @to - @from
  offset = point - @from

  // Most points are far from the edge's line, which takes no division or root to see.
  if direction.cross(offset).abs() > tolerance * @length { return none }

  along = (direction.dot(offset) / direction.length_squared()).clamp(0.0, 1.0)
  distance = (offset - direction * along).length()
  if distance <= tolerance { Contact { along, distance } } else { none }
}

fn Edge.touched_by(self, point: Point, tolerance: F64) -> Bool {
  @contact(point, tolerance) is not none
}

// Whether each edge has its ends strictly on opposite sides of the other.
fn Edge.crosses(self, other: Edge) -> Bool { @separates_ends(other) and other.separates_ends(self) }

fn Edge.separates_ends(self, other: Edge) -> Bool {
  turn(@from, @to, other.from).is_opposite(turn(@from, @to, other.to))
}

// The number beside an edge is the fraction of the way along it, which is neither 0 nor 1.
pub type Location = outside | on_corner(Size) | on_edge(Size, F64) | inside

// Says where a point lies. One that misses an edge only by rounding is on it, and one that isn't
// finite is outside.
pub fn Cage.locate(self, point: Point) -> Location {
  spec scaled_point = scaled(point, @exponent)
  spec is_near = scaled_point.x.abs() < 2.0 and scaled_point.y.abs() < 2.0
  spec is_on_outline = @corners.has(point) or (is_near and @is_touched_by(scaled_point))

  // No edge is overlooked.
  claim (result is :on_corner(_) | :on_edge(_, _)) == is_on_outline
  claim if not is_on_outline {
    (result is :inside)
      == (is_near and @edges.count(edge => edge.is_right_of(scaled_point)) % 2 == 1)
  }

  claim if result is :on_corner(corner) { corner < @corners.size }
  claim if result is :on_edge(edge, along) {
    edge < @edges.size and 0.0 < along < 1.0 and @edges[edge].touched_by(scaled_point, @tolerance)
  }

  if @corners.find(point) is some(corner) { return :on_corner(corner) }

  // The scaled cage is within 1 of the origin, and a point far beyond that could overflow.
  at = scaled(point, @exponent)
  if not (at.x.abs() < 2.0 and at.y.abs() < 2.0) { return :outside }

  (edge, contact) = @nearest_contact(at) else return if @encloses(at) { :inside } else { :outside }
  if contact.along == 0.0 { return :on_corner(edge) }
  if contact.along == 1.0 { return :on_corner(@corner_after(edge)) }
  :on_edge(edge, contact.along)
}

spec fn Cage.is_touched_by(self, at: Point) -> Bool {
  any edge in @edges { edge.touched_by(at, @tolerance) }
}

fn Cage.corner_after(self, corner: Size) -> Size {
  require corner < @corners.size

  if corner + 1 == @corners.size { 0 } else { corner + 1 }
}

fn Cage.corner_before(self, corner: Size) -> Size {
  if corner == 0 { @corners.size - 1 } else { corner - 1 }
}

// Returns the nearest edge that a scaled point touches, and where it touches.
fn Cage.nearest_contact(self, at: Point) -> (Size, Contact)? {
  claim (result is not none) == @is_touched_by(at)
  claim if result is some((edge, contact)) {
    edge < @edges.size and 0.0 <= contact.along <= 1.0 and @edges[edge].touched_by(at, @tolerance)
  }

  var nearest: (Size, Contact)? = none
  for i, edge in @edges {
    contact = edge.contact(at, @tolerance) else continue
    if nearest is some((_, best)) and best.distance <= contact.distance { continue }
    nearest = (i, contact)
  }

  nearest
}

// Whether a ray to the right from a scaled point crosses an odd number of edges.
fn Cage.encloses(self, at: Point) -> Bool {
  claim result == (@edges.count(edge => edge.is_right_of(at)) % 2 == 1)

  var is_odd = false
  for edge in @edges {
    if edge.is_right_of(at) { is_odd = not is_odd }
  }

  is_odd
}

// Whether a ray to the right from a scaled point crosses the edge.
fn Edge.is_right_of(self, at: Point) -> Bool {
  rises = @to.y > at.y
  rises != (@from.y > at.y) and rises == (turn(@from, @to, at) is :left)
}

// Takes a point that's outside, and returns the nearest place on the outline, unless that's further
// away than the margin. A point that's beyond the margin only by rounding is within it.
pub fn near_miss(cage: Cage, point: Point, margin: F64) -> Location {
  claim result is not :inside
  claim if margin == 0.0 { result is :outside }
  claim if result is :on_corner(corner) { corner < cage.corners.size }
  claim if result is :on_edge(edge, along) { edge < cage.corners.size and 0.0 < along < 1.0 }

  if margin == 0.0 { return :outside }

  // A point that's so far off that it would overflow is brought nearer, in the same direction.
  at = scaled(point, min(cage.exponent, scale_exponent([point]) + 1000))
  (edge, along) = cage.nearest_place(at)
  gap = point - scaled(cage.edges[edge].point_at(along), -cage.exponent)
  tolerance = cage.tolerance.ldexp(-cage.exponent) + relative_tolerance * margin
  if gap.x.hypot(gap.y) - margin > tolerance { return :outside }

  if 0.0 < along < 1.0 { return :on_edge(edge, along) }
  :on_corner(if along == 0.0 { edge } else { cage.corner_after(edge) })
}

// Returns the edge that's nearest to a scaled point, and the nearest fraction of the way along it.
// If edges are equally near up to rounding, the first wins.
fn Cage.nearest_place(self, at: Point) -> (Size, F64) {
  claim result.0 < @edges.size

  var best: Size = 0, best_place = @edges[0].from
  for i, edge in @edges {
    place = edge.point_at(edge.nearest_along(at, @tolerance))
    if i == 0 or is_nearer(place, best_place, at, @tolerance) { (best, best_place) = (i, place) }
  }

  // A corner seems as near as a place that's just past it, since the distance hardly changes there.
  along = @edges[best].nearest_along(at, @tolerance)
  if 0.0 < along < 1.0 { return (best, along) }
  neighbor = if along == 0.0 { @corner_before(best) } else { @corner_after(best) }
  past = @edges[neighbor].nearest_along(at, @tolerance)
  if 0.0 < past < 1.0 { (neighbor, past) } else { (best, along) }
}

// Returns the fraction of the way along the edge that's nearest to a point. Within the tolerance of
// an end, that's exactly 0 or 1.
fn Edge.nearest_along(self, at: Point, tolerance: F64) -> F64 {
  direction = @to - @from
  reach = direction.dot(at - @from)
  if reach <= tolerance * @length { return 0.0 }
  if reach >= direction.length_squared() - tolerance * @length { return 1.0 }
  reach / direction.length_squared()
}

fn Edge.point_at(self, along: F64) -> Point { @from * (1.0 - along) + @to * along }

// Whether a is nearer to a point than b is, by more than about the tolerance. It factors the
// difference of the squared distances, which would round to the same number for a distant point.
fn is_nearer(a: Point, b: Point, at: Point, tolerance: F64) -> Bool {
  (from_a, from_b) = (at - a, at - b)
  distances = from_a.max_abs_component() + from_b.max_abs_component()
  (a - b).dot(from_a + from_b) > tolerance * distances
}

// How much of the outline a point inside the cage goes by. In a concave cage, the whole outline
// pulls across the gaps and gives some negative weights. The part that's in sight does neither.
pub type Weighting = whole_outline | line_of_sight

// Returns a point's mean value coordinates, which add up to 1, in order of corner. A corner that
// isn't listed has no weight, so the list is empty for a point that's outside.
pub fn Cage.weights_at(self, point: Point, weighting: Weighting = :whole_outline) -> List<Weight> {
  claim names_corners(result, @corners.size) and is_in_order(result) and are_finite(result)
  claim if @corners.has(point) {
    result.size == 1 and result[0].value == 1.0 and @corners[result[0].corner] == point
  }

  claim are_weights_for(result, @locate(point), weighting, @corners.size)
  claim if weighting is :line_of_sight { are_positive(result) }
  claim if weighting is :line_of_sight and @locate(point) is :inside {
    are_all_in_sight(result, @edges, scaled(point, @exponent))
  }

  @weights_for(@locate(point), point, weighting)
}

// Takes a point that's outside, and returns the weights of the nearest place on the outline, or
// none if that's further away than the margin.
pub fn near_miss_weights(cage: Cage, point: Point, margin: F64) -> List<Weight> {
  claim names_corners(result, cage.corners.size) and is_in_order(result) and are_finite(result)
  claim are_weights_for(result, near_miss(cage, point, margin), :whole_outline, cage.corners.size)
  claim are_positive(result)

  cage.weights_for(near_miss(cage, point, margin), point, :whole_outline)
}

spec fn are_weights_for(
  weights: [Weight],
  location: Location,
  weighting: Weighting,
  corner_count: Int,
) -> Bool {
  match location {
    :outside => weights.size == 0
    :on_corner(corner) => weights is [only] and only.corner == corner and only.value == 1.0
    :on_edge(edge, along) => is_shared_by_ends(weights, edge, along, corner_count)
    :inside if weighting is :line_of_sight => weights.size > 0 and are_positive(weights)
    :inside => weights.size == corner_count and every i, weight in weights { weight.corner == i }
  }
}

fn Cage.weights_for(self, location: Location, point: Point, weighting: Weighting) -> List<Weight> {
  proved require if location is :on_corner(corner) { corner < @corners.size }
  proved require if location is :on_edge(edge, along) { edge < @corners.size and 0.0 < along < 1.0 }

  claim names_corners(result, @corners.size) and is_in_order(result) and are_finite(result)
  claim are_weights_for(result, location, weighting, @corners.size)
  claim if weighting is :line_of_sight and location is :inside {
    are_all_in_sight(result, @edges, scaled(point, @exponent))
  }

  match location {
    :outside => []
    :on_corner(corner) => [Weight { corner, value: 1.0 }]
    :on_edge(edge, along) => {
      from = Weight { corner: edge, value: 1.0 - along }
      to = Weight { corner: @corner_after(edge), value: along }
      if from.corner < to.corner { [from, to] } else { [to, from] }
    }
    :inside => match weighting {
      :whole_outline => mean_value_weights(@edges, scaled(point, @exponent))
      :line_of_sight => weights_in_sight(@edges, scaled(point, @exponent))
    }
  }
}

// Whether the weights are just those of an edge's two ends, for a point that far along it.
pub spec fn is_shared_by_ends(weights: [Weight], edge: Int, along: F64, corner_count: Int) -> Bool {
  [first, second] = weights else return false
  (from, to) = if first.corner == edge { (first, second) } else { (second, first) }
  from.corner == edge
    and follows(to.corner, edge, corner_count)
    and from.value == 1.0 - along
    and to.value == along
    and from.value > 0.0
    and to.value > 0.0
    and (from.value + to.value - 1.0).abs() <= 1e-15
}

// The line from a point to a corner.
data Spoke { offset: Point, length: F64 }

fn spoke(point: Point, corner: Point) -> Spoke {
  offset = corner - point
  Spoke { offset, length: offset.length() }
}

// Returns the tangent of half the signed angle from a to b. The two forms are equal, and each is
// used where it doesn't cancel. The point is on no edge, so the angle is never a half turn.
fn half_angle_tangent(a: Spoke, b: Spoke) -> F64 {
  (cross, dot) = (a.offset.cross(b.offset), a.offset.dot(b.offset))
  lengths = a.length * b.length
  if dot >= 0.0 { cross / (lengths + dot) } else { (lengths - dot) / cross }
}

// Each of a corner's two edges spans an angle, as seen from the point. The corner's weight is the
// sum of the tangents of half those angles, over its distance (Hormann and Floater, 2006).
fn mean_value_weights(edges: [Edge], point: Point) -> List<Weight> {
  require edges.size > 0

  var current = spoke(point, edges[0].from)
  var before = half_angle_tangent(spoke(point, edges[edges.size - 1].from), current)
  var found = List<Weight>()
  found.reserve(edges.size)
  for corner, edge in edges {
    next = spoke(point, edge.to)
    after = half_angle_tangent(current, next)
    found.push(Weight { corner, value: (before + after) / current.length })
    (current, before) = (next, after)
  }

  normalize(edit found)
  found
}
