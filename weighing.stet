// A point's untrimmed weights, wherever it lies. Those by line of sight are made in sight.stet.

part of polygon

// How much of the outline a point inside the cage goes by. In a concave cage, the whole outline
// pulls across the gaps and gives some negative weights. The part that's in sight does neither.
pub type Weighting = whole_outline | line_of_sight

// Returns a point's mean value coordinates, which add up to 1, in order of corner. A corner that
// isn't listed has no weight, so the list is empty for a point that's outside.
pub fn Cage.weights_at(self, point: Point, weighting: Weighting = :whole_outline) -> List<Weight> {
  claim names_corners(result, @corners.size) and is_in_order(result) and are_finite(result)
  claim if @corners.has(point) {
    result.size == 1 and result[0].value == 1.0 and @corners[result[0].corner] == point
  }

  claim are_weights_for(result, @locate(point), weighting, @corners.size)
  claim if weighting is :line_of_sight { are_positive(result) }
  claim if weighting is :line_of_sight and @locate(point) is :inside {
    are_all_in_sight(result, @edges, scaled(point, @exponent))
  }

  location = @locate(point)
  if location is not :inside { return @outline_weights(location) }

  match weighting {
    :whole_outline => mean_value_weights(@edges, scaled(point, @exponent))
    :line_of_sight => weights_in_sight(@edges, scaled(point, @exponent))
  }
}

// Takes a point that's outside, and returns the weights of the nearest place on the outline, or
// none if that's further away than the margin.
pub fn near_miss_weights(cage: Cage, point: Point, margin: F64) -> List<Weight> {
  claim names_corners(result, cage.corners.size) and is_in_order(result) and are_finite(result)
  claim are_outline_weights(result, near_miss(cage, point, margin), cage.corners.size)
  claim are_positive(result)

  cage.outline_weights(near_miss(cage, point, margin))
}

// Returns the weights of a corner or a place on an edge. Any other location has none of these.
fn Cage.outline_weights(self, location: Location) -> List<Weight> {
  proved require if location is :on_corner(corner) { corner < @corners.size }
  proved require if location is :on_edge(edge, along) { edge < @corners.size and 0.0 < along < 1.0 }

  claim names_corners(result, @corners.size) and is_in_order(result) and are_finite(result)
  claim are_outline_weights(result, location, @corners.size)

  match location {
    :on_corner(corner) => [Weight { corner, value: 1.0 }]
    :on_edge(edge, along) => {
      from = Weight { corner: edge, value: 1.0 - along }
      to = Weight { corner: index_after(edge, @edges.size), value: along }
      if from.corner < to.corner { [from, to] } else { [to, from] }
    }
    :outside | :inside => []
  }
}

spec fn are_weights_for(
  weights: [Weight],
  location: Location,
  weighting: Weighting,
  corner_count: Int,
) -> Bool {
  match location {
    :inside if weighting is :line_of_sight => weights.size > 0 and are_positive(weights)
    :inside => weights.size == corner_count and every i, weight in weights { weight.corner == i }
    else => are_outline_weights(weights, location, corner_count)
  }
}

spec fn are_outline_weights(weights: [Weight], location: Location, corner_count: Int) -> Bool {
  match location {
    :on_corner(corner) => weights is [only] and only.corner == corner and only.value == 1.0
    :on_edge(edge, along) => is_shared_by_ends(weights, edge, along, corner_count)
    :outside | :inside => weights.size == 0
  }
}

// Whether the weights are just those of an edge's two ends, for a point that far along it.
pub spec fn is_shared_by_ends(weights: [Weight], edge: Int, along: F64, corner_count: Int) -> Bool {
  [first, second] = weights else return false
  (from, to) = if first.corner == edge { (first, second) } else { (second, first) }
  from.corner == edge
    and follows(to.corner, edge, corner_count)
    and from.value == 1.0 - along
    and to.value == along
    and from.value > 0.0
    and to.value > 0.0
    and (from.value + to.value - 1.0).abs() <= 1e-15
}

// The line from a point to a corner.
data Spoke { offset: Point, length: F64 }

fn spoke(point: Point, corner: Point) -> Spoke {
  offset = corner - point
  Spoke { offset, length: offset.length() }
}

// Returns the tangent of half the signed angle from a to b. The two forms are equal, and each is
// used where it doesn't cancel. The point is on no edge, so the angle is never a half turn.
fn half_angle_tangent(a: Spoke, b: Spoke) -> F64 {
  (cross, dot) = (a.offset.cross(b.offset), a.offset.dot(b.offset))
  lengths = a.length * b.length
  if dot >= 0.0 { cross / (lengths + dot) } else { (lengths - dot) / cross }
}

// Each of a corner's two edges spans an angle, as seen from the point. The corner's weight is the
// sum of the tangents of half those angles, over its distance (Hormann and Floater, 2006).
fn mean_value_weights(edges: [Edge], point: Point) -> List<Weight> {
  require edges.size > 0

  var current = spoke(point, edges[0].from)
  var before = half_angle_tangent(spoke(point, edges[edges.size - 1].from), current)
  var found = List<Weight>()
  found.reserve(edges.size)
  for corner, edge in edges {
    next = spoke(point, edge.to)
    after = half_angle_tangent(current, next)
    found.push(Weight { corner, value: (before + after) / current.length })
    (current, before) = (next, after)
  }

  normalize(edit found)
  found
}
