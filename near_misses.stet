// The place on the outline that stands in for a point that's outside, but within the margin.
//
// This search can't share `touched_edge` and `contact` with `locate`. Those run for every point, so
// they skip at once any edge that's beyond the tolerance, and they compare what's left exactly.
// `nearest_place` and `project` measure at any distance. They treat what differs only by rounding
// as equal, so that rounding doesn't choose between two edges, or between an edge and its corner.

part of polygon

// Takes a point that's outside, and returns the nearest place on the outline, unless that's further
// away than the margin. A point that's beyond the margin only by rounding is within it.
pub fn near_miss(cage: Cage, point: Point, margin: F64) -> Location {
  claim result is not :inside
  claim if margin == 0.0 { result is :outside }
  claim if result is :on_corner(corner) { corner < cage.corners.size }
  claim if result is :on_edge(edge, along) { edge < cage.corners.size and 0.0 < along < 1.0 }

  if margin == 0.0 { return :outside }

  // A point that's so far off that it would overflow is brought nearer, in the same direction.
  at = scaled(point, min(cage.exponent, scale_exponent([point]) + 1000))
  (edge, along) = cage.nearest_place(at)
  gap = point - scaled(cage.edges[edge].point_at(along), -cage.exponent)
  tolerance = cage.tolerance.ldexp(-cage.exponent) + relative_tolerance * margin
  if gap.x.hypot(gap.y) - margin > tolerance { return :outside }

  if 0.0 < along < 1.0 { return :on_edge(edge, along) }
  :on_corner(if along == 0.0 { edge } else { index_after(edge, cage.edges.size) })
}

// Returns the edge that's nearest to a scaled point, and the nearest fraction of the way along it.
// If edges are equally near up to rounding, the first wins.
fn Cage.nearest_place(self, at: Point) -> (Size, F64) {
  claim result.0 < @edges.size

  var best: Size = 0, best_place = @edges[0].from
  for i, edge in @edges {
    place = edge.point_at(edge.project(at, @tolerance))
    if i == 0 or is_nearer(place, best_place, at, @tolerance) { (best, best_place) = (i, place) }
  }

  // A corner seems as near as a place that's just past it, since the distance hardly changes there.
  along = @edges[best].project(at, @tolerance)
  if 0.0 < along < 1.0 { return (best, along) }
  count = @edges.size
  neighbor = if along == 0.0 { index_before(best, count) } else { index_after(best, count) }
  past = @edges[neighbor].project(at, @tolerance)
  if 0.0 < past < 1.0 { (neighbor, past) } else { (best, along) }
}

// Returns the fraction of the way along the edge that's nearest to a point, however far off it is.
// Within the tolerance of an end, that's exactly 0 or 1.
fn Edge.project(self, at: Point, tolerance: F64) -> F64 {
  direction = @to - @from
  reach = direction.dot(at - @from)
  if reach <= tolerance * @length { return 0.0 }
  if reach >= direction.length_squared() - tolerance * @length { return 1.0 }
  reach / direction.length_squared()
}

fn Edge.point_at(self, along: F64) -> Point { @from * (1.0 - along) + @to * along }

// Whether a is nearer to a point than b is, by more than about the tolerance. It factors the
// difference of the squared distances, which would round to the same number for a distant point.
fn is_nearer(a: Point, b: Point, at: Point, tolerance: F64) -> Bool {
  (from_a, from_b) = (at - a, at - b)
  distances = from_a.max_abs_component() + from_b.max_abs_component()
  (a - b).dot(from_a + from_b) > tolerance * distances
}
