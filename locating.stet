// Where a point lies: on a cage's corner, on an edge, inside or outside.

part of polygon

// The number beside an edge is the fraction of the way along it, which is neither 0 nor 1.
pub type Location = outside | on_corner(Size) | on_edge(Size, F64) | inside

// Says where a point lies. One that misses an edge only by rounding is on it, and one that isn't
// finite is outside.
pub fn Cage.locate(self, point: Point) -> Location {
  spec scaled_point = scaled(point, @exponent)
  spec is_near = scaled_point.x.abs() < 2.0 and scaled_point.y.abs() < 2.0
  spec is_on_outline = @corners.has(point) or (is_near and @is_touched_by(scaled_point))

  // No edge is overlooked.
  claim (result is :on_corner(_) | :on_edge(_, _)) == is_on_outline
  claim if not is_on_outline {
    (result is :inside)
      == (is_near and @edges.count(edge => edge.is_right_of(scaled_point)) % 2 == 1)
  }

  claim if result is :on_corner(corner) { corner < @corners.size }
  claim if result is :on_edge(edge, along) {
    edge < @edges.size and 0.0 < along < 1.0 and @edges[edge].touched_by(scaled_point, @tolerance)
  }

  if @corners.find(point) is some(corner) { return :on_corner(corner) }

  // The scaled cage is within 1 of the origin, and a point far beyond that could overflow.
  at = scaled(point, @exponent)
  if not (at.x.abs() < 2.0 and at.y.abs() < 2.0) { return :outside }

  (edge, contact) = @touched_edge(at) else return if @encloses(at) { :inside } else { :outside }
  if contact.along == 0.0 { return :on_corner(edge) }
  if contact.along == 1.0 { return :on_corner(index_after(edge, @edges.size)) }
  :on_edge(edge, contact.along)
}

spec fn Cage.is_touched_by(self, at: Point) -> Bool {
  any edge in @edges { edge.touched_by(at, @tolerance) }
}

// Returns the edge that a scaled point touches, and where. If it touches several, the nearest wins.
fn Cage.touched_edge(self, at: Point) -> (Size, Contact)? {
  claim (result is not none) == @is_touched_by(at)
  claim if result is some((edge, contact)) {
    edge < @edges.size and 0.0 <= contact.along <= 1.0 and @edges[edge].touched_by(at, @tolerance)
  }

  var nearest: (Size, Contact)? = none
  for i, edge in @edges {
    contact = edge.contact(at, @tolerance) else continue
    if nearest is some((_, best)) and best.distance <= contact.distance { continue }
    nearest = (i, contact)
  }

  nearest
}

// Whether a ray to the right from a scaled point crosses an odd number of edges.
fn Cage.encloses(self, at: Point) -> Bool {
  claim result == (@edges.count(edge => edge.is_right_of(at)) % 2 == 1)

  var is_odd = false
  for edge in @edges {
    if edge.is_right_of(at) { is_odd = not is_odd }
  }

  is_odd
}

// Whether a ray to the right from a scaled point crosses the edge.
fn Edge.is_right_of(self, at: Point) -> Bool {
  rises = @to.y > at.y
  rises != (@from.y > at.y) and rises == (turn(@from, @to, at) is :left)
}
