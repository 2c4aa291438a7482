// A plain model of line of sight, for the tests. It shares no code with the package, and its
// choices are exact, because its floats hold small whole numbers.

import math
import ../../plane { Point }
import ./shapes { Cell }
import ../../weights { Weight }

// The rays between two directions, counterclockwise, which all stop at one edge.
pub data Wedge { edge: Size, from: Point, to: Point }

// Cuts the view from a cell at every corner, and casts one ray between each two cuts.
pub fn plain_wedges(cells: [Cell], eye: Cell) -> List<Wedge> {
  offsets = cells.map(cell => cell.point() - eye.point())
  cuts = offsets.sorted_by(offset => offset.y.atan2(offset.x))
  var wedges = List<Wedge>()
  for i, from in cuts {
    to = cuts[(i + 1) % cuts.size]
    if from.cross(to) != 0.0 {
      wedges.push(Wedge { edge: first_hit(offsets, from + to), from, to })
    }
  }

  wedges
}

// A ray along the unit vector u to the edge from a to b gives `u.cross(b) / a.cross(b)` to a, and
// `a.cross(u) / a.cross(b)` to b. That's linear in u, so each wedge needs only the integral of u.
pub fn plain_sight_weights(cells: [Cell], eye: Cell) -> List<Weight> {
  var totals = List.filled(cells.size, 0.0)
  for wedge in plain_wedges(cells, eye) {
    next = (wedge.edge + 1) % cells.size
    (a, b) = (cells[wedge.edge].point() - eye.point(), cells[next].point() - eye.point())
    rays = (wedge.from / wedge.from.length() - wedge.to / wedge.to.length()).perpendicular()
    totals[wedge.edge] += rays.cross(b) / a.cross(b)
    totals[next] += a.cross(rays) / a.cross(b)
  }

  total = math.sum(totals)
  List
    .filled_by(cells.size, corner => Weight { corner, value: totals[corner] / total })
    .filter(weight => weight.value != 0.0)
}

// Every corner's weight, with 0 for one that isn't listed.
pub fn spread(weights: [Weight], corner_count: Size) -> List<F64> {
  var values = List.filled(corner_count, 0.0)
  for weight in weights { values[weight.corner] = weight.value }
  values
}

// Returns the first edge that a ray from the origin meets.
fn first_hit(corners: [Point], ray: Point) -> Size {
  var first: Size = 0, nearest = F64.infinity()
  for edge, a in corners {
    b = corners[(edge + 1) % corners.size]
    if a.cross(ray) * ray.cross(b) <= 0.0 { continue }
    distance = a.cross(b) / ray.cross(b - a)
    if 0.0 < distance < nearest { (first, nearest) = (edge, distance) }
  }

  first
}
