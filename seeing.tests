// A plain model of line of sight, for the tests. It shares no code with the package, and its
// choices are exact, because its floats hold small whole numbers.

import ./plane { Point }
import ./shapes { Cell }

// The rays between two directions, counterclockwise, which all stop at one edge.
pub data Wedge { edge: Size, from: Point, to: Point }

// Cuts the view from a cell at every corner, and casts one ray between each two cuts.
pub fn plain_wedges(cells: [Cell], eye: Cell) -> List<Wedge> {
  offsets = cells.map(cell => cell.point() - eye.point())
  cuts = offsets.sorted_by(offset => offset.y.atan2(offset.x))
  var wedges = List<Wedge>()
  for i, from in cuts {
    to = cuts[(i + 1) % cuts.size]
    if from.cross(to) != 0.0 {
      wedges.push(Wedge { edge: first_hit(offsets, from + to), from, to })
    }
  }

  wedges
}

// Returns the first edge that a ray from the origin meets.
fn first_hit(corners: [Point], ray: Point) -> Size {
  var first: Size = 0, nearest = F64.infinity()
  for edge, a in corners {
    b = corners[(edge + 1) % corners.size]
    if a.cross(ray) * ray.cross(b) <= 0.0 { continue }
    distance = a.cross(b) / ray.cross(b - a)
    if 0.0 < distance < nearest { (first, nearest) = (edge, distance) }
  }

  first
}
