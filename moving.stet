// Where a binding's points go when its corners are moved. The code comes first, and then the rule
// that it's proved to follow.

part of cage

// Returns each point's new place, which isn't finite if working it out overflows.
fn Binding.moved_points(self, moved_corners: [Point]) -> List<Point> {
  proved require moved_corners.size == @corners.size

  claim result.size == @points.size
  claim every i, point in result { identical(point, @destination(i, moved_corners)) }
  claim if moved_corners == @corners { result == @points }

  // Working with shifts, and not with new places, leaves an unmoved drawing exactly as it was.
  shifts = @shifts(moved_corners)
  fit = Frame(@corners).fit(shifts)
  leftovers = List.filled_by(@corners.size, i => shifts[i] - shift_at(fit, @corners[i]))
  prove if moved_corners == @corners { shifts.all(shift => is_zero(shift)) }
  prove if moved_corners == @corners { moves_nothing(fit) }
  prove if moved_corners == @corners { leftovers.all(shift => is_zero(shift)) }

  parallel.filled_by(@points.size, i => {
    (point, row) = (@points[i], @weights[i][..])
    if row.is_empty() { return point }

    // Adding a shift would leave a point on a corner a rounding error away from that corner.
    if row is [only] and point == @corners[only.corner] { return moved_corners[only.corner] }

    if not @follows_fit[i] { return shifted(point, row, shifts) }
    fitted(point, row, @strengths[i], fit, leftovers)
  })
}

fn Binding.shifts(self, moved_corners: [Point]) -> List<Point> {
  require moved_corners.size == @corners.size

  List.filled_by(@corners.size, i => moved_corners[i] - @corners[i])
}

// Moves a point that needs only its weights.
fn shifted(point: Point, row: [Weight], shifts: [Point]) -> Point {
  proved require names_corners(row, shifts.size), are_finite(row), point.is_finite()

  claim identical(result, point + weighted_sum(row, shifts))
  claim if shifts.all(shift => is_zero(shift)) { result == point }

  point + mix_shifts(row, shifts)
}

// Moves a point that follows the fit.
fn fitted(point: Point, row: [Weight], strength: F64, fit: Fit, leftovers: [Point]) -> Point {
  proved require names_corners(row, leftovers.size), are_finite(row), point.is_finite()
  proved require 0.0 <= strength <= 1.0

  claim identical(result, point + (shift_at(fit, point) + weighted_sum(row, leftovers) * strength))
  claim if moves_nothing(fit) and leftovers.all(leftover => is_zero(leftover)) { result == point }

  point + (shift_at(fit, point) + mix_shifts(row, leftovers) * strength)
}

fn mix_shifts(row: [Weight], shifts: [Point]) -> Point {
  proved require names_corners(row, shifts.size), are_finite(row)

  spec is_still = shifts.all(shift => is_zero(shift))

  claim identical(result, weighted_sum(row, shifts))
  claim if is_still { is_zero(result) }

  var shift = Point.zero()
  for weight in row { shift += shifts[weight.corner] * weight.value }

  shift
}

// Where point i should go: along with its corner, by the weighted sum of its corners' shifts, or by
// the fit and the weighted sum of their leftovers.
spec fn Binding.destination(self, i: Int, moved_corners: [Point]) -> Point {
  require 0 <= i < @points.size, moved_corners.size == @corners.size

  (point, row) = (@points[i], @weights[i])
  if row.is_empty() { return point }
  if row is [only] and point == @corners[only.corner] { return moved_corners[only.corner] }

  shifts = range_list(0, @corners.size).map(k => moved_corners[k] - @corners[k])
  if not @follows_fit[i] { return point + weighted_sum(row, shifts) }

  fit = Frame(@corners).fit(shifts)
  leftovers = range_list(0, @corners.size).map(k => shifts[k] - shift_at(fit, @corners[k]))
  point + (shift_at(fit, point) + weighted_sum(row, leftovers) * @strengths[i])
}

spec fn weighted_sum(row: [Weight], shifts: [Point]) -> Point {
  require names_corners(row, shifts.size)

  last = row.last() else return Point.zero()
  weighted_sum(row[..row.size - 1], shifts) + shifts[last.corner] * last.value
}

// A corner that a point has no weight for has no effect on it, unless the point follows the fit.
pub proof fn unlisted_corners_move_nothing(
  binding: Binding,
  i: Size,
  one: [Point],
  other: [Point],
) {
  require i < binding.points.size, not binding.follows_fit[i]
  require one.size == other.size == binding.corners.size
  require every weight in binding.weights[i] { identical(one[weight.corner], other[weight.corner]) }

  claim identical(binding.destination(i, one), binding.destination(i, other))

  corners = range_list(0, one.size)
  sums_agree(
    binding.weights[i],
    corners.map(k => one[k] - binding.corners[k]),
    corners.map(k => other[k] - binding.corners[k]),
  )
}

proof fn sums_agree(row: [Weight], one: [Point], other: [Point]) {
  require one.size == other.size, names_corners(row, one.size)
  require every weight in row { identical(one[weight.corner], other[weight.corner]) }

  claim identical(weighted_sum(row, one), weighted_sum(row, other))

  if row.size > 0 { sums_agree(row[..row.size - 1], one, other) }
}
