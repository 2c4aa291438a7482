// Whether a triangle is flat up to rounding, in which case it hasn't flipped however it winds.
//
// Each of its points has an allowance, which is a distance: the most that rounding the point may
// have changed the triangle's thickness. The triangle is flat if it's no thicker than its three
// allowances together, either at rest or once moved. Too small an allowance reports false flips in
// a squashed drawing, and too large a one hides real flips.
//
// A bound point's place is worked out from the corners. So its allowance is the relative error of
// those sums, times the size of the coordinates that went into them.
//
// An unbound point's place is just as the caller gave it. So its allowance goes by its own
// coordinates, and by how much it can sway this triangle's thickness.

part of cage

// Two distances, in the caller's units.
data Allowance { rest: F64, moved: F64 }

fn Binding.is_flat(self, triangle: Triangle, moved: [Point], scales: Scales) -> Bool {
  proved require moved.size == @points.size, triangle.all(index => 0 <= index < moved.size)

  var total = Allowance { rest: 0.0, moved: 0.0 }
  [a, b, c] = triangle
  for (i, j, k) in [(a, b, c), (b, c, a), (c, a, b)] {
    allowance = if @weights[i].is_empty() {
      Allowance {
        rest: unbound_allowance(@points[i], @points[j], @points[k]),
        moved: unbound_allowance(moved[i], moved[j], moved[k]),
      }
    } else {
      @bound_allowance(i, moved[i], scales)
    }

    total.rest += allowance.rest
    total.moved += allowance.moved
  }

  thickness(@points[a], @points[b], @points[c]) <= total.rest
    or thickness(moved[a], moved[b], moved[c]) <= total.moved
}

// What all the bound points' allowances share: the largest coordinates that went into them, and the
// frame, which says how much the fit magnifies an error.
data Scales { rest: F64, moved: F64, frame: Frame }

fn Binding.scales(self, moved: [Point]) -> Scales {
  require moved.size == @points.size

  // Below the smallest normal float, rounding gets no finer.
  rest = max(largest_coordinate(@corners), F64.smallest_normal())

  // A moved point is its old place plus a shift, so it's rounded at least as much as at rest.
  var largest = rest
  for i, row in @weights {
    // A near miss can be far beyond the corners, and mustn't hide other points' flips.
    is_beyond = @follows_fit[i] and @points[i].max_abs_component() > rest
    if not row.is_empty() and not is_beyond { largest = max(largest, moved[i].max_abs_component()) }
  }

  Scales { rest, moved: largest, frame: Frame(@corners) }
}

fn Binding.bound_allowance(self, i: Int, moved_point: Point, scales: Scales) -> Allowance {
  proved require 0 <= i < @points.size

  error = @relative_error(i, scales.frame)
  Allowance {
    rest: error * scales.rest,
    moved: error * max(scales.moved, moved_point.max_abs_component()),
  }
}

// How far bound point i may be from where it belongs, as a fraction of the largest coordinate.
fn Binding.relative_error(self, i: Int, frame: Frame) -> F64 {
  proved require 0 <= i < @points.size

  // Large weights of opposite signs cancel, but their errors don't.
  var magnitude = 0.0
  for weight in @weights[i] { magnitude += weight.value.abs() }
  error = relative_error_of_sum(@weights[i].size) * magnitude
  if not @follows_fit[i] { return error }

  // The fit is another sum, over all the corners.
  error + relative_error_of_sum(@corners.size) * frame.leverage(@points[i])
}

// A point may miss an edge by the cage's tolerance, and each term of its sum is rounded.
fn relative_error_of_sum(terms: Size) -> F64 { relative_tolerance + F64(terms) * F64.epsilon() }

// Takes an unbound point and the ends of the opposite side. The point has little sway if that side
// is short. Otherwise a single distant point would hide a real flip of two that are near the cage.
fn unbound_allowance(point: Point, from: Point, to: Point) -> F64 {
  opposite = half_span(from, to)
  longest = max(opposite, max(half_span(point, from), half_span(point, to)))
  sway = if opposite < longest { opposite / longest } else { 1.0 }
  relative_tolerance * point.max_abs_component() * sway
}

// Two points can be further apart than the largest float, but their halves can't.
fn half_span(a: Point, b: Point) -> F64 { (a / 2.0 - b / 2.0).max_abs_component() }
