// Binds points to a surrounding polygon, the cage, with mean value coordinates. Moving the cage's
// corners then bends the points, and any values at the corners can be blended across them.

pub module

part flatness, moving

must only panic explicitly

import parallel
import ./blending { mix, weighted_mix }
import ./fitting { Frame, is_zero, moves_nothing, shift_at }
import ./plane { first_not_finite, is_not_finite_at, largest_coordinate, thickness, turn }
import ./polygon { follows, is_shared_by_ends, near_miss, near_miss_weights, relative_tolerance }
import ./weights {
  are_finite, has_no_negative, is_in_order, is_trimmed_from, names_corners, needs_trimming, trim,
}

pub type Point = plane.Point
pub type Cage = polygon.Cage
pub type CageError = polygon.CageError
pub type Location = polygon.Location
pub type Weighting = polygon.Weighting
pub type Weight = weights.Weight
pub type WeightLimit = weights.WeightLimit
pub type Fit = fitting.Fit
pub trait Blendable = blending.Blendable

// The indexes of three of a binding's points, which may wind either way.
pub type Triangle = [Int; 3]

// What's wrong with the input to a binding. A number on its own is an index in that input.
pub type BindingError =
  | limit_too_small
  | margin_not_finite
  | margin_negative
  | floor_not_finite
  | floor_out_of_range
  | point_not_finite(Int)
  | wrong_corner_count(Mismatch)
  | moved_corner_not_finite(Int)
  | point_overflows(Int)
  | fit_overflows
  | wrong_point_count(Mismatch)
  | triangle_out_of_range(Int)

pub data Mismatch { expected: Int, given: Int }

spec fn Mismatch.tells(self, expected: Int, given: Int) -> Bool {
  @expected == expected and @given == given and expected != given
}

BindingError is Shown {
  fn text(self) -> Text {
    match self {
      :limit_too_small => "the limit on weights has to be at least 1"
      :margin_not_finite => "the margin isn't finite"
      :margin_negative => "the margin is negative"
      :floor_not_finite => "the floor isn't finite"
      :floor_out_of_range => "the floor has to be at least 0 and less than 1"
      :point_not_finite(i) => "point {i} isn't finite"
      :wrong_corner_count(count) => "the cage has {count.expected} corners, not {count.given}"
      :moved_corner_not_finite(i) => "moved corner {i} isn't finite"
      :point_overflows(i) => "moving point {i} overflows a float"
      :fit_overflows => "fitting the moved corners overflows a float"
      :wrong_point_count(count) => "the binding has {count.expected} points, not {count.given}"
      :triangle_out_of_range(i) => "triangle {i} names a point that doesn't exist"
    }
  }
}

// Points that are tied to a cage's corners. Every list here is in the order they were given.
pub type Binding {
  // The corners at rest. The cage below has them too, but callers can't read that.
  pub readonly corners: List<Point>,

  pub readonly points: List<Point>,

  // Each point's weights, in order of corner. A point that's unbound has none.
  pub readonly weights: List<List<Weight>>,

  // Whether each point goes where the fit takes it, plus its strength times its weights' mix of the
  // corners' leftovers. A point does if it was trimmed or is a near miss. The others need only
  // their weights.
  pub readonly follows_fit: List<Bool>,

  // Each point's strength, from 0 to 1. It's 1 for a point that wasn't trimmed.
  pub readonly strengths: List<F64>,

  // The indexes of the points that are outside by more than the margin, and so weren't bound.
  pub readonly outside: List<Int>,

  // Whether the limit or the floor changed each point's weights. Unlike follows_fit, it's false for
  // an untrimmed near miss, so blend doesn't have to search the outline again for one of those.
  is_trimmed: List<Bool>,

  // To blend a trimmed point, its untrimmed weights are worked out again from these.
  cage: Cage,
  margin: F64,
  weighting: Weighting,
}
  where corners.size == cage.corners.size >= 3,
    weights.size == follows_fit.size == strengths.size == is_trimmed.size == points.size
  claim identical(@corners, @cage.corners)
  claim @corners.all(corner => corner.is_finite()) and @points.all(point => point.is_finite())
  claim every row in @weights { names_corners(row, @corners.size) and is_in_order(row) }
  claim every row in @weights { are_finite(row) }
  claim every strength in @strengths { 0.0 <= strength <= 1.0 }

  // Just the points that have no weights are reported, once each and in order.
  claim is_ascending(@outside)
  claim every i in @outside { 0 <= i < @points.size }
  claim every i, row in @weights { @outside.has(i) == row.is_empty() }

  // Only trimming changes a point's weights, and it never takes them all.
  claim every i, row in @weights {
    whole = untrimmed(@cage, @points[i], @margin, @weighting).weights
    if @is_trimmed[i] { not row.is_empty() and not whole.is_empty() } else { identical(row, whole) }
  }

  // Just the trimmed points and the near misses follow the fit.
  claim every i, point in @points {
    @follows_fit[i] == (@is_trimmed[i] or untrimmed(@cage, point, @margin, @weighting).is_near_miss)
  }

// Its private fields would otherwise stop callers from comparing bindings.
Binding is Equal

// Whether the indexes are in order, with none repeated.
spec fn is_ascending(indexes: [Int]) -> Bool {
  every k in 1..indexes.size { indexes[k - 1] < indexes[k] }
}

// Binds points to a cage at rest.
// - A point that has more than max_weights weights keeps only its largest.
// - A near miss, which is a point that's outside by no more than the margin, gets the weights of
//   the nearest place on the outline.
// - With :line_of_sight, a point inside goes only by the outline that it can see.
// - A floor above 0 drops each weight that's at or below it, unless that would leave a point none.
//
// Trimming by the limit or the floor saves memory and speeds up deform. But it bends the points
// less evenly, and slows down both binding and blend.
pub fn Binding.new(
  cage: Cage,
  points: [Point],
  max_weights: Int = Int.max_value(),
  margin: F64 = 0.0,
  weighting: Weighting = :whole_outline,
  floor: F64 = 0.0,
) -> Binding fails BindingError {
  // Only bad input is refused.
  claim succeeds
    == (max_weights >= 1
      and margin.is_finite()
      and margin >= 0.0
      and 0.0 <= floor < 1.0
      and points.all(point => point.is_finite()))

  // The reason for a refusal is true.
  claim if fails {
    (fails :limit_too_small and max_weights < 1)
      or (fails :margin_not_finite and not margin.is_finite())
      or (fails :margin_negative and margin < 0.0)
      or (fails :floor_not_finite and not floor.is_finite())
      or (fails :floor_out_of_range and (floor < 0.0 or floor >= 1.0))
      or (fails :point_not_finite(i) and is_not_finite_at(points, i))
  }

  // The binding keeps what it was given.
  claim if succeeds {
    identical(result.points, points)
      and identical((result.cage, result.margin, result.weighting), (cage, margin, weighting))
  }

  // Where a point lies decides which corners it can have weights for.
  claim if succeeds {
    every i, row in result.weights {
      location = bound_at(cage, points[i], margin)
      suits_location(row, location, cage.corners.size, max_weights, floor)
        and (if cage.corners.has(points[i]) { pins_to_corner(row, cage, points[i]) })
    }
  }

  // The limit and the floor decide which of its untrimmed weights it keeps, and its strength.
  claim if succeeds {
    every i, row in result.weights {
      whole = untrimmed(cage, points[i], margin, weighting).weights
      is_trimmed_from(row, whole, max_weights, floor)
        and identical(result.strengths[i], trim(whole, max_weights, floor).strength)
        and result.is_trimmed[i] == needs_trimming(whole, max_weights, floor)
    }
  }

  claim if succeeds and (weighting is :line_of_sight or floor > 0.0) {
    every row in result.weights { has_no_negative(row) }
  }

  if max_weights < 1 { fail :limit_too_small }
  if not margin.is_finite() { fail :margin_not_finite }
  if margin < 0.0 { fail :margin_negative }
  if not floor.is_finite() { fail :floor_not_finite }
  if not (0.0 <= floor < 1.0) { fail :floor_out_of_range }
  if first_not_finite(points) is some(i) { fail :point_not_finite(i) }

  var rows = parallel.filled_by(points.size, _ => List<Weight>())
  var follows_fit = List.filled(points.size, false), strengths = List.filled(points.size, 0.0)
  var is_trimmed = List.filled(points.size, false)
  parallel.each_index(points.size, i => {
    whole = untrimmed(cage, points[i], margin, weighting)
    is_trimmed[i] = needs_trimming(whole.weights, max_weights, floor)
    follows_fit[i] = is_trimmed[i] or whole.is_near_miss
    trimmed = trim(whole.weights, max_weights, floor)
    strengths[i] = trimmed.strength
    rows[i] = trimmed.weights
  })

  outside = indexes_where(rows.map(row => row.is_empty()))
  Binding {
    corners: cage.corners,
    points,
    weights: rows,
    follows_fit,
    strengths,
    outside,
    is_trimmed,
    cage,
    margin,
    weighting,
  }
}

data Untrimmed { weights: List<Weight>, is_near_miss: Bool }

// Returns a point's weights before the limit and the floor. One that's left unbound has none.
fn untrimmed(cage: Cage, point: Point, margin: F64, weighting: Weighting) -> Untrimmed {
  claim if cage.locate(point) is :outside {
    identical(result.weights, near_miss_weights(cage, point, margin))
      and result.is_near_miss == not result.weights.is_empty()
  } else {
    identical(result.weights, cage.weights_at(point, weighting)) and not result.is_near_miss
  }

  own = cage.weights_at(point, weighting)
  if not own.is_empty() { return Untrimmed { weights: own, is_near_miss: false } }

  nearest = near_miss_weights(cage, point, margin)
  Untrimmed { is_near_miss: not nearest.is_empty(), weights: nearest }
}

// The place whose weights a point gets. The margin only matters to a point that's outside.
spec fn bound_at(cage: Cage, point: Point, margin: F64) -> Location {
  if cage.locate(point) is :outside { near_miss(cage, point, margin) } else { cage.locate(point) }
}

// Whether a point that's bound at a location may have these weights. On an edge they're only for
// its ends, and are for both unless the limit or the floor could have dropped one.
spec fn suits_location(
  row: [Weight],
  location: Location,
  corner_count: Int,
  limit: Int,
  floor: F64,
) -> Bool {
  match location {
    :outside => row.size == 0
    :inside => row.size > 0
    :on_corner(_) => row.size == 1
    :on_edge(edge, along) => {
      1 <= row.size <= 2
        and row.all(weight => weight.corner == edge or follows(weight.corner, edge, corner_count))
        and (limit == 1 or floor > 0.0 or is_shared_by_ends(row, edge, along, corner_count))
    }
  }
}

// Whether a point's whole weight is on a corner that's in exactly the same place.
spec fn pins_to_corner(row: [Weight], cage: Cage, point: Point) -> Bool {
  require names_corners(row, cage.corners.size)

  row is [only] and only.value == 1.0 and cage.corners[only.corner] == point
}

// Returns the affine map that takes the corners nearest to their moved places, by least squares.
pub fn Binding.fit(self, moved_corners: [Point]) -> Fit fails BindingError {
  claim succeeds
    == (moved_corners.size == @corners.size
      and moved_corners.all(corner => corner.is_finite())
      and Frame(@corners).fit(@shifts(moved_corners)).is_finite())

  claim if succeeds {
    identical(result, Frame(@corners).fit(@shifts(moved_corners)))
  }

  // The reason for a refusal is true.
  claim if fails {
    (fails :wrong_corner_count(count) and count.tells(@corners.size, moved_corners.size))
      or (fails :moved_corner_not_finite(k) and is_not_finite_at(moved_corners, k))
      or (fails :fit_overflows
        and moved_corners.size == @corners.size
        and moved_corners.all(corner => corner.is_finite()))
  }

  @check_moved_corners(moved_corners)
  fit = Frame(@corners).fit(@shifts(moved_corners))
  if not fit.is_finite() { fail :fit_overflows }
  fit
}

// Returns where the points go when the cage's corners are moved to new places, which needn't make a
// simple polygon. An unbound point stays where it was.
pub fn Binding.deform(self, moved_corners: [Point]) -> List<Point> fails BindingError {
  claim succeeds
    == (moved_corners.size == @corners.size
      and moved_corners.all(corner => corner.is_finite())
      and every i in 0..@points.size { @destination(i, moved_corners).is_finite() })

  claim if succeeds {
    every i in 0..@points.size { identical(result[i], @destination(i, moved_corners)) }
  }

  claim if succeeds {
    result.size == @points.size and result.all(point => point.is_finite())
  }

  claim if succeeds {
    every i, row in @weights {
      if row.is_empty() { identical(result[i], @points[i]) }
    }
  }

  // The reason for a refusal is true.
  claim if fails {
    (fails :wrong_corner_count(count) and count.tells(@corners.size, moved_corners.size))
      or (fails :moved_corner_not_finite(k) and is_not_finite_at(moved_corners, k))
      or (fails :point_overflows(i)
        and moved_corners.size == @corners.size
        and moved_corners.all(corner => corner.is_finite())
        and 0 <= i < @points.size
        and not @destination(i, moved_corners).is_finite())
  }

  // An unmoved cage moves nothing.
  claim if moved_corners == @corners { succeeds and result == @points }

  @check_moved_corners(moved_corners)
  moved = @moved_points(moved_corners)
  if first_not_finite(moved) is some(i) { fail :point_overflows(i) }
  moved
}

// Takes a value for each corner, and returns each point's mix of them, or none for an unbound
// point. It goes by the untrimmed weights, so a trimmed point costs about what binding it did.
pub fn Binding.blend<T: Blendable>(self, corner_values: [T]) -> List<T?> fails BindingError {
  claim fails == (corner_values.size != @corners.size)
  claim if fails {
    fails :wrong_corner_count(count) and count.tells(@corners.size, corner_values.size)
  }

  claim if succeeds {
    result.size == @points.size
      and every i, row in @weights { (result[i] is none) == row.is_empty() }
  }

  claim if succeeds {
    every i, point in @points {
      whole = untrimmed(@cage, point, @margin, @weighting).weights
      identical(result[i], weighted_mix(whole, corner_values))
    }
  }

  claim if succeeds {
    every i, row in @weights {
      if not @is_trimmed[i] { identical(result[i], weighted_mix(row, corner_values)) }
    }
  }

  @check_corner_count(corner_values.size)
  parallel.filled_by(@points.size, i => {
    if not @is_trimmed[i] { return mix(@weights[i], corner_values) }

    // Storing these weights would take back the memory that trimming saves.
    mix(untrimmed(@cage, @points[i], @margin, @weighting).weights, corner_values)
  })
}

// The limit and the floor change no blended value.
pub proof fn trimming_changes_no_blend<T: Blendable>(
  cage: Cage,
  points: [Point],
  max_weights: Int,
  margin: F64,
  weighting: Weighting,
  floor: F64,
  corner_values: [T],
) {
  claim if Binding(cage, points, max_weights, margin, weighting, floor) returns trimmed
      and Binding(cage, points, Int.max_value(), margin, weighting, 0.0) returns whole
      and trimmed.blend(corner_values) returns found
      and whole.blend(corner_values) returns expected {
    identical(found, expected)
  }
}

// Takes the points that deform returned, and returns the indexes of the triangles that now wind the
// other way, in order. One that's flat up to rounding, at rest or now, hasn't flipped.
pub fn Binding.flipped(self, triangles: [Triangle], moved: [Point]) -> List<Int>
    fails BindingError {
  claim succeeds
    == (moved.size == @points.size
      and moved.all(point => point.is_finite())
      and every triangle in triangles {
        every index in triangle { 0 <= index < @points.size }
      })

  // The reason for a refusal is true.
  claim if fails {
    (fails :wrong_point_count(count) and count.tells(@points.size, moved.size))
      or (fails :point_not_finite(k) and is_not_finite_at(moved, k))
      or (fails :triangle_out_of_range(i)
        and 0 <= i < triangles.size
        and any index in triangles[i] { index < 0 or index >= @points.size })
  }

  claim if succeeds {
    every i in result { 0 <= i < triangles.size }
  }

  claim if succeeds { is_ascending(result) }

  claim if succeeds {
    every i, triangle in triangles {
      [a, b, c] = triangle
      before = turn(@points[a], @points[b], @points[c])
      result.has(i) == match (before, turn(moved[a], moved[b], moved[c])) {
        (:left, :right) | (:right, :left) => not @is_flat(triangle, moved, @scales(moved))
        else => false
      }
    }
  }

  if moved.size != @points.size {
    fail :wrong_point_count(Mismatch { expected: @points.size, given: moved.size })
  }

  if first_not_finite(moved) is some(i) { fail :point_not_finite(i) }

  for i, triangle in triangles {
    if not triangle.all(index => 0 <= index < moved.size) { fail :triangle_out_of_range(i) }
  }

  scales = @scales(moved)
  indexes_where(parallel.map(triangles, triangle => {
    winding(triangle, @points).is_opposite(winding(triangle, moved))
      and not @is_flat(triangle, moved, scales)
  }))
}

fn indexes_where(flags: [Bool]) -> List<Int> {
  claim is_ascending(result) and every i in result { 0 <= i < flags.size }
  claim every i, flag in flags { result.has(i) == flag }

  var found = List<Int>()
  for i, flag in flags {
    if flag { found.push(i) }
  }

  found
}

fn winding(triangle: Triangle, points: [Point]) -> plane.Turn {
  proved require triangle.all(index => 0 <= index < points.size)

  turn(points[triangle[0]], points[triangle[1]], points[triangle[2]])
}

fn Binding.check_moved_corners(self, moved_corners: [Point]) fails BindingError {
  @check_corner_count(moved_corners.size)
  if first_not_finite(moved_corners) is some(i) { fail :moved_corner_not_finite(i) }
}

fn Binding.check_corner_count(self, given: Size) fails BindingError {
  if given != @corners.size {
    fail :wrong_corner_count(Mismatch { expected: @corners.size, given })
  }
}
