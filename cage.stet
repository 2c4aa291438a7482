// Binds points to a surrounding polygon, the cage, with mean value coordinates. Moving the cage's
// corners then bends the points, and any values at the corners can be blended across them.

pub module

part flatness, moving

must only panic explicitly

import parallel
import ./blending { mix, weighted_mix }
import ./fitting { Frame, is_zero, moves_nothing, shift_at }
import ./plane { first_not_finite, is_not_finite_at, largest_coordinate, thickness, turn }
import ./polygon { follows, is_shared_by_ends, near_miss, near_miss_weights, relative_tolerance }
import ./weights {
  are_finite, has_no_negative, is_in_order, keeps_above_floor, keeps_largest, names_corners,
  needs_trimming, trim,
}

pub type Point = plane.Point
pub type Cage = polygon.Cage
pub type CageError = polygon.CageError
pub type Location = polygon.Location
pub type Weighting = polygon.Weighting
pub type Weight = weights.Weight
pub type WeightLimit = weights.WeightLimit
pub type Fit = fitting.Fit
pub trait Blendable = blending.Blendable

// The indexes of three of a binding's points, which may wind either way.
pub type Triangle = [Int; 3]

// What's wrong with the input to a binding. A number on its own is an index in that input.
pub type BindingError =
  | limit_too_small
  | margin_not_finite
  | margin_negative
  | floor_not_finite
  | floor_out_of_range
  | point_not_finite(Int)
  | wrong_corner_count(Mismatch)
  | moved_corner_not_finite(Int)
  | point_overflows(Int)
  | fit_overflows
  | wrong_point_count(Mismatch)
  | triangle_out_of_range(Int)

pub data Mismatch { expected: Int, given: Int }

spec fn Mismatch.tells(self, expected: Int, given: Int) -> Bool {
  @expected == expected and @given == given and expected != given
}

BindingError is Shown {
  fn text(self) -> Text {
    match self {
      :limit_too_small => "the limit on weights has to be at least 1"
      :margin_not_finite => "the margin isn't finite"
      :margin_negative => "the margin is negative"
      :floor_not_finite => "the floor isn't finite"
      :floor_out_of_range => "the floor has to be at least 0 and less than 1"
      :point_not_finite(i) => "point {i} isn't finite"
      :wrong_corner_count(count) => "the cage has {count.expected} corners, not {count.given}"
      :moved_corner_not_finite(i) => "moved corner {i} isn't finite"
      :point_overflows(i) => "moving point {i} overflows a float"
      :fit_overflows => "fitting the moved corners overflows a float"
      :wrong_point_count(count) => "the binding has {count.expected} points, not {count.given}"
      :triangle_out_of_range(i) => "triangle {i} names a point that doesn't exist"
    }
  }
}

// Points that are tied to a cage's corners. Every list here is in the order they were given.
pub type Binding {
  pub readonly corners: List<Point>,
  pub readonly points: List<Point>,

  // Each point's weights, in order of corner. A point that's unbound has none.
  pub readonly weights: List<List<Weight>>,

  // Whether each point goes where the fit takes it, plus its strength times its weights' mix of the
  // corners' leftovers. A point does if it was trimmed or is a near miss. The others need only
  // their weights.
  pub readonly follows_fit: List<Bool>,

  // Each point's strength, from 0 to 1. It's 1 for a point that wasn't trimmed.
  pub readonly strengths: List<F64>,

  // The indexes of the points that are outside by more than the margin, and so weren't bound.
  pub readonly outside: List<Int>,

  // To blend a trimmed point, its untrimmed weights are worked out again from these.
  is_trimmed: List<Bool>,
  cage: Cage,
  margin: F64,
  weighting: Weighting,
}
  where corners.size == cage.corners.size >= 3,
    weights.size == follows_fit.size == strengths.size == is_trimmed.size == points.size
  claim every row in @weights { names_corners(row, @corners.size) and is_in_order(row) }
  claim is_ascending(@outside)
  claim @corners.all(corner => corner.is_finite()) and @points.all(point => point.is_finite())
  claim every row in @weights { are_finite(row) }
  claim every strength in @strengths { 0.0 <= strength <= 1.0 }
  claim every i, row in @weights {
    whole = untrimmed(@cage, @points[i], @margin, @weighting).weights
    if @is_trimmed[i] { not row.is_empty() and not whole.is_empty() } else { identical(row, whole) }
  }

// Its private fields would otherwise stop callers from comparing bindings.
Binding is Equal

// Whether the indexes are in order, with none repeated.
spec fn is_ascending(indexes: [Int]) -> Bool {
  every k in 1..indexes.size { indexes[k - 1] < indexes[k] }
}

// Binds points to a cage at rest. A point that has more than max_weights weights keeps only its
// largest, which saves time and memory but bends the points less evenly. A near miss, which is a
// point that's outside by no more than the margin, gets the weights of the nearest place on the
// outline. With :line_of_sight, a point inside goes only by the outline that it can see. A floor
// above 0 drops each weight that's at or below it, unless that would leave a point with none.
pub fn Binding.new(
  cage: Cage,
  points: [Point],
  max_weights: Int = Int.max_value(),
  margin: F64 = 0.0,
  weighting: Weighting = :whole_outline,
  floor: F64 = 0.0,
) -> Binding fails BindingError {
  claim succeeds
    == (max_weights >= 1
      and margin.is_finite()
      and margin >= 0.0
      and 0.0 <= floor < 1.0
      and points.all(point => point.is_finite()))

  // The reason for a refusal is true.
  claim if fails {
    (fails :limit_too_small and max_weights < 1)
      or (fails :margin_not_finite and not margin.is_finite())
      or (fails :margin_negative and margin < 0.0)
      or (fails :floor_not_finite and not floor.is_finite())
      or (fails :floor_out_of_range and (floor < 0.0 or floor >= 1.0))
      or (fails :point_not_finite(i) and is_not_finite_at(points, i))
  }

  claim if succeeds {
    identical(result.points, points) and identical(result.corners, cage.corners)
  }

  claim if succeeds {
    identical((result.cage, result.margin, result.weighting), (cage, margin, weighting))
  }

  // A point is reported, and has no weights, exactly when it's outside and isn't a near miss.
  claim if succeeds {
    every i, row in result.weights {
      row.is_empty() == (bound_at(cage, points[i], margin) is :outside)
    }
  }

  claim if succeeds {
    every i, row in result.weights { result.outside.has(i) == row.is_empty() }
  }

  claim if succeeds {
    every i in result.outside { 0 <= i < points.size }
  }

  claim if succeeds {
    every i, row in result.weights {
      row.size <= max_weights
        and (if cage.corners.has(points[i]) {
          row.size == 1 and row[0].value == 1.0 and cage.corners[row[0].corner] == points[i]
        })
        and (if bound_at(cage, points[i], margin) is not :inside { row.size <= 2 })
    }
  }

  // With no floor, a point has all its weights if they're within the limit, and otherwise the
  // largest.
  claim if succeeds and floor == 0.0 {
    every i, row in result.weights {
      if cage.locate(points[i]) is :outside {
        keeps_largest(row, near_miss_weights(cage, points[i], margin), max_weights)
      } else {
        keeps_largest(row, cage.weights_at(points[i], weighting), max_weights)
      }
    }
  }

  // With a floor, it has those that pass both the floor and the limit.
  claim if succeeds and floor > 0.0 {
    every i, row in result.weights {
      if cage.locate(points[i]) is :outside {
        keeps_above_floor(row, near_miss_weights(cage, points[i], margin), max_weights, floor)
      } else {
        keeps_above_floor(row, cage.weights_at(points[i], weighting), max_weights, floor)
      }
    }
  }

  // A point in the cage that isn't trimmed has its weights unchanged, whatever the floor.
  claim if succeeds {
    every i, row in result.weights {
      if not result.follows_fit[i] { identical(row, cage.weights_at(points[i], weighting)) }
    }
  }

  claim if succeeds and (weighting is :line_of_sight or floor > 0.0) {
    every row in result.weights { has_no_negative(row) }
  }

  // Just the near misses and the trimmed points follow the fit.
  claim if succeeds {
    every i, is_fitted in result.follows_fit {
      if cage.locate(points[i]) is :outside {
        is_fitted == not near_miss_weights(cage, points[i], margin).is_empty()
      } else {
        is_fitted == needs_trimming(cage.weights_at(points[i], weighting), max_weights, floor)
      }
    }
  }

  // Blending has to work out again only the weights that were trimmed.
  claim if succeeds {
    every i, is_trimmed in result.is_trimmed {
      is_trimmed
        == needs_trimming(untrimmed(cage, points[i], margin, weighting).weights, max_weights, floor)
    }
  }

  // Each strength is the one that trim gives, and so is 1 if nothing was trimmed.
  claim if succeeds {
    every i, strength in result.strengths {
      if cage.locate(points[i]) is :outside {
        identical(
          strength,
          trim(near_miss_weights(cage, points[i], margin), max_weights, floor).strength,
        )
      } else {
        identical(
          strength,
          trim(cage.weights_at(points[i], weighting), max_weights, floor).strength,
        )
      }
    }
  }

  // A point that's bound at an edge has weights only for its ends, even if it's trimmed to one of
  // them.
  claim if succeeds {
    every i, row in result.weights {
      if bound_at(cage, points[i], margin) is :on_edge(edge, along) {
        row.all(weight => weight.corner == edge or follows(weight.corner, edge, cage.corners.size))
          and (max_weights == 1
            or floor > 0.0
            or is_shared_by_ends(row, edge, along, cage.corners.size))
      }
    }
  }

  if max_weights < 1 { fail :limit_too_small }
  if not margin.is_finite() { fail :margin_not_finite }
  if margin < 0.0 { fail :margin_negative }
  if not floor.is_finite() { fail :floor_not_finite }
  if not (0.0 <= floor < 1.0) { fail :floor_out_of_range }
  if first_not_finite(points) is some(i) { fail :point_not_finite(i) }

  var rows = parallel.filled_by(points.size, _ => List<Weight>())
  var follows_fit = List.filled(points.size, false), strengths = List.filled(points.size, 0.0)
  var is_trimmed = List.filled(points.size, false)
  parallel.each_index(points.size, i => {
    whole = untrimmed(cage, points[i], margin, weighting)
    is_trimmed[i] = needs_trimming(whole.weights, max_weights, floor)
    follows_fit[i] = is_trimmed[i] or whole.is_near_miss
    trimmed = trim(whole.weights, max_weights, floor)
    strengths[i] = trimmed.strength
    rows[i] = trimmed.weights
  })

  outside = indexes_where(rows.map(row => row.is_empty()))
  Binding {
    corners: cage.corners,
    points,
    weights: rows,
    follows_fit,
    strengths,
    outside,
    is_trimmed,
    cage,
    margin,
    weighting,
  }
}

data Untrimmed { weights: List<Weight>, is_near_miss: Bool }

// Returns a point's weights before the limit and the floor. One that's left unbound has none.
fn untrimmed(cage: Cage, point: Point, margin: F64, weighting: Weighting) -> Untrimmed {
  claim if cage.locate(point) is :outside {
    identical(result.weights, near_miss_weights(cage, point, margin))
  } else {
    identical(result.weights, cage.weights_at(point, weighting))
  }

  own = cage.weights_at(point, weighting)
  if not own.is_empty() { return Untrimmed { weights: own, is_near_miss: false } }

  nearest = near_miss_weights(cage, point, margin)
  Untrimmed { is_near_miss: not nearest.is_empty(), weights: nearest }
}

// The place whose weights a point gets. The margin only matters to a point that's outside.
spec fn bound_at(cage: Cage, point: Point, margin: F64) -> Location {
  if cage.locate(point) is :outside { near_miss(cage, point, margin) } else { cage.locate(point) }
}

// Returns the affine map that takes the corners nearest to their moved places, by least squares.
pub fn Binding.fit(self, moved_corners: [Point]) -> Fit fails BindingError {
  claim succeeds
    == (moved_corners.size == @corners.size
      and moved_corners.all(corner => corner.is_finite())
      and Frame(@corners).fit(@shifts(moved_corners)).is_finite())

  claim if succeeds {
    identical(result, Frame(@corners).fit(@shifts(moved_corners)))
  }

  // The reason for a refusal is true.
  claim if fails {
    (fails :wrong_corner_count(count) and count.tells(@corners.size, moved_corners.size))
      or (fails :moved_corner_not_finite(k) and is_not_finite_at(moved_corners, k))
      or (fails :fit_overflows
        and moved_corners.size == @corners.size
        and moved_corners.all(corner => corner.is_finite()))
  }

  @check_moved_corners(moved_corners)
  fit = Frame(@corners).fit(@shifts(moved_corners))
  if not fit.is_finite() { fail :fit_overflows }
  fit
}

// Returns where the points go when the cage's corners are moved to new places, which needn't make a
// simple polygon. An unbound point stays where it was.
pub fn Binding.deform(self, moved_corners: [Point]) -> List<Point> fails BindingError {
  claim succeeds
    == (moved_corners.size == @corners.size
      and moved_corners.all(corner => corner.is_finite())
      and every i in 0..@points.size { @destination(i, moved_corners).is_finite() })

  claim if succeeds {
    every i in 0..@points.size { identical(result[i], @destination(i, moved_corners)) }
  }

  claim if succeeds {
    result.size == @points.size and result.all(point => point.is_finite())
  }

  claim if succeeds {
    every i, row in @weights {
      if row.is_empty() { identical(result[i], @points[i]) }
    }
  }

  // The reason for a refusal is true.
  claim if fails {
    (fails :wrong_corner_count(count) and count.tells(@corners.size, moved_corners.size))
      or (fails :moved_corner_not_finite(k) and is_not_finite_at(moved_corners, k))
      or (fails :point_overflows(i)
        and moved_corners.size == @corners.size
        and moved_corners.all(corner => corner.is_finite())
        and 0 <= i < @points.size
        and not @destination(i, moved_corners).is_finite())
  }

  // An unmoved cage moves nothing.
  claim if moved_corners == @corners { succeeds and result == @points }

  @check_moved_corners(moved_corners)
  moved = @moved_points(moved_corners)
  if first_not_finite(moved) is some(i) { fail :point_overflows(i) }
  moved
}

// Takes a value for each corner, and returns each point's mix of them, or none for an unbound
// point. It goes by the untrimmed weights, so a trimmed point costs about what binding it did.
pub fn Binding.blend<T: Blendable>(self, corner_values: [T]) -> List<T?> fails BindingError {
  claim fails == (corner_values.size != @corners.size)
  claim if fails {
    fails :wrong_corner_count(count) and count.tells(@corners.size, corner_values.size)
  }

  claim if succeeds {
    result.size == @points.size
      and every i, row in @weights { (result[i] is none) == row.is_empty() }
  }

  claim if succeeds {
    every i, point in @points {
      whole = untrimmed(@cage, point, @margin, @weighting).weights
      identical(result[i], weighted_mix(whole, corner_values))
    }
  }

  claim if succeeds {
    every i, row in @weights {
      if not @is_trimmed[i] { identical(result[i], weighted_mix(row, corner_values)) }
    }
  }

  @check_corner_count(corner_values.size)
  parallel.filled_by(@points.size, i => {
    if not @is_trimmed[i] { return mix(@weights[i], corner_values) }

    // Storing these weights would take back the memory that trimming saves.
    mix(untrimmed(@cage, @points[i], @margin, @weighting).weights, corner_values)
  })
}

// The limit and the floor change no blended value.
pub proof fn trimming_changes_no_blend<T: Blendable>(
  cage: Cage,
  points: [Point],
  max_weights: Int,
  margin: F64,
  weighting: Weighting,
  floor: F64,
  corner_values: [T],
) {
  claim if Binding(cage, points, max_weights, margin, weighting, floor) returns trimmed
      and Binding(cage, points, Int.max_value(), margin, weighting, 0.0) returns whole
      and trimmed.blend(corner_values) returns found
      and whole.blend(corner_values) returns expected {
    identical(found, expected)
  }
}

// Takes the points that deform returned, and returns the indexes of the triangles that now wind the
// other way, in order. One that's flat up to rounding, at rest or now, hasn't flipped.
pub fn Binding.flipped(self, triangles: [Triangle], moved: [Point]) -> List<Int>
    fails BindingError {
  claim succeeds
    == (moved.size == @points.size
      and moved.all(point => point.is_finite())
      and every triangle in triangles {
        every index in triangle { 0 <= index < @points.size }
      })

  // The reason for a refusal is true.
  claim if fails {
    (fails :wrong_point_count(count) and count.tells(@points.size, moved.size))
      or (fails :point_not_finite(k) and is_not_finite_at(moved, k))
      or (fails :triangle_out_of_range(i)
        and 0 <= i < triangles.size
        and any index in triangles[i] { index < 0 or index >= @points.size })
  }

  claim if succeeds {
    every i in result { 0 <= i < triangles.size }
  }

  claim if succeeds { is_ascending(result) }

  claim if succeeds {
    every i, triangle in triangles {
      [a, b, c] = triangle
      before = turn(@points[a], @points[b], @points[c])
      result.has(i) == match (before, turn(moved[a], moved[b], moved[c])) {
        (:left, :right) | (:right, :left) => not @is_flat(triangle, moved, @scales(moved))
        else => false
      }
    }
  }

  if moved.size != @points.size {
    fail :wrong_point_count(Mismatch { expected: @points.size, given: moved.size })
  }

  if first_not_finite(moved) is some(i) { fail :point_not_finite(i) }

  for i, triangle in triangles {
    if not triangle.all(index => 0 <= index < moved.size) { fail :triangle_out_of_range(i) }
  }

  scales = @scales(moved)
  indexes_where(parallel.map(triangles, triangle => {
    winding(triangle, @points).is_opposite(winding(triangle, moved))
      and not @is_flat(triangle, moved, scales)
  }))
}

fn indexes_where(flags: [Bool]) -> List<Int> {
  claim is_ascending(result) and every i in result { 0 <= i < flags.size }
  claim every i, flag in flags { result.has(i) == flag }

  var found = List<Int>()
  for i, flag in flags {
    if flag { found.push(i) }
  }

  found
}

fn winding(triangle: Triangle, points: [Point]) -> plane.Turn {
  proved require triangle.all(index => 0 <= index < points.size)

  turn(points[triangle[0]], points[triangle[1]], points[triangle[2]])
}

fn Binding.check_moved_corners(self, moved_corners: [Point]) fails BindingError {
  @check_corner_count(moved_corners.size)
  if first_not_finite(moved_corners) is some(i) { fail :moved_corner_not_finite(i) }
}

fn Binding.check_corner_count(self, given: Size) fails BindingError {
  if given != @corners.size {
    fail :wrong_corner_count(Mismatch { expected: @corners.size, given })
  }
}
