import math
import random
import vectors { vec2, vec3, vec4 }
import ./tests/support/bindings {
  Settings, bind, bind_grid, cell_size, in_u, no_limit, random_floor, sample, sample_floors,
}
import ./tests/support/comparing {
  corners_of, expect_near, expect_rounded, expect_same_weights, pairs_of, values_of,
}
import ./tests/support/seeing { plain_wedges }
import ./tests/support/shapes {
  cells_inside, dragged_square, kick_marks, kicked_legs, legs, legs_grid, nudged_grid_point, points,
  random_cave, random_outlines, random_polygon, ring, square, u_shape,
}
import ./tests/support/trimming { plain_fit, plain_floored, plain_mix }

test "points outside are reported and get no weights" {
  binding = sample()
  expect binding.outside == [1]
  expect binding.weights.map(row => row.size) == [4, 0, 2, 1]
}

test "the outside points are listed once each, in order" (seed: u32) {
  binding = bind_grid(random_cave(seed))
  cage = Cage(binding.corners)
  indexes = List.filled_by(binding.points.size, i => Int(i))
  expect binding.outside == indexes.filter(i => cage.locate(binding.points[i]) is :outside)
}

test "a drawing may be empty" {
  binding = Binding(Cage(square()), [])
  expect binding.outside == [] and binding.deform(square()) == []
}

// These are the likeliest to make a weight that isn't finite, which would panic.
test "cages that barely miss themselves can be bound and trimmed, in any units" (seed: u32) {
  var rng = random.new(seed)
  for unit in [1.0, 1e-310, 8e307] {
    for _ in 0..20 {
      corners = List.filled_by(3 + rng.below(4), _ => nudged_grid_point(edit rng) * unit)
      cage = Cage(corners) catch _ { continue }
      drawing = List.filled_by(50, _ => nudged_grid_point(edit rng) * unit)
      limit = 1 + rng.below(corners.size)
      for weighting in Weighting.all {
        binding = Binding(cage, drawing, max_weights: limit, weighting: weighting)
        expect binding.deform(corners) == drawing
        for row in binding.weights.filter(each => not each.is_empty()) {
          magnitude = math.sum_of(row, weight => weight.value.abs())
          expect math.sum_of(row, weight => weight.value).is_near(1.0, 1e-14 * magnitude)
        }
      }
    }
  }
}

// The model of the fit is only accurate for whole numbers, so it's given the points' cells.
fn fitted_shift(corners: [Point], shifts: [Point], point: Point) -> Point {
  cells = (corners + [point]).map(place => place.map(x => (x / cell_size).round()))
  plain_fit(cells[..corners.size], shifts, cells[corners.size])
}

// Gives each corner a shift of its own, so that a wrong weight or a wrong corner shows. The same
// drawing, untrimmed, says how it should blend.
fn expect_weighted_sums(binding: Binding, whole: Binding, edit rng: random.Rng) {
  corners = binding.corners
  shifts = List.filled_by(corners.size, _ => vec2(rng.float(), rng.float()) - 0.5)
  moved = binding.deform(List.filled_by(shifts.size, i => corners[i] + shifts[i]))
  blended = binding.blend(shifts)
  leftovers =
    List.filled_by(corners.size, k => shifts[k] - fitted_shift(corners, shifts, corners[k]))
  for i, row in binding.weights {
    expected = if binding.follows_fit[i] {
      fitted_shift(corners, shifts, binding.points[i])
        + plain_mix(row, leftovers) * binding.strengths[i]
    } else {
      plain_mix(row, shifts)
    }

    expect (moved[i] - binding.points[i] - expected).length() < 1e-13
    if row.is_empty() {
      expect blended[i] is none
    } else {
      expect blended[i] is some(shift)
        and (shift - plain_mix(whole.weights[i], shifts)).length() < 1e-13
    }
  }
}

test "points move and blend as the model says, trimmed or not" (seed: u32) {
  var rng = random.new(seed)
  for limit in [1, 2, 3, 4, 6, no_limit] {
    for margin in [0.0, 0.6] {
      whole = bind_grid(random_polygon(seed), Settings { margin })
      expect_weighted_sums(
        bind_grid(random_polygon(seed), Settings { limit, margin }),
        whole,
        edit rng,
      )
    }
  }

  large = bind_grid(random_cave(seed), Settings { limit: 1 + rng.below(42) })
  expect_weighted_sums(large, bind_grid(random_cave(seed)), edit rng)
}

test "a margin that's negative or not finite is refused, even with no points" {
  cage = Cage(square())
  expect Binding(cage, [], margin: each(-1.0, -1e-300)) fails :margin_negative
  expect Binding(cage, [], margin: each(F64.nan(), F64.infinity())) fails :margin_not_finite
  expect Binding(cage, [], margin: -0.0) succeeds
}

fn opened_u() -> List<Point> {
  var corners = u_shape()
  for i in [2, 3] { corners[i].x += 3.0 }
  corners
}

test "by sight, opening a U leaves its other arm alone, if the listed weights are within the limit" {
  point = vec2(1.0, 5.0)
  binding = in_u(Settings { limit: each(5, no_limit), weighting: :line_of_sight })
  expect_rounded(binding.weights[0], [
    (0, 0.091874),
    (1, 0.004608),
    (5, 0.105278),
    (6, 0.380899),
    (7, 0.417342),
  ])
  expect binding.strengths == [1.0] and binding.deform(opened_u()) == [point]
  expect_near(
    Binding(Cage(binding.corners), [point]).deform(opened_u()),
    [vec2(0.96244, 5.0)],
    5e-6,
  )
}

test "by sight, a trimmed point follows the fit of all the corners" {
  binding = in_u(Settings { limit: 3, weighting: :line_of_sight })
  expect_rounded(binding.weights[0], [(5, 0.021348), (6, 0.460306), (7, 0.518346)])
  expect binding.strengths[0].round_to(6) == 0.627898
  expect_near(binding.deform(opened_u()), [vec2(1.058247, 5.0)], 5e-7)
}

test "by sight, a near miss still follows the fit, and a point on the outline its edge" {
  drawing = points([(2.0, 5.0), (2.25, 5.0), (3.0, 5.0)])
  binding = bind(Cage(u_shape()), drawing, Settings { margin: 0.5, weighting: :line_of_sight })
  expect pairs_of(binding.weights[each(0, 1)]) == [(5, 0.25), (6, 0.75)] and binding.outside == [2]

  moved = binding.deform(opened_u())
  expect moved[0] == drawing[0] and moved[2] == drawing[2]
  expect_near(moved[1..2], [vec2(2.325, 5.0)])
}

test "by sight, kicking one leg leaves the other where it is, and its values out of the other" {
  grid = legs_grid()
  binding = Binding(Cage(legs()), grid, weighting: :line_of_sight)
  (moved, blended) = (binding.deform(kicked_legs()), binding.blend(kick_marks()))
  for i, point in grid {
    if point.x <= 45.0 and point.y < 200.0 { expect moved[i] == point and blended[i] == 0.0 }
    if blended[i] is some(mark) { expect 0.0 <= mark <= 1.0 + 1e-15 }
  }

  shin = vec2(35.0, 45.0)
  expect (Binding(Cage(legs()), [shin]).deform(kicked_legs())[0] - shin).length().round_to(1)
    == 13.9
}

test "by sight, a handle whose edges are both hidden has no effect, however far it's moved" (
  seed: u32,
) {
  var rng = random.new(seed)
  for cells in random_outlines(seed) {
    cage = Cage(cells.map(cell => cell.point()))
    bent = cage.corners.map(corner => corner + vec2(rng.float(), rng.float()))
    values = cells.map(_ => rng.float())
    for eye in cells_inside(cells, edit rng) {
      seen = Set.of(plain_wedges(cells, eye)
        .flat_map(wedge => [wedge.edge, (wedge.edge + 1) % cells.size]))
      flung =
        List.filled_by(cells.size, k => if seen.has(k) { bent[k] } else { vec2(1e308, -1e308) })
      spoiled = List.filled_by(cells.size, k => if seen.has(k) { values[k] } else { F64.nan() })

      // This is the lowest limit that leaves the point untrimmed.
      binding =
        Binding(cage, [eye.point()], max_weights: max(seen.size, 1), weighting: :line_of_sight)
      expect binding.deform(flung) == binding.deform(bent)
      expect binding.blend(spoiled) == binding.blend(values)
    }
  }
}

fn expect_blends_within_range(binding: Binding, edit rng: random.Rng) {
  expect binding.weights.all(row => row.all(weight => weight.value > 0.0))
  for blended in binding.blend(binding.corners.map(_ => F64(rng.below(2)))) {
    if blended is some(value) { expect 0.0 <= value <= 1.0 + 1e-15 }
  }
}

test "by sight, every weight is positive, and a blend stays within the corners' values" (
  seed: u32,
) {
  var rng = random.new(seed)
  for limit in [1 + rng.below(6), no_limit] {
    expect_blends_within_range(
      bind_grid(random_polygon(seed), Settings { limit, margin: 0.6, weighting: :line_of_sight }),
      edit rng,
    )
    expect_blends_within_range(
      bind_grid(random_cave(seed), Settings { limit, weighting: :line_of_sight }),
      edit rng,
    )
    for _ in 0..10 {
      cage = Cage(List.filled_by(3 + rng.below(4), _ => nudged_grid_point(edit rng))) catch _ {
        continue
      }

      drawing = List.filled_by(50, _ => nudged_grid_point(edit rng))
      expect_blends_within_range(
        Binding(cage, drawing, max_weights: limit, weighting: :line_of_sight),
        edit rng,
      )
    }
  }
}

test "the weighting matters only to the points that are inside" (seed: u32) {
  for limit in [1, 2, no_limit] {
    whole = bind_grid(random_polygon(seed), Settings { limit, margin: 0.4 })
    seen =
      bind_grid(random_polygon(seed), Settings { limit, margin: 0.4, weighting: :line_of_sight })
    expect seen.outside == whole.outside

    cage = Cage(whole.corners)
    bent = whole.corners.map(corner => corner * corner.x)
    moved = seen.deform(bent)
    for i, point in whole.deform(bent) {
      if cage.locate(whole.points[i]) is :inside { continue }
      expect (seen.weights[i], seen.strengths[i], moved[i])
        == (whole.weights[i], whole.strengths[i], point)
    }
  }
}

test "by sight, a point keeps the corners that are above the floor, and follows the fit" {
  low = in_u(Settings { weighting: :line_of_sight, floor: 0.01 })
  high = in_u(Settings { weighting: :line_of_sight, floor: 0.15 })
  expect corners_of(low.weights[0]) == [0, 5, 6, 7] and corners_of(high.weights[0]) == [6, 7]
  for binding in [low, high] {
    values = values_of(binding.weights[0])
    expect binding.follows_fit == [true] and math.sum(values).is_near(1.0, 1e-15)
    for i in 1..values.size { expect 0.0 < values[i - 1] < values[i] }
  }
}

test "with a floor and a limit, a point keeps the corners that pass both" {
  expect corners_of(in_u(Settings { limit: 3, weighting: :line_of_sight, floor: 0.01 }).weights[0])
    == [5, 6, 7]
  expect corners_of(in_u(Settings { limit: 3, weighting: :line_of_sight, floor: 0.15 }).weights[0])
    == [6, 7]
}

test "a floor drops negative weights, unless it's 0" {
  expect corners_of(in_u(Settings { weighting: :whole_outline, floor: 0.01 }).weights[0])
    == [0, 1, 2, 5, 6, 7]

  binding = in_u(Settings { weighting: :whole_outline, floor: each(0.0, -0.0) })
  expect binding.weights[0] == Cage(binding.corners).weights_at(binding.points[0])
  expect binding.weights[0][3..5].map(weight => weight.value.round_to(3)) == [-0.038, -0.043]
  expect binding.weights[0].size == 8 and binding.strengths == [1.0]
  expect binding.follows_fit == [false]
}

test "the weights that a floor leaves add up to 1" {
  binding = Binding(Cage(square()), [vec2(2.0, 0.1)], floor: 0.05)
  expect_rounded(binding.weights[0], [(0, 0.5), (1, 0.5)])
}

test "a floor trims points on the outline and near misses, and a corner's point still goes with it" {
  drawing = points([(0.1, 0.0), (0.1, -0.1), (9.0, 9.0), (4.0, 4.0)])
  binding = Binding(Cage(square()), drawing, margin: 0.5, floor: 0.05)
  expect pairs_of(binding.weights[each(0, 1)]) == [(0, 1.0)] and binding.outside == [2]

  moved = binding.deform(dragged_square(5.0, 7.0))
  expect moved[2..] == points([(9.0, 9.0), (5.0, 7.0)])
}

test "a floor moves a point off an edge that hasn't moved" {
  drawing = points([(0.1, 0.0), (1.0, 0.0)])
  dragged = dragged_square(5.0, 7.0)
  floored = Binding(Cage(square()), drawing, floor: 0.05)
  expect floored.strengths[0].is_near(0.975, 1e-15)
  expect_near(floored.deform(dragged), points([(0.10625, 0.01875), (1.0, 0.0)]))
  expect Binding(Cage(square()), drawing).deform(dragged) == drawing
}

test "a floor of 0.01 drops two fifths of a figure's weights, and hardly changes a kick" {
  [whole, floored] = [0.0, 0.01].map(
    floor => Binding(Cage(legs()), legs_grid(), weighting: :line_of_sight, floor: floor)
  ) else panic("there are two")
  expect floored.points.size - floored.outside.size == 1_241
  expect whole.weights.sum(row => row.size) == 9_820
  expect floored.weights.sum(row => row.size) == 5_938
  expect_near(floored.deform(kicked_legs()), whole.deform(kicked_legs()), 1.0)
}

test "a point with no weight above the floor stays bound, and goes where the fit takes it" {
  binding = Binding(Cage(square()), points([(2.0, 2.0), (3.0, 3.0), (4.0, 2.0)]), floor: 0.9)
  expect binding.weights.map(row => pairs_of(row)) == [[(0, 1.0)], [(2, 1.0)], [(1, 1.0)]]
  expect binding.outside == [] and binding.strengths == [0.0, 0.0, 0.0]
  expect_near(
    binding.deform(dragged_square(8.0, 8.0)),
    points([(3.0, 3.0), (5.0, 5.0), (6.0, 4.0)]),
  )
}

test "a floor takes just the corners at or below it from what the limit keeps" (seed: u32) {
  var rng = random.new(seed)
  for weighting in Weighting.all {
    whole = bind_grid(random_polygon(seed), Settings { margin: 0.6, weighting })
    for limit in [1 + rng.below(6), no_limit] {
      limited = bind_grid(random_polygon(seed), Settings { limit, margin: 0.6, weighting })
      for floor in sample_floors {
        binding = bind_grid(random_polygon(seed), Settings { limit, margin: 0.6, weighting, floor })
        expect binding.outside == whole.outside
        for i, row in binding.weights {
          above = corners_of(whole.weights[i].filter(weight => weight.value > floor))
          if above.is_empty() { continue }
          expect corners_of(row) == corners_of(limited.weights[i]).filter(k => above.has(k))
        }
      }
    }
  }
}

fn expect_positive_mix_in_order(row: [Weight], whole: [Weight]) {
  expect math.sum_of(row, weight => weight.value).is_near(1.0, 1e-14)
  pairs = row.map(weight => {
    before = whole.first_where(other => other.corner == weight.corner) else panic("none is new")
    (before.value, weight.value)
  })

  expect pairs.all(((_, after)) => after > 0.0)
  expect pairs.sorted_by(pair => pair).map(((_, after)) => after).is_sorted()
}

test "with a floor, weights are positive, keep their order, add up to 1 and match the model" (
  seed: u32,
) {
  var rng = random.new(seed)
  for weighting in Weighting.all {
    whole = bind_grid(random_polygon(seed), Settings { margin: 0.6, weighting })
    for limit in [1 + rng.below(6), no_limit] {
      floor = random_floor(edit rng)
      binding = bind_grid(random_polygon(seed), Settings { limit, margin: 0.6, weighting, floor })
      for i, row in whole.weights {
        (weights, strength) = plain_floored(row, limit, floor)
        expect_same_weights(binding.weights[i], weights)
        expect binding.strengths[i].is_near(strength, 1e-15)
        expect binding.follows_fit[i] or binding.weights[i] == row
        if not row.is_empty() { expect_positive_mix_in_order(binding.weights[i], row) }
      }

      expect_weighted_sums(binding, whole, edit rng)
      if weighting is :line_of_sight { expect_blends_within_range(binding, edit rng) }
    }
  }
}

test "a point whose weights are all at least twice the floor isn't trimmed" {
  drawing = points([(2.0, 2.0), (4.0, 1.0), (4.0, 4.0), (4.0, 0.75)])
  binding = Binding(Cage(square()), drawing, floor: 0.12)
  expect binding.follows_fit == [false, false, false, true]
  expect binding.weights[..3] == Binding(Cage(square()), drawing).weights[..3]
}

test "a floor that's negative, 1 or more, or not finite is refused, even with no points" {
  cage = Cage(square())
  expect Binding(cage, [], floor: each(-0.01, -1e-300, 1.0, 2.0)) fails :floor_out_of_range
  expect Binding(
    cage,
    [],
    floor: each(F64.nan(), F64.infinity(), -F64.infinity()),
  ) fails :floor_not_finite
  expect Binding(cage, [], floor: 1.0 - F64.epsilon() / 2.0) succeeds
}

test "a refusal names the limit first, then the margin, then the floor, and then a point" {
  (cage, bad) = (Cage(square()), [vec2(F64.nan(), 1.0)])
  expect Binding(cage, bad, max_weights: 0, margin: -1.0, floor: 2.0) fails :limit_too_small
  expect Binding(cage, bad, margin: -1.0, floor: 2.0) fails :margin_negative
  expect Binding(cage, bad, floor: 2.0) fails :floor_out_of_range
  expect Binding(cage, bad) fails :point_not_finite(0)
}

// Each setting is tried alone too, since a generated one is often bad and would hide the rest.
test "any limit, margin and floor either bind, or are refused for a reason that's true" (
  any_limit: Int,
  any_margin: F64,
  any_floor: F64,
  weighting: Weighting,
) {
  (limit, margin, floor) = (each(any_limit, 3), each(any_margin, 0.0), each(any_floor, 0.0))
  var reasons = List<BindingError>()
  if limit < 1 { reasons.push(:limit_too_small) }
  if margin < 0.0 { reasons.push(:margin_negative) }
  if not margin.is_finite() { reasons.push(:margin_not_finite) }
  if floor < 0.0 or floor >= 1.0 { reasons.push(:floor_out_of_range) }
  if not floor.is_finite() { reasons.push(:floor_not_finite) }

  (cage, drawing) = (Cage(square()), sample().points)
  _ = bind(cage, drawing, Settings { limit, margin, weighting, floor }) catch reason {
    expect reasons.has(reason)
    return
  }

  expect reasons.is_empty()
}

test "numbers and vectors are blended, and an unbound point gets nothing" {
  heights = [0.0, 4.0, 8.0, 0.0]
  expect sample().blend(heights) == [3.0, none, 5.0, 8.0]
  expect sample().blend(heights.map(h => F32(h)))[2] == F32(5.0)
  expect sample().blend(heights.map(h => vec3(h, 1.0, -h)))[2] == vec3(5.0, 1.0, -5.0)
  expect sample().blend(heights.map(h => vec4(h, 1.0, -h, 0.0)))[2] == vec4(5.0, 1.0, -5.0, 0.0)
}

test "blending the corners themselves gives back the points" (seed: u32) {
  binding = bind_grid(random_polygon(seed))
  for i, blended in binding.blend(binding.corners) {
    expect (blended is none) == binding.outside.has(i)
    if blended is some(point) { expect (point - binding.points[i]).length() < 1e-13 }
  }
}

// Blends the values, and leaves out the unbound points.
fn bound_values(binding: Binding, corner_values: [F64]) -> List<F64> {
  binding.blend(corner_values).filter_map(value => value)
}

test "a gradient across a round cage survives a limit or a floor" {
  (count, limit, floor) = each((32, 6, 0.0), (64, 64, 0.01), (99, 99, 0.01), (128, 128, 0.01))
  cage = Cage(ring(count).map(corner => corner * 100.0))
  drawing = points([(-0.01, 0.0), (0.01, 0.0), (5.0, 0.0), (50.0, 0.0)])
  binding = bind(cage, drawing, Settings { limit, weighting: each(Weighting.all), floor })
  expect_near(
    bound_values(binding, cage.corners.map(corner => corner.x)),
    [-0.01, 0.01, 5.0, 50.0],
    1e-12,
  )
}

test "a trimmed blend doesn't jump at the center of a square, where the weights tie" {
  binding =
    Binding(Cage(square()), points([(1.999, 1.999), (2.0, 2.0), (2.001, 2.001)]), max_weights: 3)
  expect_near(bound_values(binding, [0.0, 0.0, 100.0, 0.0]), [24.97501, 25.0, 25.02501], 5e-6)
}

test "the corners that a floor drops are still blended, inside, on an edge and for a near miss" {
  drawing = points([(2.0, 0.1), (0.1, 0.0), (0.1, -0.1), (4.0, 4.0), (9.0, 9.0)])
  binding = Binding(Cage(square()), drawing, margin: 0.5, floor: 0.05)
  values = [0.0, 8.0, 100.0, 100.0]
  expect_near(bound_values(binding, values), [6.4, 0.2, 0.2, 100.0], 1e-14)
  expect binding.blend(values)[4] is none
}

test "trimmed legs blend as whole ones do, and so overshoot by the whole outline" {
  drawing = points([(35.0, 85.0), (65.0, 70.0), (70.0, 180.0)])
  by_sight = Binding(Cage(legs()), drawing, max_weights: 2, weighting: :line_of_sight)
  expect_near(bound_values(by_sight, kick_marks()), [0.0, 0.98135, 0.24101], 5e-6)
  expect_near(
    bound_values(Binding(Cage(legs()), drawing, max_weights: 2), kick_marks()),
    [-0.34906, 1.30765, 0.31977],
    5e-6,
  )
}

// Bits are compared so that a NaN matches itself.
fn blended_bits(binding: Binding, corner_values: [F64]) -> List<u64?> {
  binding.blend(corner_values).map(blended => blended.map(value => value.bits()))
}

test "no limit or floor changes a blended value, or where a NaN spreads" (seed: u32) {
  var rng = random.new(seed)
  for weighting in Weighting.all {
    margin = cell_size * F64(rng.below(3))
    whole = bind_grid(random_polygon(seed), Settings { margin, weighting })
    values = whole.corners.map(_ => rng.float())
    var spoiled = copy values
    spoiled[rng.below(values.size)] = F64.nan()
    for limit in [1, 2 + rng.below(5), no_limit] {
      for floor in [0.0, random_floor(edit rng)] {
        trimmed = bind_grid(random_polygon(seed), Settings { limit, margin, weighting, floor })
        expect blended_bits(trimmed, values) == blended_bits(whole, values)
        expect blended_bits(trimmed, spoiled) == blended_bits(whole, spoiled)
      }
    }
  }
}

test "triangles and moved points have to fit the binding" {
  binding = sample()
  triangles: List<Triangle> = [[0, 1, 2], [0, each(-1, 4), 2]]
  expect binding.flipped(triangles, binding.points) fails :triangle_out_of_range(1)
  expect binding.flipped([], []) fails :wrong_point_count(Mismatch { expected: 4, given: 0 })
}

test "numbers that aren't finite are refused" {
  bad = vec2(1.0, each(F64.nan(), F64.infinity()))
  expect Binding(Cage(square()), [vec2(1.0, 1.0), bad]) fails :point_not_finite(1)
  expect sample().deform(square()[..3] + [bad]) fails :moved_corner_not_finite(3)
  expect sample().fit(square()[..3] + [bad]) fails :moved_corner_not_finite(3)
  expect sample().flipped([], square()[..3] + [bad]) fails :point_not_finite(3)
}

test "every corner has to be given a place or a value" {
  expect sample().blend([1.0]) fails :wrong_corner_count(Mismatch { expected: 4, given: 1 })
  expect sample().deform(square()[..3]) fails :wrong_corner_count(Mismatch {
    expected: 4,
    given: 3,
  })

  expect sample().deform(square() + square()) fails :wrong_corner_count(_)
  expect sample().fit([]) fails :wrong_corner_count(Mismatch { expected: 4, given: 0 })
}

test "a move that overflows is refused" {
  corners = square().map(corner => corner * 4e307)
  binding = Binding(Cage(corners), [vec2(1e308, 1e308)])
  expect binding.deform(corners.map(corner => -corner)) fails :point_overflows(0)
  expect binding.fit(corners.map(corner => -corner)) fails :fit_overflows
}

test "a refusal says what's wrong" {
  count = Mismatch { expected: 4, given: 3 }
  expect "{BindingError.limit_too_small}" == "the limit on weights has to be at least 1"
  expect "{BindingError.margin_not_finite}" == "the margin isn't finite"
  expect "{BindingError.margin_negative}" == "the margin is negative"
  expect "{BindingError.floor_not_finite}" == "the floor isn't finite"
  expect "{BindingError.floor_out_of_range}" == "the floor has to be at least 0 and less than 1"
  expect "{BindingError.point_not_finite(1)}" == "point 1 isn't finite"
  expect "{BindingError.wrong_corner_count(count)}" == "the cage has 4 corners, not 3"
  expect "{BindingError.moved_corner_not_finite(3)}" == "moved corner 3 isn't finite"
  expect "{BindingError.point_overflows(0)}" == "moving point 0 overflows a float"
  expect "{BindingError.fit_overflows}" == "fitting the moved corners overflows a float"
  expect "{BindingError.wrong_point_count(count)}" == "the binding has 4 points, not 3"
  expect "{BindingError.triangle_out_of_range(2)}" == "triangle 2 names a point that doesn't exist"
}
