// A binding as a whole: which points it binds, that it agrees with the plain models, and what it
// refuses. Each setting has its own tests in tests/, as do moving, tearing, blending and flipping.

import math
import random
import vectors { vec2 }
import ./tests/support/bindings {
  Settings, all_settings, bind, bind_grid, cell_size, no_limit, random_floor, sample,
}
import ./tests/support/shapes {
  Cell, nudged_grid_point, points, random_cave, random_polygon, square,
}
import ./tests/support/trimming { plain_fit, plain_mix }

test "points outside are reported and get no weights" {
  binding = sample()
  expect binding.outside == [1]
  expect binding.weights.map(row => row.size) == [4, 0, 2, 1]
}

test "the outside points are listed once each, in order" (seed: u32) {
  binding = bind_grid(random_cave(seed))
  cage = Cage(binding.corners)
  indexes = List.filled_by(binding.points.size, i => Int(i))
  expect binding.outside == indexes.filter(i => cage.locate(binding.points[i]) is :outside)
}

test "a drawing may be empty" {
  binding = Binding(Cage(square()), [])
  expect binding.outside == [] and binding.deform(square()) == []
}

// These are the likeliest to make a weight that isn't finite, which would panic.
test "cages that barely miss themselves can be bound and trimmed, in any units" (seed: u32) {
  var rng = random.new(seed)
  for unit in [1.0, 1e-310, 8e307] {
    for _ in 0..20 {
      corners = List.filled_by(3 + rng.below(4), _ => nudged_grid_point(edit rng) * unit)
      cage = Cage(corners) catch _ { continue }
      drawing = List.filled_by(50, _ => nudged_grid_point(edit rng) * unit)
      limit = 1 + rng.below(corners.size)
      for weighting in Weighting.all {
        binding = Binding(cage, drawing, max_weights: limit, weighting: weighting)
        expect binding.deform(corners) == drawing
        for row in binding.weights.filter(each => not each.is_empty()) {
          magnitude = math.sum_of(row, weight => weight.value.abs())
          expect math.sum_of(row, weight => weight.value).is_near(1.0, 1e-14 * magnitude)
        }
      }
    }
  }
}

// The model of the fit is only accurate for whole numbers, so it's given the points' cells.
fn fitted_shift(corners: [Point], shifts: [Point], point: Point) -> Point {
  cells = (corners + [point]).map(place => place.map(x => (x / cell_size).round()))
  plain_fit(cells[..corners.size], shifts, cells[corners.size])
}

// Gives each corner a shift of its own, so that a wrong weight or a wrong corner shows. The same
// drawing, untrimmed, says how it should blend.
fn expect_weighted_sums(outline: [Cell], settings: Settings, edit rng: random.Rng) {
  binding = bind_grid(outline, settings)
  whole = bind_grid(outline, Settings { ..settings, limit: no_limit, floor: 0.0 })
  corners = binding.corners
  shifts = List.filled_by(corners.size, _ => vec2(rng.float(), rng.float()) - 0.5)
  moved = binding.deform(List.filled_by(shifts.size, i => corners[i] + shifts[i]))
  blended = binding.blend(shifts)
  leftovers =
    List.filled_by(corners.size, k => shifts[k] - fitted_shift(corners, shifts, corners[k]))
  for i, row in binding.weights {
    expected = if binding.follows_fit[i] {
      fitted_shift(corners, shifts, binding.points[i])
        + plain_mix(row, leftovers) * binding.strengths[i]
    } else {
      plain_mix(row, shifts)
    }

    expect (moved[i] - binding.points[i] - expected).length() < 1e-13
    if row.is_empty() {
      expect blended[i] is none
    } else {
      expect blended[i] is some(shift)
        and (shift - plain_mix(whole.weights[i], shifts)).length() < 1e-13
    }
  }
}

test "points move and blend as the model says, trimmed or not" (seed: u32) {
  var rng = random.new(seed)
  outline = random_polygon(seed)
  for settings in all_settings(limits: [1, 2, 3, 4, 5, 6, no_limit], margins: [0.0, 0.6], floors: [
    0.0,
    random_floor(edit rng),
  ]) {
    expect_weighted_sums(outline, settings, edit rng)
  }
}

test "points move and blend as the model says in a cage with many corners" (seed: u32) {
  var rng = random.new(seed)
  cave = random_cave(seed)
  expect_weighted_sums(cave, Settings { limit: 1 + rng.below(cave.size) }, edit rng)
}

test "a margin that's negative or not finite is refused, even with no points" {
  cage = Cage(square())
  expect Binding(cage, [], margin: each(-1.0, -1e-300)) fails :margin_negative
  expect Binding(cage, [], margin: each(F64.nan(), F64.infinity())) fails :margin_not_finite
  expect Binding(cage, [], margin: -0.0) succeeds
}

test "a floor that's negative, 1 or more, or not finite is refused, even with no points" {
  cage = Cage(square())
  expect Binding(cage, [], floor: each(-0.01, -1e-300, 1.0, 2.0)) fails :floor_out_of_range
  expect Binding(
    cage,
    [],
    floor: each(F64.nan(), F64.infinity(), -F64.infinity()),
  ) fails :floor_not_finite
  expect Binding(cage, [], floor: 1.0 - F64.epsilon() / 2.0) succeeds
}

test "a refusal names the limit first, then the margin, then the floor, and then a point" {
  (cage, bad) = (Cage(square()), [vec2(F64.nan(), 1.0)])
  expect Binding(cage, bad, max_weights: 0, margin: -1.0, floor: 2.0) fails :limit_too_small
  expect Binding(cage, bad, margin: -1.0, floor: 2.0) fails :margin_negative
  expect Binding(cage, bad, floor: 2.0) fails :floor_out_of_range
  expect Binding(cage, bad) fails :point_not_finite(0)
}

// Each setting is tried alone too, since a generated one is often bad and would hide the rest.
test "any limit, margin and floor either bind, or are refused for a reason that's true" (
  any_limit: Int,
  any_margin: F64,
  any_floor: F64,
  weighting: Weighting,
) {
  (limit, margin, floor) = (each(any_limit, 3), each(any_margin, 0.0), each(any_floor, 0.0))
  var reasons = List<BindingError>()
  if limit < 1 { reasons.push(:limit_too_small) }
  if margin < 0.0 { reasons.push(:margin_negative) }
  if not margin.is_finite() { reasons.push(:margin_not_finite) }
  if floor < 0.0 or floor >= 1.0 { reasons.push(:floor_out_of_range) }
  if not floor.is_finite() { reasons.push(:floor_not_finite) }

  (cage, drawing) = (Cage(square()), sample().points)
  _ = bind(cage, drawing, Settings { limit, margin, weighting, floor }) catch reason {
    expect reasons.has(reason)
    return
  }

  expect reasons.is_empty()
}

test "triangles and moved points have to fit the binding" {
  binding = sample()
  triangles: List<Triangle> = [[0, 1, 2], [0, each(-1, 4), 2]]
  expect binding.flipped(triangles, binding.points) fails :triangle_out_of_range(1)
  expect binding.flipped([], []) fails :wrong_point_count(Mismatch { expected: 4, given: 0 })
}

test "numbers that aren't finite are refused" {
  bad = vec2(1.0, each(F64.nan(), F64.infinity()))
  expect Binding(Cage(square()), [vec2(1.0, 1.0), bad]) fails :point_not_finite(1)
  expect sample().deform(square()[..3] + [bad]) fails :moved_corner_not_finite(3)
  expect sample().fit(square()[..3] + [bad]) fails :moved_corner_not_finite(3)
  expect sample().flipped([], square()[..3] + [bad]) fails :point_not_finite(3)
}

test "every corner has to be given a place or a value" {
  expect sample().blend([1.0]) fails :wrong_corner_count(Mismatch { expected: 4, given: 1 })
  expect sample().deform(square()[..3]) fails :wrong_corner_count(Mismatch {
    expected: 4,
    given: 3,
  })

  expect sample().deform(square() + square()) fails :wrong_corner_count(_)
  expect sample().fit([]) fails :wrong_corner_count(Mismatch { expected: 4, given: 0 })
}

test "a move that overflows is refused" {
  corners = square().map(corner => corner * 4e307)
  binding = Binding(Cage(corners), [vec2(1e308, 1e308)])
  expect binding.deform(corners.map(corner => -corner)) fails :point_overflows(0)
  expect binding.fit(corners.map(corner => -corner)) fails :fit_overflows
}

test "a refusal says what's wrong" {
  count = Mismatch { expected: 4, given: 3 }
  expect "{BindingError.limit_too_small}" == "the limit on weights has to be at least 1"
  expect "{BindingError.margin_not_finite}" == "the margin isn't finite"
  expect "{BindingError.margin_negative}" == "the margin is negative"
  expect "{BindingError.floor_not_finite}" == "the floor isn't finite"
  expect "{BindingError.floor_out_of_range}" == "the floor has to be at least 0 and less than 1"
  expect "{BindingError.point_not_finite(1)}" == "point 1 isn't finite"
  expect "{BindingError.wrong_corner_count(count)}" == "the cage has 4 corners, not 3"
  expect "{BindingError.moved_corner_not_finite(3)}" == "moved corner 3 isn't finite"
  expect "{BindingError.point_overflows(0)}" == "moving point 0 overflows a float"
  expect "{BindingError.fit_overflows}" == "fitting the moved corners overflows a float"
  expect "{BindingError.wrong_point_count(count)}" == "the binding has 4 points, not 3"
  expect "{BindingError.triangle_out_of_range(2)}" == "triangle 2 names a point that doesn't exist"
}
