// Takes a drawing of a million points through every call, checks the answers and prints the times.

import cage { Binding, Cage, Point, Triangle, Weighting }
import math { tau }
import vectors { vec2 }

const side = 1000

fn star(count: Size) -> List<Point> {
  List.filled_by(count, i => {
    angle = tau * F64(i) / F64(count)
    vec2(angle.cos(), angle.sin()) * if i % 2 == 0 { 1.0 } else { 0.8 }
  })
}

// Eight teeth that stand on a bar, which fill most of the grid's square.
fn comb() -> List<Point> {
  var corners: List<Point> = [vec2(0.5, -0.5), vec2(0.5, 0.5)]
  for gap in reverse 1..8 {
    x = F64(gap) / 8.0 - 0.5
    corners.extend([vec2(x, 0.5), vec2(x, -0.25), vec2(x - 0.002, -0.25), vec2(x - 0.002, 0.5)])
  }

  corners + [vec2(-0.5, 0.5), vec2(-0.5, -0.5)]
}

// A place in a passage that winds outward in 5,000 steps, at a fraction of the way across it.
fn in_spiral(steps_per_turn: F64, step: Int, across: F64) -> Point {
  turns = F64(step) / steps_per_turn
  direction = vec2((tau * turns).cos(), (tau * turns).sin())
  direction * (1.0 + turns + 0.6 * across) * steps_per_turn / 5_000.0
}

// The outline of that passage.
fn spiral(steps_per_turn: F64) -> List<Point> {
  List.filled_by(5_000, step => in_spiral(steps_per_turn, step, 1.0))
    + List.filled_by(5_000, step => in_spiral(steps_per_turn, step, 0.0)).reversed()
}

// The grid fits inside a star, with room to spare.
fn grid() -> List<Point> {
  List.filled_by(side * side, i => vec2(F64(i % side), F64(i / side)) / F64(side) - 0.5)
}

fn grid_triangles() -> List<Triangle> {
  var triangles = List<Triangle>()
  for row in 1..side {
    for at in row * side + 1..(row + 1) * side {
      triangles.extend([[at - side - 1, at - side, at], [at - side - 1, at, at - 1]])
    }
  }

  triangles
}

fn timed<T, E>(what: Str, work: fn() -> T fails E) -> T fails E {
  start = Clock.monotonic()
  answer = work()
  Console.print("{what}: {(Clock.monotonic() - start).ms()} ms")
  answer
}

fn check(is_right: Bool, rule: Str) {
  if not is_right { panic("it should hold that {rule}") }
}

fn mirror(point: Point) -> Point { vec2(-point.x, point.y) }

fn are_near(a: [Point], b: [Point]) -> Bool {
  a.size == b.size and List.filled_by(a.size, i => (a[i] - b[i]).length()).all(gap => gap < 1e-12)
}

fn is_refused(corners: [Point]) -> Bool {
  _ = Cage(corners) catch :edges_meet(_, _) { return true }
  false
}

fn bind_by_sight(what: Str, corners: [Point], points: [Point]) -> Binding {
  rest = Cage(corners)
  binding = timed("bind {what} by sight", () => Binding(rest, points, weighting: :line_of_sight))
  check(binding.weights.all(row => row.all(weight => weight.value > 0.0)), "weights are positive")

  var expected = points.map(mirror)
  for i in binding.outside { expected[i] = points[i] }
  check(are_near(binding.deform(corners.map(mirror)), expected), "points bound by sight mirror")
  binding
}

fn check_line_of_sight(points: [Point]) {
  combed = bind_by_sight("to a comb of 32 corners", comb(), points)
  check(combed.outside.size < points.size / 100, "only the points between the teeth are outside")

  // This corner is at the tip of the last tooth, and no other tooth can see either of its edges.
  var pulled = comb()
  pulled[2].y += 1.0
  for i, moved in combed.deform(pulled) {
    is_in_other_tooth = points[i].x < 0.374 and points[i].y > -0.25
    check(not is_in_other_tooth or moved == points[i], "pulling one tooth leaves the others")
  }

  // From the middle of a star, everything is in sight.
  check(bind_by_sight("to a star of 32", star(32), points).outside.is_empty(), "all are bound")
  _ = bind_by_sight("1,000 points to a star of 10,000", star(10_000), points[..side])

  for steps in [1_000.0, 4.0] {
    passage = List.filled_by(side, i => in_spiral(steps, 5 * i + 1, 0.5))
    wound = bind_by_sight("1,000 points to {5_000.0 / steps} turns", spiral(steps), passage)
    check(wound.outside.is_empty(), "the passage is inside the spiral")
  }
}

fn check_floor(what: Str, corners: [Point], points: [Point], weighting: Weighting) {
  (rest, floor) = (Cage(corners), 0.01)
  binding = timed(
    "bind {what} with a floor",
    () => Binding(rest, points, weighting: weighting, floor: floor),
  )
  moved = timed("deform with a floor", () => binding.deform(corners.map(mirror)))
  check(are_near(moved, points.map(mirror)), "a mirrored cage mirrors points with a floor")

  for i in 0..points.size by 97 {
    above = rest.weights_at(points[i], weighting).count(weight => weight.value > floor)
    check(binding.weights[i].size == max(above, 1), "a point keeps what's above the floor, or one")
  }
}

fn main() {
  (points, triangles) = (grid(), grid_triangles())
  rest = Cage(star(32))

  binding = timed("bind to 32 corners", () => Binding(rest, points))
  check(binding.outside.is_empty(), "every point is bound")
  moved = timed("deform", () => binding.deform(rest.corners.map(mirror)))
  check(are_near(moved, points.map(mirror)), "a mirrored cage mirrors the points")
  flipped = timed("find flips", () => binding.flipped(triangles, moved))
  check(flipped.size == triangles.size, "a mirror flips every triangle")
  blended = timed("blend", () => binding.blend(rest.corners))
  check(are_near(blended.filter_map(point => point), points), "the corners blend into the points")

  trimmed = timed("bind with 6 weights", () => Binding(rest, points, max_weights: 6))
  check(trimmed.weights.all(row => 1 <= row.size <= 6), "each point has 1 to 6 weights")
  check(trimmed.deform(rest.corners) == points, "an unmoved cage moves nothing")
  mirrored = timed("deform with 6 weights", () => trimmed.deform(rest.corners.map(mirror)))
  check(are_near(mirrored, points.map(mirror)), "a mirrored cage mirrors trimmed points")
  reversed = timed("find flips with 6 weights", () => trimmed.flipped(triangles, mirrored))
  check(reversed.size == triangles.size, "a mirror flips every trimmed triangle")
  remixed = timed("blend with 6 weights", () => trimmed.blend(rest.corners))
  check(remixed == blended, "trimming changes no blended value")

  // Nearly all of the grid is outside this cage, whose outline is 0.08 to 0.1 from the origin.
  small = Cage(star(32).map(corner => corner * 0.1))
  near = timed("bind near misses", () => Binding(small, points, margin: 0.5))
  check(
    near.outside.all(i => points[i].length() > 0.58),
    "only points beyond the margin are outside",
  )
  carried = timed("deform near misses", () => near.deform(small.corners.map(mirror)))
  for i, point in points {
    is_bound = not near.weights[i].is_empty()
    check(not is_bound or point.length() < 0.6001, "points beyond the margin are unbound")
    check(
      (carried[i] - if is_bound { mirror(point) } else { point }).length() < 1e-12,
      "near misses are mirrored",
    )
  }

  spiky = timed("make a cage of 10,000 corners", () => Cage(star(10_000)))
  few = timed("bind 1,000 points to it", () => Binding(spiky, points[..side]))
  check(are_near(few.deform(spiky.corners.map(mirror)), few.points.map(mirror)), "it mirrors too")

  var poked = star(10_000)
  poked[7_500] = (poked[2_500] + poked[2_501]) / 2.0 * 1.001
  check(is_refused(poked), "a corner can't poke through the far side of a cage")

  check_line_of_sight(points)
  for weighting in Weighting.all {
    check_floor("to a star of 32 by {weighting.name}", star(32), points, weighting)
    check_floor(
      "1,000 points to 10,000 by {weighting.name}",
      star(10_000),
      points[..side],
      weighting,
    )
  }
}
