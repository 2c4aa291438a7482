// These see only what a program that imports the package does.

import cage { Binding, Blendable, Cage, Point, Weighting }
import vectors { vec2 }
import ./support/shapes { square }

data Brush { width: F64, opacity: F64 }

Brush is Blendable {
  fn scaled_by(self, factor: F64) -> Brush {
    Brush { width: @width * factor, opacity: @opacity * factor }
  }

  fn plus(self, other: Brush) -> Brush {
    Brush { width: @width + other.width, opacity: @opacity + other.opacity }
  }
}

test "a caller's own type can be blended" {
  triangle = Cage([vec2(0.0, 0.0), vec2(4.0, 0.0), vec2(0.0, 4.0)])
  (thin, thick) = (Brush { width: 1.0, opacity: 1.0 }, Brush { width: 9.0, opacity: 0.0 })
  blended = Binding(triangle, [vec2(1.0, 0.0)]).blend([thin, thick, thin])
  expect blended == [Brush { width: 3.0, opacity: 0.75 }]
}

test "a caller can compare bindings" {
  triangle = Cage([vec2(0.0, 0.0), vec2(4.0, 0.0), vec2(0.0, 4.0)])
  binding = Binding(triangle, [vec2(1.0, 1.0)])
  expect binding == Binding(triangle, binding.points)
  expect binding != Binding(triangle, binding.points, max_weights: 2)
}

test "a margin or a weighting makes bindings differ, but not a limit or a floor that trims nothing" {
  (rest, drawing) = (Cage(square()), [vec2(4.0, 1.0)])
  binding = Binding(rest, drawing)
  expect binding == Binding(rest, drawing, max_weights: 2)
  expect binding == Binding(rest, drawing, floor: 0.01)
  expect binding != Binding(rest, drawing, margin: 0.5)
  expect binding != Binding(rest, drawing, weighting: :line_of_sight)
}

test "cages are equal if they have the same corners in the same order" {
  expect Cage(square()) == Cage(square())
  expect Cage(square()) != Cage(square().reversed())
}

// What a program would show an animator who typed in a limit.
fn try_limit(setting: Str, drawing: [Point]) -> Text {
  limit = setting.to_int() else return "not a number"
  triangle = Cage([vec2(0.0, 0.0), vec2(4.0, 0.0), vec2(0.0, 4.0)])
  binding = Binding(triangle, drawing, max_weights: limit) catch reason { return "{reason}" }
  "weights: {binding.weights.sum(row => row.size)}"
}

test "a limit below 1 is refused with the reason, even with no points, and the caller goes on" {
  drawing = List.filled(each(0, 2), vec2(1.0, 1.0))
  expect try_limit(each("0", "-1"), drawing) == "the limit on weights has to be at least 1"
  expect try_limit("1", drawing) == "weights: {drawing.size}"
}

// This is the README's renderer.
fn draw(binding: Binding, moved_corners: [Point]) -> List<Point> {
  // Once for each frame.
  fit = binding.fit(moved_corners)
  leftovers =
    List.filled_by(moved_corners.size, k => { moved_corners[k] - fit.apply(binding.corners[k]) })

  // For each point, as in a vertex shader.
  List.filled_by(binding.points.size, i => {
    if binding.weights[i].is_empty() { return binding.points[i] }
    var mix = Point.zero()
    for weight in binding.weights[i] { mix += leftovers[weight.corner] * weight.value }
    fit.apply(binding.points[i]) + mix * binding.strengths[i]
  })
}

test "a caller's own renderer can put every point where deform does" {
  corners: List<Point> = [
    vec2(0.0, 0.0),
    vec2(4.0, 0.0),
    vec2(4.0, 4.0),
    vec2(2.0, 3.0),
    vec2(0.0, 4.0),
  ]
  grid = List.filled_by(121, i => vec2(F64(i % 11), F64(i / 11)) * 0.5 - 0.5)
  binding = Binding(
    Cage(corners),
    grid,
    max_weights: each(1..=5),
    margin: each(0.0, 0.5),
    weighting: each(Weighting.all),
    floor: each(0.0, 0.05, 0.6),
  )
  bent = corners.map(corner => vec2(corner.x * corner.y - corner.y, corner.x + 3.0))
  drawn = draw(binding, bent)
  for i, moved in binding.deform(bent) { expect (drawn[i] - moved).length() < 1e-13 }
}
