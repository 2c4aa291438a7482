// Bindings for the tests, and the settings to try them with.

import cage { Binding, Cage, Point, Weighting }
import random
import vectors { vec2 }
import ./shapes { Cell, grid_under, points, square, u_shape }

pub const no_limit = Int.max_value()

// A binding's settings as one value, so that a test names the ones that it changes.
pub data Settings {
  limit: Int = no_limit,
  margin: F64 = 0.0,
  weighting: Weighting = :whole_outline,
  floor: F64 = 0.0,
}

// Returns every combination of the choices, by both weightings.
pub fn all_settings(limits: [Int], margins: [F64], floors: [F64]) -> List<Settings> {
  var found = List<Settings>()
  for weighting in Weighting.all {
    for limit in limits {
      for margin in margins {
        for floor in floors { found.push(Settings { limit, margin, weighting, floor }) }
      }
    }
  }

  found
}

// Every limit that makes a difference to that many corners. The last trims nothing.
pub fn limits_up_to(corner_count: Size) -> List<Int> { List.filled_by(corner_count, i => i + 1) }

// Some weights on the grid are exactly a quarter or a half, and many points have none above 0.9.
pub const sample_floors = [1e-300, 0.01, 0.1, 0.25, 0.5, 0.9]

pub fn random_floor(edit rng: random.Rng) -> F64 { sample_floors[rng.below(sample_floors.size)] }

pub fn bind(rest: Cage, drawing: [Point], settings: Settings) -> Binding {
  Binding(rest, drawing, settings.limit, settings.margin, settings.weighting, settings.floor)
}

// Floats can't hold this exactly, so the points that should be on an edge miss it by rounding.
pub const cell_size = 0.3

// Binds the whole grid that a random polygon or cave is drawn on.
pub fn bind_grid(outline: [Cell], settings: Settings = Settings {}) -> Binding {
  bind_placed_grid(outline, point => point * cell_size, settings)
}

// The same, after both are scaled, turned or shifted into place.
pub fn bind_placed_grid(outline: [Cell], place: fn(Point) -> Point, settings: Settings) -> Binding {
  rest = Cage(outline.map(cell => place(cell.point())))
  bind(rest, grid_under(outline).map(cell => place(cell.point())), settings)
}

// One point inside the square, one outside, one on an edge and one on a corner.
pub fn sample() -> Binding {
  Binding(Cage(square()), points([(2.0, 2.0), (9.0, 9.0), (4.0, 1.0), (4.0, 4.0)]))
}

// Binds (1, 5), which is in the U's left arm.
pub fn in_u(settings: Settings) -> Binding { bind(Cage(u_shape()), [vec2(1.0, 5.0)], settings) }
