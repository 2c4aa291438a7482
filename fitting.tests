import random
import ./tests/support/shapes {
  Cell, all_cells, points, random_cave, random_cells, random_polygon, ring, square,
}
import ./tests/support/trimming { plain_fit }

fn fit_of(corners: [Point], moved: [Point]) -> Fit {
  Frame(corners).fit(List.filled_by(corners.size, i => moved[i] - corners[i]))
}

test "a fit's fields mean what its comment says" {
  fit = Fit {
    anchor: vec2(1.0, 2.0),
    shift: vec2(3.0, 4.0),
    per_x: vec2(10.0, 20.0),
    per_y: vec2(100.0, 200.0),
  }

  expect fit.apply(vec2(2.0, 5.0)) == vec2(315.0, 629.0)
}

fn expect_model_fit(cells: [Cell], edit rng: random.Rng, place: fn(Point) -> Point, error: F64) {
  corners = cells.map(cell => cell.point())
  moved = random_cells(edit rng, cells.size).map(cell => cell.point())
  fit = fit_of(corners.map(place), moved.map(place))
  for cell in all_cells() {
    expected = place(plain_fit(corners, moved, cell.point()))
    expect (fit.apply(place(cell.point())) - expected).max_abs_component() <= error
  }
}

test "the fit is the one that the normal equations give, in any units" (seed: u32) {
  var rng = random.new(seed)
  for cells in [random_polygon(seed), random_cave(seed)] {
    for unit in [1.0, 0.3, 1e-300, 1e300] {
      expect_model_fit(cells, edit rng, point => point * unit, 1e-11 * unit)
    }

    // That's two steps between floats.
    expect_model_fit(cells, edit rng, point => point + 5e6, 2e-9)
  }
}

test "the fit of an affine map is that map, however thin and slanted the cage is" {
  (height, angle) = (each(1.0, 1e-4, 1e-8, 1e-13), each(0.0, 1e-9, 0.6, math.pi / 2.0))
  corners = ring(each(3, 4, 12, 1000)).map(corner => {
    vec2(corner.x, corner.y * height).rotate(vec2(angle.cos(), angle.sin())) + 0.7
  })

  moved = corners.map(corner => vec2(0.6 * corner.x - 1.7 * corner.y, 0.9 * corner.x - 3.0))
  fit = fit_of(corners, moved)
  for i, corner in corners { expect (fit.apply(corner) - moved[i]).length() < 1e-14 }
}

test "a cage that's wider than the largest float can be fitted" {
  corners = square().map(corner => (corner - 2.0) * 8e307)
  fit = fit_of(corners, corners.map(corner => corner * 0.25))
  for corner in corners {
    expect (fit.apply(corner) - corner * 0.25).max_abs_component() < 1e294
  }
}

test "no change to the moved corners shifts a point by more than its leverage" (seed: u32) {
  corners = random_polygon(seed).map(cell => cell.point())
  frame = Frame(corners)
  for cell in all_cells() {
    // The worst change moves each corner the way that its share of the fit points.
    var worst = 0.0
    for k in 0..corners.size {
      only = List.filled_by(corners.size, i => vec2(if i == k { 1.0 } else { 0.0 }, 0.0))
      worst += plain_fit(corners, only, cell.point()).x.abs()
    }

    expect worst - 1e-12 <= frame.leverage(cell.point()) <= worst * 6.0
  }
}
