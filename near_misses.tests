import vectors { vec2 }
import ./tests/support/shapes {
  Cell, all_cells, cave_width, nearest_foot, random_cave, random_polygon, ring, square, tilted,
}

// Many cells are equally near two edges, square on to a corner, or exactly a margin away.
fn expect_model_near_misses(cells: [Cell], grid: [Cell], place: fn(Point) -> Point, unit: F64) {
  cage = Cage.new(cells.map(cell => place(cell.point()) * unit))
  for cell in grid {
    point = place(cell.point()) * unit
    if cage.locate(point) is not :outside { continue }

    foot = nearest_foot(cells, cell)
    for margin in [0, 1, 2, 20] {
      found = near_miss(cage, point, F64(margin) * unit)
      if foot.gap > margin * margin * foot.span {
        expect found == :outside
      } else if foot.reach == 0 or foot.reach == foot.span {
        expect found == :on_corner((foot.edge + foot.reach / foot.span) % cells.size)
      } else {
        expect found is :on_edge(edge, along)
          and edge == foot.edge
          and along.is_near(F64(foot.reach) / F64(foot.span), 1e-13)
      }
    }
  }
}

test "a near miss is placed as a model in whole numbers says, in any units" (seed: u32) {
  cells = random_polygon(seed)
  for unit in [1.0, 0.1, 1e-300, 1e300] {
    expect_model_near_misses(cells, all_cells(), point => point, unit)
    expect_model_near_misses(cells, all_cells(), tilted, unit)
  }

  expect_model_near_misses(random_cave(seed), all_cells(cave_width), point => point, 0.1)
}

test "only rounding is forgiven beyond a margin" {
  cage = Cage.new(square())
  expect near_miss(cage, vec2(4.4, 1.0), 0.4) == :on_edge(1, 0.25)
  expect near_miss(cage, vec2(4.4 + 1e-13, 1.0), 0.4) == :outside
  expect near_miss(cage, vec2(4.0 + 1e-13, 1.0), each(0.0, 1e-300, 5e-14)) == :outside
}

test "a point at the margin is within it, though the margin is far smaller or larger than the cage" {
  cage = Cage.new(square())
  for margin in [1e-9, 1e-6, 1e-3, 1e3, 1e6, 1e9] {
    for direction in ring(400)[1..100] {
      expect near_miss(cage, direction * margin + 4.0, margin) == :on_corner(2)
    }
  }
}

test "a near miss that's just past a corner is on the edge, whichever is numbered first" {
  cage = Cage.new(square())
  expect near_miss(cage, vec2(4.5, 4e-9), 1.0) == :on_edge(1, 1e-9)
  expect near_miss(cage, vec2(-0.5, 4e-9), 1.0) is :on_edge(3, along)
    and along.is_near(1.0 - 1e-9, 1e-15)
}

test "the nearest place is found for a point that's any distance away" {
  (cage, far) = (Cage.new(square()), each(1e9, 1e20, 1e200))
  expect near_miss(cage, vec2(-far, 1.0), far * 1.001) == :on_edge(3, 0.75)
  expect near_miss(cage, vec2(1.0, far), far * 1.001) == :on_edge(2, 0.75)
  expect near_miss(cage, vec2(-far, 1.0), far * 0.999) == :outside
}

test "a margin may be the largest float, around a cage of any size" {
  unit = each(1e-310, 1.0, 1e300)
  cage = Cage.new(square().map(corner => corner * unit))
  most = F64.max_value()
  expect near_miss(cage, vec2(-most, most) * 0.7, most) == :on_corner(3)
  expect near_miss(cage, vec2(-most, most) * 0.8, most) == :outside
}
