// The part of a cage's outline that a point inside it can see, and the weights that it gives.
//
// That part is found in one walk around the outline, with a stack of what's in sight so far (after
// Joe and Simpson, 1987). Every choice is made by `turn`, which is exact, so rounding can't mislead
// the walk.

part of polygon

// The part of an edge that lies between the rays toward two corners, which needn't be its own.
data Stretch { edge: Size, from: Point, to: Point }

spec fn lie_on_edges(stretches: [Stretch], edge_count: Int) -> Bool {
  every stretch in stretches { stretch.edge < edge_count }
}

spec fn is_end_of_any(corner: Int, stretches: [Stretch], edge_count: Int) -> Bool {
  any stretch in stretches {
    corner == stretch.edge or follows(corner, stretch.edge, edge_count)
  }
}

// Whether no weight is for a corner whose edges are both hidden from a scaled point.
spec fn are_all_in_sight(weights: [Weight], edges: [Edge], at: Point) -> Bool {
  every weight in weights {
    is_end_of_any(weight.corner, stretches_in_sight(edges, at), edges.size)
  }
}

// Returns the mean value coordinates of the part of the cage that a scaled point inside it can see.
// Each end of a stretch passes its weight on to the two ends of its edge.
fn weights_in_sight(edges: [Edge], at: Point) -> List<Weight> {
  claim names_corners(result, edges.size) and is_in_order(result) and are_finite(result)
  claim result.size > 0 and are_positive(result) and are_all_in_sight(result, edges, at)

  var totals = List.filled_by(edges.size, corner => Weight { corner, value: 0.0 })
  seen = stretches_in_sight(edges, at)
  for stretch in seen {
    invariant every corner, total in totals {
      total.corner == corner and (total.value == 0.0 or is_end_of_any(corner, seen, edges.size))
    }

    edge = edges[stretch.edge]
    (from, to) = (spoke(at, stretch.from), spoke(at, stretch.to))
    tangent = half_angle_tangent(from, to).abs()
    for ray in [from.offset, to.offset] {
      (at_start, at_end) = edge.shares(at, ray) else continue
      totals[stretch.edge].value += tangent * at_start
      totals[index_after(stretch.edge, edges.size)].value += tangent * at_end
    }
  }

  normalize(edit totals)
  totals.retain(weight => weight.value > 0.0)
  if totals.is_empty() { panic("some edge is in sight") }

  // A binding keeps this list, along with any spare room in it.
  totals.shrink_to_fit()
  totals
}

// Returns 1 over the length of a ray that stops at the edge, shared between the edge's start and
// its end by where it lands. It's none if the edge is end-on up to rounding, and so gives nothing.
fn Edge.shares(self, at: Point, ray: Point) -> (F64, F64)? {
  (start, end) = (@from - at, @to - at)
  (before, after) = (start.cross(ray).abs(), ray.cross(end).abs())
  if before + after == 0.0 { return none }

  // Measuring the place on the edge, and not the ray, keeps a grazing ray from overshooting it.
  (along, rest) = (before / (before + after), after / (before + after))
  length = (start * rest + end * along).length()
  (rest / length, along / length)
}

// A point inside the cage, and the way that the outline winds around it. An edge that runs onward
// shows the eye its inner side. One that runs back can't be seen, but hides what's behind it.
data Eye { at: Point, onward: Turn }

// Returns the way that an eye turns from a to b. If they're in line, the eye is moved a hair up and
// far less to the right. So the walk never meets two corners on one ray, or an edge that's end-on.
fn sweep(at: Point, a: Point, b: Point) -> Turn {
  exact = turn(at, a, b)
  if exact is not :straight { return exact }
  if b.x > a.x or (b.x == a.x and b.y < a.y) { :left } else { :right }
}

fn Eye.turns_onward(self, from: Point, to: Point) -> Bool { sweep(@at, from, to) == @onward }

// Whether an edge hides another, on the rays that meet both. Edges don't cross, so one of the two
// is all on one side of the other's line.
fn Edge.hides(self, other: Edge, at: Point) -> Bool {
  if @side_of(other) is some(side) { return side != sweep(at, @from, @to) }
  other.side_of(self) == sweep(at, other.from, other.to)
}

// Returns the side of the edge's line that another edge is on, or none if it's on both.
fn Edge.side_of(self, other: Edge) -> Turn? {
  // `turn` is slow for a corner that the two share.
  if other.from == @to { return turn(@from, @to, other.to) }
  if other.to == @from { return turn(@from, @to, other.from) }

  (first, second) = (turn(@from, @to, other.from), turn(@from, @to, other.to))
  if first.is_opposite(second) { none } else if first is :straight { second } else { first }
}

// Where the walk is, compared with the end of the last stretch that it has in sight.
type Progress =
  // It's at that end.
  | advancing

  // It has doubled back in front of that stretch, which ends where the walk now is.
  | covering

  // It's out of sight until it crosses the ray through that end.
  | hidden(Pocket)

// The walk leaves a pocket going onward if it went in going back, and the other way around. It may
// first wind around the eye, so `laps` counts its crossings of the ray, less those the wrong way.
// If there's a far wall, the way out is in front of that edge.
data Pocket { exits_onward: Bool, far_wall: Edge? = none, laps: Int = 0 }

// Returns the stretches that a scaled point inside the cage can see, at most one for each edge.
fn stretches_in_sight(edges: [Edge], at: Point) -> List<Stretch> {
  claim lie_on_edges(result, edges.size)

  first = nearest_on_right(edges, at)
  eye = Eye { at, onward: sweep(at, edges[first].from, edges[first].to) }

  var seen: List<Stretch> = [Stretch { edge: first, from: edges[first].from, to: edges[first].to }]
  var progress = Progress.advancing, index = first
  for step in 0..edges.size {
    invariant lie_on_edges(seen, edges.size)
    invariant if progress is :hidden(pocket) { -step <= pocket.laps <= step }

    previous = edges[index]
    index = index_after(index, edges.size)
    edge = edges[index]
    is_onward = eye.turns_onward(edge.from, edge.to)
    end = seen[last_index(seen)].to

    match progress {
      :advancing if not is_onward and previous.hides(edge, at) => {
        progress = :hidden(Pocket { exits_onward: true })
        continue
      }
      :covering if is_onward and previous.hides(edge, at) => {
        progress = :hidden(Pocket { exits_onward: false })
        continue
      }
      :hidden(pocket) => {
        if eye.still_in(pocket, edge, is_onward, end) is some(rest) {
          progress = :hidden(rest)
          continue
        }
      }
      :advancing | :covering => {}
    }

    if is_onward {
      seen.push(Stretch { edge: index, from: end, to: edge.to })
      progress = :advancing
    } else {
      progress = eye.cover(edit seen, edges, edge)
    }
  }

  // The walk ends on the edge where it began, and only now knows where that comes into sight.
  closing = seen.pop() else panic("the first edge stays in sight")
  if seen.is_empty() or closing.edge != first { panic("the walk ends on its first edge") }
  seen[0].from = closing.from

  // These were only in sight because the eye was moved.
  seen.retain(stretch => turn(at, stretch.from, stretch.to) is not :straight)
  seen
}

fn last_index(seen: [Stretch]) -> Size {
  Size.of(seen.size - 1) else panic("the first edge stays in sight")
}

// Returns the edge that a ray to the right meets first.
fn nearest_on_right(edges: [Edge], at: Point) -> Size {
  var nearest: Size? = none
  for i, edge in edges {
    if not edge.is_right_of(at) { continue }
    if nearest is some(best) and edges[best].hides(edge, at) { continue }
    nearest = i
  }

  nearest else panic("the point is inside")
}

// Follows an edge that starts in a pocket, whose mouth is on the ray toward a corner. Returns none
// if the edge comes out.
fn Eye.still_in(self, pocket: Pocket, edge: Edge, is_onward: Bool, mouth: Point) -> Pocket? {
  proved require Int.min_value() < pocket.laps < Int.max_value()

  crosses_ray =
    @turns_onward(edge.from, mouth) == is_onward and @turns_onward(mouth, edge.to) == is_onward
  if not crosses_ray { return pocket }
  if is_onward != pocket.exits_onward { return Pocket { ..pocket, laps: pocket.laps - 1 } }

  is_walled_off = pocket.far_wall is some(wall) and wall.hides(edge, @at)
  if pocket.laps == 0 and not is_walled_off { return none }
  Pocket { ..pocket, laps: pocket.laps + 1 }
}

// Takes an edge that runs back, and cuts off the stretches that it passes in front of.
fn Eye.cover(self, edit seen: List<Stretch>, edges: [Edge], edge: Edge) -> Progress {
  proved require lie_on_edges(seen, edges.size)

  claim lie_on_edges(seen, edges.size)

  loop {
    decreases seen.size

    last = last_index(seen)
    if edges[seen[last].edge].hides(edge, @at) {
      return :hidden(Pocket { exits_onward: true, far_wall: edge })
    }

    if @turns_onward(seen[last].from, edge.to) {
      seen[last].to = edge.to
      return :covering
    }

    seen.truncate(last)
  }
}
