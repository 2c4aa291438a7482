// The shares that a cage's corners have in a point, and how to make do with fewer of them.

pub data Weight { corner: Size, value: F64 }

// Whether each weight is for one of that many corners.
pub spec fn names_corners(weights: [Weight], count: Int) -> Bool {
  every weight in weights { weight.corner < count }
}

// Whether the weights are in order of corner, with no corner repeated.
pub spec fn is_in_order(weights: [Weight]) -> Bool {
  every j in 0..weights.size {
    every i in 0..j { weights[i].corner < weights[j].corner }
  }
}

spec fn has_no_repeats(weights: [Weight]) -> Bool {
  every j in 0..weights.size {
    every i in 0..j { weights[i].corner != weights[j].corner }
  }
}

pub spec fn are_finite(weights: [Weight]) -> Bool {
  every weight in weights { weight.value.is_finite() }
}

pub spec fn are_positive(weights: [Weight]) -> Bool {
  every weight in weights { weight.value > 0.0 }
}

pub spec fn has_no_negative(weights: [Weight]) -> Bool {
  every weight in weights { weight.value >= 0.0 }
}

// The most weights that a point may have.
pub type WeightLimit = Int where it >= 1

// A weight that's at or below the floor is dropped. But a floor of 0 drops nothing.
pub type Floor = F64 where 0.0 <= it < 1.0

// Whether the right corners were kept, for a limit and a floor.
pub spec fn is_trimmed_from(kept: [Weight], whole: [Weight], limit: Int, floor: F64) -> Bool {
  kept.size <= limit
    and if floor == 0.0 {
      keeps_largest(kept, whole, limit)
    } else {
      keeps_above_floor(kept, whole, limit, floor)
    }
}

spec fn has_corner(weights: [Weight], corner: Int) -> Bool {
  any weight in weights { weight.corner == corner }
}

spec fn adds_no_corner(kept: [Weight], whole: [Weight]) -> Bool {
  every weight in kept { has_corner(whole, weight.corner) }
}

spec fn count_at_least(weights: [Weight], value: F64) -> Int {
  weights.count(weight => weight.value >= value)
}

// Whether a weight is positive, and is among the largest few however ties are broken.
spec fn makes_the_cut(weight: Weight, whole: [Weight], limit: Int) -> Bool {
  weight.value > 0.0 and count_at_least(whole, weight.value) <= limit
}

// Whether just the weights that make the cut were kept. If none does, as when the largest all tie,
// the limit is filled anyway. In neither case was a weight dropped for a smaller one.
spec fn keeps_largest(kept: [Weight], whole: [Weight], limit: Int) -> Bool {
  if whole.size <= limit { return identical(kept, whole) }

  is_right_cut = if any weight in whole { makes_the_cut(weight, whole, limit) } {
    every weight in whole {
      has_corner(kept, weight.corner) == makes_the_cut(weight, whole, limit)
    }
  } else {
    kept.size == limit
  }

  is_right_cut and drops_no_larger(kept, whole)
}

spec fn drops_no_larger(kept: [Weight], whole: [Weight]) -> Bool {
  every a in whole {
    every b in whole {
      if has_corner(kept, a.corner) and not has_corner(kept, b.corner) { a.value >= b.value }
    }
  }
}

// Whether just the weights that pass both the limit and a floor above 0 were kept. If none is above
// the floor, one of the largest is kept anyway.
spec fn keeps_above_floor(kept: [Weight], whole: [Weight], limit: Int, floor: F64) -> Bool {
  above = count_above(whole, floor)
  if above == 0 {
    return kept.size == min(whole.size, 1) and drops_no_larger(kept, whole)
  }

  if above > limit {
    return keeps_largest(kept, whole, limit) and keeps_none_below(kept, whole, floor)
  }

  every weight in whole { has_corner(kept, weight.corner) == (weight.value > floor) }
}

spec fn count_above(weights: [Weight], floor: F64) -> Int {
  weights.count(weight => weight.value > floor)
}

spec fn keeps_none_below(kept: [Weight], whole: [Weight], floor: F64) -> Bool {
  every weight in whole {
    if has_corner(kept, weight.corner) { weight.value > floor }
  }
}

// A corner that's above the floor is kept with the floor exactly when it's kept without it.
pub proof fn floor_costs_nothing_above_it(whole: List<Weight>, limit: WeightLimit, floor: Floor) {
  require is_in_order(whole), are_finite(whole)

  claim if trim(whole, limit, floor) returns floored and trim(whole, limit, 0.0) returns unfloored {
    every weight in whole {
      if weight.value > floor {
        has_corner(floored.weights, weight.corner) == has_corner(unfloored.weights, weight.corner)
      }
    }
  }
}

// The strength is what the kept weights added up to before they were rescaled, up to 1.
// So it fades to 0 as the largest weights come to tie. It's 1 if nothing was trimmed.
pub data Trimmed { weights: List<Weight>, strength: F64 }

// Whether there are too many weights, or the floor drops or fades one.
pub fn needs_trimming(weights: [Weight], limit: WeightLimit, floor: Floor) -> Bool {
  weights.size > limit
    or (floor > 0.0 and weights.any(weight => weight.value - floor < fade_width(floor)))
}

// How far above the floor a weight is still faded. Fading ends at twice the floor, or at 1 if
// that's less, so that a point on a corner keeps its full strength.
fn fade_width(floor: Floor) -> F64 { min(floor, 1.0 - floor) }

// Cuts weights that add up to 1 down to those that pass the limit and the floor, which are positive
// and still add up to 1. The result is in order of corner, and is never cut down to nothing.
pub fn trim(take weights: List<Weight>, limit: WeightLimit, floor: Floor = 0.0) -> Trimmed {
  proved require is_in_order(weights), are_finite(weights)

  claim result.weights.size <= limit and is_in_order(result.weights) and are_finite(result.weights)
  claim adds_no_corner(result.weights, old weights)
  claim result.weights.is_empty() == (old weights).is_empty()
  claim result.weights.size <= (old weights).size
  claim is_trimmed_from(result.weights, old weights, limit, floor)
  claim if floor > 0.0 or has_no_negative(old weights) { has_no_negative(result.weights) }
  claim 0.0 <= result.strength <= 1.0
  claim if not needs_trimming(old weights, limit, floor) {
    identical(result.weights, old weights) and result.strength == 1.0
  }

  if not needs_trimming(weights, limit, floor) { return Trimmed { weights, strength: 1.0 } }

  // If the limit drops a weight that's above the floor, the floor has nothing left to do.
  if floor == 0.0 or weights.count(weight => weight.value > floor) > limit {
    return trim_to_limit(weights, limit)
  }

  trim_to_floor(weights, limit, floor)
}

// Keeps the weights that are above the floor, which all fit within the limit. If there are none, it
// keeps the largest.
fn trim_to_floor(weights: [Weight], limit: WeightLimit, floor: Floor) -> Trimmed {
  proved require is_in_order(weights), are_finite(weights), weights.size > 0
  proved require floor > 0.0, count_above(weights, floor) <= limit

  claim 1 <= result.weights.size <= min(weights.size, limit)
  claim is_in_order(result.weights) and are_finite(result.weights)
  claim adds_no_corner(result.weights, weights)
  claim keeps_above_floor(result.weights, weights, limit, floor)
  claim has_no_negative(result.weights)
  claim 0.0 <= result.strength <= 1.0

  var kept = weights.filter(weight => weight.value > floor)
  if kept.is_empty() {
    only = Weight { corner: largest(weights, 1)[0].corner, value: 1.0 }
    return Trimmed { weights: [only], strength: 0.0 }
  }

  // The limit still lowers the weights, or the drawing would tear where it takes over.
  cutoff = if weights.size > limit { cutoff_of(largest(weights, limit + 1)) } else { 0.0 }

  prove 0.0 <= cutoff <= floor
  prove every weight in kept { weight.value > floor }
  prove every weight in kept { weight.value - cutoff >= 0.0 }
  for edit weight in kept {
    weight.value = min(weight.value - cutoff, ramp(weight.value, floor))
  }

  prove has_no_negative(kept)
  rescaled(kept)
}

// The most that a weight may count for, so that it fades to 0 at the floor and nothing tears there.
// It's a straight line, which catches up with the weight where fading ends.
fn ramp(value: F64, floor: Floor) -> F64 {
  proved require floor > 0.0

  claim if value > floor { result > 0.0 }

  width = fade_width(floor)
  (value - floor) / (width / (floor + width))
}

// Keeps the largest few weights.
fn trim_to_limit(weights: [Weight], limit: WeightLimit) -> Trimmed {
  proved require is_in_order(weights), are_finite(weights), weights.size > limit

  claim result.weights.size <= limit and is_in_order(result.weights) and are_finite(result.weights)
  claim adds_no_corner(result.weights, weights)
  claim not result.weights.is_empty() and keeps_largest(result.weights, weights, limit)
  claim every weight in weights {
    if has_corner(result.weights, weight.corner) and count_above(weights, 0.0) > 0 {
      count_above(weights, weight.value) <= limit
    }
  }

  claim if has_no_negative(weights) or count_above(weights, 0.0) > 0 {
    has_no_negative(result.weights)
  }

  claim 0.0 <= result.strength <= 1.0

  var kept = largest(weights, limit + 1)
  cutoff = cutoff_of(kept)

  // A weight is above the cutoff exactly when it's positive and at most limit are as large.
  prove every weight in weights {
    makes_the_cut(weight, weights, limit) == (weight.value > cutoff)
  }

  // A corner appears once, so a kept corner's weight is the one that was given for it.
  prove every weight in weights {
    every k in 0..limit {
      if kept[k].corner == weight.corner {
        identical(kept[k], weight)
          and weight.value >= kept[limit].value
          and weight.value <= kept[0].value
      }
    }
  }

  // A weight that makes the cut has at most limit above it.
  prove every weight in weights {
    count_above(weights, weight.value) <= count_at_least(weights, weight.value)
  }

  prove every weight in weights { weight.value <= kept[0].value }

  // Any other that's kept ties for the largest, and so has none above it.
  prove every weight in weights {
    if weight.value >= kept[0].value { count_above(weights, weight.value) == 0 }
  }

  // If the largest all tie, lowering would leave nothing. So they stay, but with no strength.
  is_tied = kept[0].value <= cutoff
  kept.truncate(limit)
  if not is_tied {
    kept.retain(weight => weight.value > cutoff)
    for edit weight in kept { weight.value -= cutoff }
    prove has_no_negative(kept)
  }

  prove if not is_tied {
    every weight in weights { has_corner(kept, weight.corner) == (weight.value > cutoff) }
  }

  // Scaling and sorting don't change which corners were chosen.
  spec chosen = kept
  var trimmed = rescaled(kept)
  trimmed.weights.sort_by(weight => weight.corner)
  prove every weight in weights {
    has_corner(trimmed.weights, weight.corner) == has_corner(chosen, weight.corner)
  }

  if is_tied { trimmed.strength = 0.0 }
  trimmed
}

// Takes the largest weights in order, down to the first that a limit drops, and returns how much to
// lower the others by. That makes each fade to 0 before another takes its place. Without it, a
// drawing tears along each line where the choice changes.
fn cutoff_of(ranked: [Weight]) -> F64 {
  proved require ranked.size > 0

  max(ranked[ranked.size - 1].value, 0.0)
}

// Scales lowered weights back up to a total of 1. What they added up to becomes the strength.
fn rescaled(take lowered: List<Weight>) -> Trimmed {
  var total = 0.0
  for weight in lowered { total += weight.value }
  normalize(edit lowered)

  // A binding keeps this list, along with any spare room in it.
  lowered.shrink_to_fit()
  Trimmed { weights: lowered, strength: min(total, 1.0) }
}

spec fn is_largest_first(weights: [Weight]) -> Bool {
  every j in 0..weights.size {
    every i in 0..j { weights[i].value >= weights[j].value }
  }
}

// Whether the best are that many of the largest weights, largest first.
spec fn are_largest(best: [Weight], weights: [Weight], count: Int) -> Bool {
  best.size == count >= 1
    and has_no_repeats(best)
    and is_largest_first(best)
    and best.all(kept => weights.any(other => identical(other, kept)))
    and weights.all(other => has_corner(best, other.corner) or other.value <= best[count - 1].value)
    and every value: F64 {
      count_at_least(best, value) == min(count, count_at_least(weights, value))
    }
}

// Returns the largest weights, largest first. A tie goes to the one that's listed first.
fn largest(weights: [Weight], count: Size) -> List<Weight> {
  require 1 <= count <= weights.size

  proved require is_in_order(weights), are_finite(weights)

  claim are_largest(result, weights, count)

  if count <= most_to_insert(weights.size) {
    largest_by_inserting(weights, count)
  } else {
    largest_by_sorting(weights, count)
  }
}

// Each insertion may move all the best so far, so beyond this many, sorting is quicker. The numbers
// only affect speed. When 1,000 to 10,000 weights in no order are timed, the two ways break even at
// about a sixteenth of them. In a smooth cage far more weights are inserted, so 500 caps what
// each can cost. The first 16 keep the usual small limits from copying a whole row.
fn most_to_insert(weight_count: Size) -> Size { min(16 + weight_count / 16, 500) }

fn largest_by_sorting(weights: [Weight], count: Size) -> List<Weight> {
  proved require 1 <= count <= weights.size, is_in_order(weights), are_finite(weights)

  claim are_largest(result, weights, count)

  var ranked = copy weights
  ranked.sort_with((a, b) => a.value > b.value)
  ranked.truncate(count)
  ranked
}

fn largest_by_inserting(weights: [Weight], count: Size) -> List<Weight> {
  proved require 1 <= count <= weights.size, is_in_order(weights), are_finite(weights)

  claim are_largest(result, weights, count)

  var best = List<Weight>()
  best.reserve(count)
  for seen, weight in weights {
    invariant best.size == min(seen, count) and has_no_repeats(best)
    invariant is_largest_first(best)
    invariant every kept in best {
      any other in weights[..seen] { identical(other, kept) }
    }

    invariant every other in weights[..seen] {
      has_corner(best, other.corner)
        or (best.size == count and other.value <= best[count - 1].value)
    }

    invariant every value: F64 {
      count_at_least(best, value) == min(count, count_at_least(weights[..seen], value))
    }

    if best.size == count {
      if weight.value <= best[count - 1].value { continue }
      best.truncate(count - 1)
    }

    best.insert(best.partition_point(other => other.value >= weight.value), weight)
  }

  best
}

// Scales weights so that they add up to 1.
pub fn normalize(edit weights: [Weight]) {
  claim every i, weight in weights { weight.corner == (old weights)[i].corner }
  claim are_finite(weights)
  claim every i, weight in weights {
    if (old weights)[i].value == 0.0 { weight.value == 0.0 }
  }

  claim if has_no_negative(old weights) { has_no_negative(weights) }

  var total = 0.0
  for weight in weights {
    invariant if has_no_negative(weights) { total > 0.0 or identical(total, 0.0) }

    total += weight.value
  }

  for edit weight in weights { weight.value /= total }

  // A cage's tolerance keeps the total well away from 0, but that isn't proved.
  if not weights.all(weight => weight.value.is_finite()) { panic("a weight isn't finite") }
}
