// The shares that a cage's corners have in a point, and how to make do with fewer of them.

pub data Weight { corner: Size, value: F64 }

// Whether each weight is for one of that many corners.
pub spec fn names_corners(weights: [Weight], count: Int) -> Bool {
  every weight in weights { weight.corner < count }
}

// Whether the weights are in order of corner, with no corner repeated.
pub spec fn is_in_order(weights: [Weight]) -> Bool {
  every j in 0..weights.size {
    every i in 0..j { weights[i].corner < weights[j].corner }
  }
}

spec fn has_no_repeats(weights: [Weight]) -> Bool {
  every j in 0..weights.size {
    every i in 0..j { weights[i].corner != weights[j].corner }
  }
}

pub spec fn are_finite(weights: [Weight]) -> Bool {
  every weight in weights { weight.value.is_finite() }
}

// The most weights that a point may have.
pub type WeightLimit = Int where it >= 1

// Cuts weights that add up to 1 down to the largest few, which are positive and still add up to 1.
// A list that's within the limit is left as it is. The result is in order of corner.
pub fn trim(take weights: List<Weight>, limit: WeightLimit) -> List<Weight> {
  proved require is_in_order(weights), are_finite(weights)

  claim result.size <= limit and is_in_order(result) and are_finite(result)
  claim every weight in result {
    any other in old weights { other.corner == weight.corner }
  }

  claim result.is_empty() == (old weights).is_empty()
  claim if (old weights).size <= limit { identical(result, old weights) }

  if weights.size <= limit { return weights }

  var kept = largest(weights, limit + 1)
  cutoff = max(kept[limit].value, 0.0)
  kept.truncate(limit)

  // Lowering each weight by the largest that was dropped makes it fade to 0 before another takes
  // its place. Without that, a drawing tears along each line where the choice changes.
  if kept[0].value > cutoff {
    kept.retain(weight => weight.value > cutoff)
    for edit weight in kept { weight.value -= cutoff }
  }

  normalize(edit kept)
  kept.sort_by(weight => weight.corner)
  kept
}

// Returns the largest weights, largest first. A tie goes to the one that's listed first.
fn largest(weights: [Weight], count: Size) -> List<Weight> {
  require 1 <= count <= weights.size

  proved require is_in_order(weights)

  claim result.size == count and has_no_repeats(result)
  claim every weight in result {
    any other in weights { other.corner == weight.corner }
  }

  var best = List<Weight>()
  best.reserve(count)
  for seen, weight in weights {
    invariant best.size == min(seen, count) and has_no_repeats(best)
    invariant every kept in best {
      any other in weights[..seen] { other.corner == kept.corner }
    }

    if best.size == count {
      if weight.value <= best[count - 1].value { continue }
      best.truncate(count - 1)
    }

    best.insert(best.partition_point(other => other.value >= weight.value), weight)
  }

  best
}

// Scales weights so that they add up to 1.
pub fn normalize(edit weights: [Weight]) {
  claim every i, weight in weights { weight.corner == (old weights)[i].corner }
  claim are_finite(weights)

  var total = 0.0
  for weight in weights { total += weight.value }
  for edit weight in weights { weight.value /= total }

  // A cage's tolerance keeps the total well away from 0, but that isn't proved.
  if not weights.all(weight => weight.value.is_finite()) { panic("a weight isn't finite") }
}
