// A plain model of trimming, for the tests. It shares no code with weights.stet.

import math
import ./weights { Weight, WeightLimit }

pub fn plain_trim(weights: [Weight], limit: WeightLimit) -> List<Weight> {
  if weights.size <= limit { return copy weights }

  cutoff = max(weights.map(weight => weight.value).sorted().reversed()[limit], 0.0)
  lowered = weights.map(weight => Weight { ..weight, value: weight.value - cutoff })
  above = lowered.filter(weight => weight.value > 0.0)
  if above.is_empty() {
    tied = weights.filter(weight => weight.value == cutoff)
    return tied[..limit].map(weight => Weight { ..weight, value: 1.0 / F64(limit) })
  }

  total = math.sum_of(above, weight => weight.value)
  above.map(weight => Weight { ..weight, value: weight.value / total })
}

pub fn expect_same_weights(found: [Weight], expected: [Weight]) {
  expect found.map(weight => weight.corner) == expected.map(weight => weight.corner)
  for i, weight in found { expect weight.value.is_near(expected[i].value, 1e-15) }
}
