// Turns the items that a sketch kept into a total.
//
// Given the cutoff, an item had a chance of min(1, weight / cutoff) of being kept. Dividing its
// weight by that chance gives max(weight, cutoff), and the sum of those is an unbiased estimate.

import ./priority { Priority, Weight }

// An exact total is an i128, since two weights can add up to more than an Int holds.
pub type Total = exact(i128) | estimated(Estimate)

// `sample_size` is how many kept items the estimate rests on. With only a few, it's rough.
pub data Estimate { weight: F64, standard_error: F64, sample_size: Int }

// The total as a float, for when it doesn't matter whether it's exact.
pub fn Total.value(self) -> F64 {
  match self {
    :exact(weight) => F64(weight)
    :estimated(estimate) => estimate.weight
  }
}

pub Total is Shown {
  fn text(self) -> Text {
    match self {
      :exact(weight) => "exactly {weight}"
      :estimated(estimate) =>
        "about {estimate.weight.to_fixed(0)} ± {estimate.standard_error.to_fixed(0)}"
    }
  }
}

// Estimates what the kept items with these weights stand for. All of the sums are of integers, so
// the order of the weights can't affect the answer.
fn estimate(weights: [Weight], cutoff: Priority) -> Estimate {
  var heavy_weight: i128 = 0, light_weight: i128 = 0, light_count = 0
  for weight in weights {
    if cutoff.is_reached_by(weight) {
      heavy_weight += weight
    } else {
      light_weight += weight
      light_count += 1
    }
  }

  threshold = cutoff.value()
  scaled_weight = F64(light_count) * threshold

  // Each light item adds threshold * (threshold - weight). The last term allows for one item that
  // was missed, since a condition that matched nothing would otherwise look certain to be 0.
  variance = threshold * (scaled_weight - F64(light_weight) + threshold)

  Estimate {
    weight: F64(heavy_weight) + scaled_weight,
    standard_error: variance.sqrt(),
    sample_size: weights.size,
  }
}

// Adds up the weights of kept items. With no cutoff, nothing was left out.
pub fn total_of(weights: [Weight], cutoff: Priority?) -> Total {
  claim (result is :exact(_)) == (cutoff is none)
  claim if result is :exact(total) { total == weights.sum() }

  if cutoff is some(priority) { return :estimated(estimate(weights, priority)) }

  var sum: i128 = 0
  for weight in weights { sum += weight }
  :exact(sum)
}
