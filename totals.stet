// Turns the items that a sketch kept into a total.
//
// Given the cutoff, an item had a chance of min(1, weight / cutoff) of being kept. Dividing its
// weight by that chance gives max(weight, cutoff), and the sum of those is an unbiased estimate.

import ./priority { Priority, Weight }

// An exact total is an i128, since two weights can add up to more than an Int holds.
pub type Total = exact(i128) | estimated(Estimate)

// `sample_size` is how many kept items the estimate rests on. With only a few, it's rough, and so
// is its standard error.
pub data Estimate { weight: F64, standard_error: F64, sample_size: Int }

// An estimate that rests on fewer items than this says so when it's printed.
const small_sample_limit = 10

// The total as a float, for when it doesn't matter whether it's exact.
pub fn Total.value(self) -> F64 {
  match self {
    :exact(weight) => F64(weight)
    :estimated(estimate) => estimate.weight
  }
}

pub Total is Shown {
  fn text(self) -> Text {
    match self {
      :exact(weight) => "exactly {weight}"
      :estimated(Estimate { weight, standard_error, sample_size }) => {
        note = if sample_size < small_sample_limit { " (small sample: {sample_size})" } else { "" }
        "about {weight.to_fixed(0)} ± {standard_error.to_fixed(0)}{note}"
      }
    }
  }
}

// What an item weighs beyond some lesser weight, such as the one that it has in another stream.
// `beyond` is 0 if the item wasn't sampled at that weight.
pub data Excess { weight: Weight, beyond: Weight } where beyond < weight

// All that an estimate needs to know of its items. These are integers, so the order of the items
// can't affect the answer.
data Sums {
  sample_size: Int = 0,

  // The estimate is `heavy_weight`, plus the cutoff for each light item, plus the cutoff's gap to
  // the next whole weight for each excess that crosses it.
  heavy_weight: i128 = 0,
  light_count: Int = 0,
  crossing_count: Int = 0,

  // The variance over the cutoff is the cutoff for each light or crossing item, less this.
  light_weight: i128 = 0,
}

// This many items could have given these sums, so none of them overflows.
spec fn Sums.could_be_of(self, count: Int) -> Bool {
  0 <= @sample_size <= count
    and 0 <= @light_count
    and 0 <= @crossing_count
    and @light_count + @crossing_count <= count
    and 0 <= @heavy_weight <= count * Int.max_value()
    and -count * Int.max_value() <= @light_weight <= count * Int.max_value()
}

fn Sums.add(edit self, weight: Weight, cutoff: Priority) {
  @sample_size += 1
  if cutoff.is_reached_by(weight) {
    @heavy_weight += weight
  } else {
    // This adds cutoff * (cutoff - weight) to the variance.
    @light_weight += weight
    @light_count += 1
  }
}

// Adds max(weight, cutoff) - max(beyond, cutoff). Each of those is unbiased, so their difference is
// too, and it can't be negative.
fn Sums.add_excess(edit self, excess: Excess, cutoff: Priority) {
  if excess.beyond == 0 {
    @add(excess.weight, cutoff)
  } else if cutoff.is_reached_by(excess.beyond) {
    @sample_size += 1
    @heavy_weight += excess.weight - excess.beyond
  } else if excess.weight >= cutoff.next_weight() {
    // This adds cutoff * (cutoff - beyond) to the variance. Subtracting the cutoff as a float could
    // leave less than 0.
    @sample_size += 1
    @heavy_weight += excess.weight - cutoff.next_weight()
    @light_weight += excess.beyond
    @crossing_count += 1
  } else {
    // The two cancel out, but add cutoff * (weight - beyond) to the variance.
    @light_weight -= excess.weight - excess.beyond
  }
}

fn Sums.estimate(self, cutoff: Priority) -> Estimate {
  threshold = cutoff.value()
  gaps = F64(@crossing_count) * cutoff.gap_to_next_weight()

  // The last term allows for one item that was missed, since a condition that matched nothing would
  // otherwise look certain to be 0.
  scaled_weight = F64(@light_count + @crossing_count) * threshold
  variance = threshold * (scaled_weight - F64(@light_weight) + threshold)

  Estimate {
    weight: F64(@heavy_weight) + gaps + F64(@light_count) * threshold,
    standard_error: variance.sqrt(),
    sample_size: @sample_size,
  }
}

// Adds up the weights of kept items. With no cutoff, nothing was left out.
pub fn total_of(weights: [Weight], cutoff: Priority?) -> Total {
  claim (result is :exact(_)) == (cutoff is none)
  claim if result is :exact(total) { total == weights.sum() }

  if cutoff is some(priority) {
    var sums = Sums {}
    for weight in weights { sums.add(weight, priority) }

    return :estimated(sums.estimate(priority))
  }

  var sum: i128 = 0
  for weight in weights { sum += weight }
  :exact(sum)
}

// The same, for just a part of each item's weight.
pub fn total_of_excesses(excesses: [Excess], cutoff: Priority?) -> Total {
  claim (result is :exact(_)) == (cutoff is none)
  claim if result is :exact(total) {
    total == excesses.sum(excess => excess.weight - excess.beyond)
  }

  claim if result is :estimated(estimate) { 0 <= estimate.sample_size <= excesses.size }

  if cutoff is some(priority) {
    var sums = Sums {}
    for at, excess in excesses {
      invariant sums.could_be_of(at)

      sums.add_excess(excess, priority)
    }

    return :estimated(sums.estimate(priority))
  }

  total_of(excesses.map(excess => excess.weight - excess.beyond), none)
}
