// Turns a sample into a total. Sketches and the answers of comparisons are both totaled here.
//
// Given the cutoff, an item had a chance of min(1, weight / cutoff) of being kept. Dividing its
// weight by that chance gives max(weight, cutoff), and the sum of those is an unbiased estimate.

part proofs/totals

import ./priority { Priority, Weight }

// An exact total is an i128, since two weights can add up to more than an Int holds.
pub type Total = exact(i128) | estimated(Estimate)

// `sample_size` is how many kept items the estimate rests on. With only a few, it's rough, and so
// is its standard error.
pub data Estimate { weight: F64, standard_error: F64, sample_size: Int }

// An estimate that rests on fewer items than this says so when it's printed.
const small_sample_limit = 10

// The total as a float, for when it doesn't matter whether it's exact.
pub fn Total.value(self) -> F64 {
  match self {
    :exact(weight) => F64(weight)
    :estimated(estimate) => estimate.weight
  }
}

pub Total is Shown {
  fn text(self) -> Text {
    match self {
      :exact(weight) => "exactly {weight}"
      :estimated(Estimate { weight, standard_error, sample_size }) => {
        note = if sample_size < small_sample_limit { " (small sample: {sample_size})" } else { "" }
        "about {weight.to_fixed(0)} ± {standard_error.to_fixed(0)}{note}"
      }
    }
  }
}

// What an item counts for, which is its weight beyond some lesser one. In a comparison that may be
// its sampled weight on the other side. In a sketch, `beyond` is always 0.
pub data Excess { weight: Weight, beyond: Weight } where beyond == 0 or beyond < weight

// The total of the items that count. With no cutoff, nothing was left out, so it's exact.
// `nearly_all_count` only picks the faster way to an estimate, and never changes the answer.
pub fn total_of<Item: Copy>(
  items: Map<u64, Item>,
  cutoff: Priority?,
  counts: fn(Item) -> Bool,
  excess_of: fn(Item) -> Excess,
  nearly_all_count: Bool = false,
) -> Total {
  claim (result is :exact(_)) == (cutoff is none)
  claim if result is :exact(total) { total == sum_where(items.values(), counts, excess_of) }
  claim if result is :estimated(estimate) {
    0 <= estimate.sample_size <= items.values().count(counts)
  }

  var sums = Sums {}
  if cutoff is none {
    for at in 0..items.size {
      invariant sums.heavy_weight == sum_where(items.values()[..at], counts, excess_of)

      if counts(items.value_at(at)) { sums.add_heavy(excess_of(items.value_at(at))) }
    }
  } else if nearly_all_count {
    for at in 0..items.size {
      invariant sums.could_be_of(items.values()[..at].count(counts))

      if counts(items.value_at(at)) { sums.add(excess_of(items.value_at(at)), cutoff) }
    }
  } else {
    // A loop that only picks items needs no branch for a simple condition. Scaling in it too would
    // take twice as long for one that's hard to predict.
    var excesses = List<Excess>()
    excesses.reserve(items.size)
    for at in 0..items.size {
      invariant excesses.size == items.values()[..at].count(counts)

      if counts(items.value_at(at)) { excesses.push(excess_of(items.value_at(at))) }
    }

    for at, excess in excesses {
      invariant sums.could_be_of(at)

      sums.add(excess, cutoff)
    }
  }

  sums.total(cutoff)
}

// The same for each group that adds anything, in ascending order of group.
pub fn totals_of_groups<Item: Copy, Group: Key + Ordered + Copy + Owned>(
  items: Map<u64, Item>,
  cutoff: Priority?,
  counts: fn(Item) -> Bool,
  excess_of: fn(Item) -> Excess,
  group_of: fn(Item) -> Group,
) -> Map<Group, Total> {
  claim every _, total in result { (total is :exact(_)) == (cutoff is none) }
  claim every group, _ in result {
    any item in items.values() { group_of(item) == group }
  }

  claim if cutoff is none {
    every item in items.values() { not counts(item) or result.has(group_of(item)) }
  }

  claim every group, total in result {
    if total is :exact(weight) {
      weight
        == sum_where(items.values(), item => counts(item) and group_of(item) == group, excess_of)
    }
  }

  var sums = Map<Group, Sums>()
  for at in 0..items.size {
    invariant every _, each in sums {
      each.could_be_of(at) and (cutoff is not none or each.sample_size > 0)
    }

    invariant every group, _ in sums {
      any item in items.values()[..at] { group_of(item) == group }
    }

    invariant every item in items.values()[..at] { not counts(item) or sums.has(group_of(item)) }

    invariant if cutoff is none {
      every group: Group {
        (sums.get(group)?.heavy_weight else 0) == sum_where(
          items.values()[..at],
          item => counts(item) and group_of(item) == group,
          excess_of,
        )
      }
    }

    item = items.value_at(at)
    if counts(item) {
      sums.get_or_insert(group_of(item), Sums {}).add(excess_of(item), cutoff)
    }
  }

  // An item that's sampled at two weights below the cutoff adds only to the standard error.
  sums.retain((_, each) => each.sample_size > 0)

  // Sorting keeps the order of arrival from showing in the result.
  Map.of(sums.keys().sorted(), group => (group, sums[group].total(cutoff)))
}

// All that a total needs to know of its items. These are integers, so the order of the items
// can't affect the answer.
data Sums {
  sample_size: Int = 0,

  // The estimate is `heavy_weight`, plus the cutoff for each light item, plus the cutoff's gap to
  // the next whole weight for each excess that crosses it. With no cutoff, every item is heavy.
  heavy_weight: i128 = 0,
  light_count: Int = 0,
  crossing_count: Int = 0,

  // The variance over the cutoff is the cutoff for each light or crossing item, less this.
  light_weight: i128 = 0,
}

// Adds max(weight, cutoff), less max(beyond, cutoff) unless `beyond` is 0. Each of those is
// unbiased, so their difference is too, and it can't be negative. Without `inline`, a total takes
// about twice as long.
inline fn Sums.add(edit self, excess: Excess, cutoff: Priority?) {
  lowest = cutoff else return @add_heavy(excess)

  if excess.beyond == 0 {
    if lowest.is_reached_by(excess.weight) { return @add_heavy(excess) }

    // This adds cutoff * (cutoff - weight) to the variance.
    @sample_size += 1
    @light_weight += excess.weight
    @light_count += 1
  } else if lowest.is_reached_by(excess.beyond) {
    @add_heavy(excess)
  } else if excess.weight >= lowest.next_weight() {
    // This adds cutoff * (cutoff - beyond) to the variance. Subtracting the cutoff as a float could
    // leave less than 0.
    @sample_size += 1
    @heavy_weight += excess.weight - lowest.next_weight()
    @light_weight += excess.beyond
    @crossing_count += 1
  } else {
    // The two cancel out, but add cutoff * (weight - beyond) to the variance.
    @light_weight -= excess.weight - excess.beyond
  }
}

// An item that was sure to be sampled needs no scaling, and adds nothing to the variance.
fn Sums.add_heavy(edit self, excess: Excess) {
  @sample_size += 1
  @heavy_weight += excess.weight - excess.beyond
}

fn Sums.total(self, cutoff: Priority?) -> Total {
  if cutoff is some(lowest) { :estimated(@estimate(lowest)) } else { :exact(@heavy_weight) }
}

fn Sums.estimate(self, cutoff: Priority) -> Estimate {
  threshold = cutoff.value()
  gaps = F64(@crossing_count) * cutoff.gap_to_next_weight()

  // The last term allows for one item that was missed, since a condition that matched nothing would
  // otherwise look certain to be 0.
  scaled_weight = F64(@light_count + @crossing_count) * threshold
  variance = threshold * (scaled_weight - F64(@light_weight) + threshold)

  Estimate {
    weight: F64(@heavy_weight) + gaps + F64(@light_count) * threshold,
    standard_error: variance.sqrt(),
    sample_size: @sample_size,
  }
}
