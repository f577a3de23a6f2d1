fn total_of_list(excesses: [Excess], cutoff: Priority?) -> Total {
  var items = Map<u64, Excess>()
  for at, excess in excesses { items[u64(at)] = excess }
  total = total_of(items, cutoff, _ => true, excess => excess)
  expect total_of(items, cutoff, _ => true, excess => excess, nearly_all_count: true) == total
  total
}

test "an estimate and its standard error, worked out by hand" {
  // This is a weight of 10 over a draw of one quarter.
  cutoff = Priority { hash: 0, weight: 10, noise: (1 << 62) - 1 }

  // The last two count as 40 each, and the variance is 40 * 20 + 40 * 30 + 40 * 40.
  weights = [100, 40, 20, 10]
  expect total_of_list(weights.map(weight => Excess { weight, beyond: 0 }), cutoff)
    == :estimated(Estimate { weight: 220.0, standard_error: 60.0, sample_size: 4 })

  // With nothing in the sample, all that's left is the allowance for one missed item.
  expect total_of_list([], cutoff)
    == :estimated(Estimate { weight: 0.0, standard_error: 40.0, sample_size: 0 })
}

test "each kind of excess, worked out by hand" {
  // This is 40 again.
  cutoff = Priority { hash: 0, weight: 10, noise: (1 << 62) - 1 }

  // Each row ends with what the item adds to the estimate, and to the variance.
  (weight, beyond, added, variance) = each(
    (100, 0, 100, 0),
    (30, 0, 40, 40 * 10),
    (100, 70, 30, 0),
    (100, 40, 60, 0),
    (100, 25, 60, 40 * 15),
    (40, 25, 0, 40 * 15),
    (30, 25, 0, 40 * 5),
  )

  expect total_of_list([Excess { weight, beyond }], cutoff) == :estimated(Estimate {
    weight: F64(added),
    standard_error: F64(variance + 40 * 40).sqrt(),
    sample_size: if added > 0 { 1 } else { 0 },
  })

  expect total_of_list([Excess { weight, beyond }], none) == :exact(weight - beyond)
}

test "a weight that's just over a huge cutoff adds just that much" {
  // This is 2^62 - 4/3, which a float can't tell from 2^62.
  cutoff = Priority { hash: 0, weight: (3 << 60) - 1, noise: (3 << 62) - 1 }
  total = total_of_list([Excess { weight: (1 << 62) - 1, beyond: 1 << 61 }], cutoff)
  expect total.value() == 1.0 / 3.0
}

test "an estimate is above 0 just when it has a sample" (excesses: List<Excess>, cutoff: Priority) {
  if cutoff.weight > 0 {
    expect total_of_list(excesses, cutoff) is :estimated(estimate)
      and estimate.weight >= 0.0
      and (estimate.weight > 0.0) == (estimate.sample_size > 0)
      and estimate.standard_error > 0.0
  }
}
