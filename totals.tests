test "an estimate and its standard error, worked out by hand" {
  // This is a weight of 10 over a draw of one quarter.
  cutoff = Priority { hash: 0, weight: 10, noise: (1 << 62) - 1 }

  // The last two count as 40 each, and the variance is 40 * 20 + 40 * 30 + 40 * 40.
  expect total_of([100, 40, 20, 10], cutoff)
    == :estimated(Estimate { weight: 220.0, standard_error: 60.0, sample_size: 4 })

  // With nothing in the sample, all that's left is the allowance for one missed item.
  expect total_of([], cutoff)
    == :estimated(Estimate { weight: 0.0, standard_error: 40.0, sample_size: 0 })
}
