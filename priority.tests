const last_noise: u64 = 0xffff_ffff_ffff_ffff

test "a priority is the weight divided by the draw" {
  expect Priority { hash: 0, weight: 10, noise: last_noise }.value() == 10.0
  expect Priority { hash: 0, weight: 10, noise: last_noise / 4 }.value() == 40.0
}

test "of two different items, exactly one is below the other" (a: Priority, b: Priority) {
  if a.hash != b.hash { expect is_below(a, b) != is_below(b, a) }
}

test "the order agrees with the values" (a: Priority, b: Priority) {
  if a.value() < b.value() * 0.999_999 { expect is_below(a, b) }
}

test "equal fractions go by hash" {
  half = Priority { hash: 1, weight: 3, noise: 5 }
  expect is_below(half, Priority { hash: 2, weight: 6, noise: 11 })
  expect not is_below(half, Priority { hash: 0, weight: 6, noise: 11 })
}

test "the greatest weights are told apart, though floats can't" {
  heaviest = Priority { hash: 0, weight: Int.max_value(), noise: last_noise }
  expect is_below(Priority { ..heaviest, hash: 1, weight: Int.max_value() - 1 }, heaviest)
}

// These come from a separate implementation of SplitMix64.
test "an item's noise is the same in every release" {
  expect noise_for(0, 0) == 0x4821_8226_ff3c_d4bf
  expect noise_for(12345, 7) == 0x149_7277_65b6_e0ba
  expect noise_for(u64.max_value(), u64.max_value()) == 0x4650_bc0e_b331_2e23
}
