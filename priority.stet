// The order in which a sketch prefers items, as in priority sampling (Duffield, Lund and Thorup,
// 2007). An item's priority is its weight divided by a number in (0, 1] that looks random, but
// depends only on its hash and the sketch's seed.

import splitmix

// A draw stands for the fraction draw / draw_count.
const draw_count: i128 = 1 << 64

pub type Weight = Int where it >= 0

// The fraction is never worked out to compare two priorities, so no rounding can affect the order.
// The item's draw is `noise` + 1.
pub data Priority { hash: u64, weight: Weight, noise: u64 }

pub fn Priority.of(hash: u64, weight: Weight, seed: u64) -> Priority {
  Priority { hash, weight, noise: noise_for(hash, seed) }
}

// Scrambles a hash, since callers may pass row numbers or other ids that are far from uniform.
// Changing this would stop saved sketches from merging correctly with new ones.
pub fn noise_for(hash: u64, seed: u64) -> u64 {
  splitmix.mix(splitmix.mix(hash +% splitmix.increment) ^ seed)
}

fn Priority.draw(self) -> i128 { i128(@noise) + 1 }

// Ties go by hash, so that the order of arrival never decides between two items.
pub fn is_below(a: Priority, b: Priority) -> Bool {
  left = i128(a.weight) * b.draw()
  right = i128(b.weight) * a.draw()
  left < right or (left == right and a.hash < b.hash)
}

// The priority as a number, in the units of a weight.
pub fn Priority.value(self) -> F64 { F64(@weight) * (F64(draw_count) / F64(@draw())) }

// Whether an item of this weight would have at least this priority, whatever its draw.
pub fn Priority.is_reached_by(self, weight: Weight) -> Bool {
  i128(weight) * @draw() >= i128(@weight) * draw_count
}

// The least whole weight that's more than the priority's value.
pub fn Priority.next_weight(self) -> i128 { i128(@weight) * draw_count / @draw() + 1 }

// How much more it is, which is at most 1.
pub fn Priority.gap_to_next_weight(self) -> F64 {
  F64(@draw() - i128(@weight) * draw_count % @draw()) / F64(@draw())
}

// With these laws, the priorities of different items are in one strict order.

pub proof fn is_transitive(a: Priority, b: Priority, c: Priority) {
  claim if is_below(a, c) { is_below(a, b) or is_below(b, c) }
}

pub proof fn is_asymmetric(a: Priority, b: Priority) {
  claim not (is_below(a, b) and is_below(b, a))
  claim a.hash == b.hash or is_below(a, b) or is_below(b, a)
}

pub proof fn rises_with_weight(a: Priority, b: Priority) {
  require a.hash == b.hash, a.noise == b.noise
  claim is_below(a, b) == (a.weight < b.weight)
}

// A heap needs this of its comparison.
pub proof fn orders_a_heap(entries: [Priority]) { claim is_strict_weak_order(entries, is_below) }
