// A slow, plain version of the sketch, which sees a whole stream at once. It shares only the
// scrambling of hashes with the real one.

import ../priority { noise_for }
import ../uniqueweight { Estimate, Item, Sketch, Weight }

pub type SmallCapacity = Int where 1 <= it <= 6

// There are few hashes and labels, so that repeats and ties are common.
pub data Arrival { hash: u64, weight: Weight, label: u8 } where hash < 12 and label < 3

pub fn items_of(arrivals: [Arrival]) -> List<Item<u8>> {
  arrivals.map(each => Item { hash: each.hash, weight: each.weight, label: each.label })
}

pub fn sketch_of(stream: [Item<u8>], capacity: Int, seed: u64 = 0) -> Sketch<u8> {
  var sketch = Sketch<u8>.new(capacity, seed)
  for item in stream { sketch.add(item.hash, item.weight, item.label) }
  sketch
}

// Each item that weighs anything, once, at its greatest weight.
pub fn distinct_items(stream: [Item<u8>]) -> List<Item<u8>> {
  var items = stream.filter(item => item.weight > 0)
  items.sort_by(item => (item.hash, -item.weight, item.label))
  items.dedup_by(item => item.hash)
  items
}

// The distinct items, from the highest priority down.
pub fn ranked(stream: [Item<u8>], seed: u64) -> List<Item<u8>> {
  var items = distinct_items(stream).reversed()
  items.sort_with((a, b) => a.weight * draw(b, seed) > b.weight * draw(a, seed))
  items
}

pub fn draw(item: Item<u8>, seed: u64) -> i128 { i128(noise_for(item.hash, seed)) + 1 }

pub fn expected_items(stream: [Item<u8>], capacity: Int, seed: u64) -> List<Item<u8>> {
  ranked(stream, seed).first_items(capacity + 1).sorted_by(item => item.hash)
}

// Scales each kept item whose label matches by its chance of being kept. The variance is Horvitz
// and Thompson's, plus the square of the most that one missed item could weigh, which is the
// cutoff.
pub fn expected_estimate(
  stream: [Item<u8>],
  capacity: Int,
  seed: u64,
  matches: fn(u8) -> Bool,
) -> Estimate {
  items = ranked(stream, seed)
  cutoff = F64(items[capacity].weight) / (F64(draw(items[capacity], seed)) / 2.0.powi(64))
  sample = items[..capacity].filter(item => matches(item.label))

  var weight = 0.0, variance = cutoff.powi(2)
  for item in sample {
    chance = if F64(item.weight) >= cutoff { 1.0 } else { F64(item.weight) / cutoff }
    scaled = F64(item.weight) / chance
    weight += scaled
    variance += scaled.powi(2) * (1.0 - chance)
  }

  Estimate { weight, standard_error: variance.sqrt(), sample_size: sample.size }
}
