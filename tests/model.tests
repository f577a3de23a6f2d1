// A slow, plain version of the sketch, which sees a whole stream at once. It shares only the
// scrambling of hashes with the real one.

import ../priority { noise_for }
import ../uniqueweight { Item, Sketch, Weight }

pub type SmallCapacity = Int where 1 <= it <= 6

// There are few hashes and labels, so that repeats and ties are common.
pub data Arrival { hash: u64, weight: Weight, label: u8 } where hash < 12 and label < 3

pub fn items_of(arrivals: [Arrival]) -> List<Item<u8>> {
  arrivals.map(each => Item { hash: each.hash, weight: each.weight, label: each.label })
}

pub fn sketch_of(stream: [Item<u8>], capacity: Int, seed: u64 = 0) -> Sketch<u8> {
  var sketch = Sketch<u8>.new(capacity, seed)
  for item in stream { sketch.add(item.hash, item.weight, item.label) }
  sketch
}

// Each item that weighs anything, once, at its greatest weight.
pub fn distinct_items(stream: [Item<u8>]) -> List<Item<u8>> {
  var items = stream.filter(item => item.weight > 0)
  items.sort_by(item => (item.hash, -item.weight, item.label))
  items.dedup_by(item => item.hash)
  items
}

// The distinct items, from the highest priority down.
pub fn ranked(stream: [Item<u8>], seed: u64) -> List<Item<u8>> {
  var items = distinct_items(stream).reversed()
  items.sort_with((a, b) => a.weight * draw(b, seed) > b.weight * draw(a, seed))
  items
}

pub fn draw(item: Item<u8>, seed: u64) -> i128 { i128(noise_for(item.hash, seed)) + 1 }

pub fn expected_items(stream: [Item<u8>], capacity: Int, seed: u64) -> List<Item<u8>> {
  ranked(stream, seed).first_items(capacity + 1).sorted_by(item => item.hash)
}

// Scales each kept item that has this label by its chance of being kept.
pub fn expected_weight(stream: [Item<u8>], capacity: Int, seed: u64, label: u8) -> F64 {
  items = ranked(stream, seed)
  cutoff = if items.get(capacity) is some(item) {
    F64(item.weight) / (F64(draw(item, seed)) / 2.0.powi(64))
  } else {
    0.0
  }

  var sum = 0.0
  for item in items.first_items(capacity) {
    chance = if F64(item.weight) >= cutoff { 1.0 } else { F64(item.weight) / cutoff }
    if item.label == label { sum += F64(item.weight) / chance }
  }

  sum
}
