// Helpers that build small sketches, and that take totals from sketches and comparisons.

import ../uniqueweight { Comparison, Portion, Sketch, Total }

// The sketch of these arrivals, each of which is a hash, a weight and a label.
pub fn labeled(arrivals: [(u64, Int, Str)], capacity: Int = 10, seed: u64 = 0) -> Sketch<Text> {
  var sketch = Sketch<Text>.new(capacity, seed)
  for (hash, weight, label) in arrivals { sketch.add(hash, weight, label) }
  sketch
}

// These are only first, shared, only second and whole.
pub fn answers<Label: Copy + Owned>(parts: Comparison<Label>) -> List<Total> {
  [parts.only_first.total(), parts.shared.total(), parts.only_second.total(), parts.whole.total()]
}

pub fn exactly(weights: [Int]) -> List<Total> { weights.map(weight => Total.exact(weight)) }

// A total that a model check asks for.
pub type Query = overall | with_label(u8)

// The models' streams have labels 0 to 2, so the last of these matches nothing.
pub const queries: List<Query> = [
  :overall,
  :with_label(0),
  :with_label(1),
  :with_label(2),
  :with_label(3),
]

pub fn Query.matches(self, label: u8) -> Bool {
  match self {
    :overall => true
    :with_label(wanted) => label == wanted
  }
}

pub fn Query.ask_sketch(self, sketch: Sketch<u8>) -> Total {
  if self is :overall { sketch.total() } else { sketch.total_where(label => @matches(label)) }
}

pub fn Query.ask_portion(self, portion: Portion<u8>) -> Total {
  if self is :overall { portion.total() } else { portion.total_where(label => @matches(label)) }
}
