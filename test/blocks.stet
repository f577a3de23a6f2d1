// A helper for the scripts here and the tests in tests/. It has no main, so it isn't run itself.

import ../uniqueweight { Sketch }

// The sketch of one block for each hash from `start` up to `end`, all with the same label.
pub fn sketch_of_blocks<Label: Key + Ordered + Copy + Owned>(
  start: Int,
  end: Int,
  weight_of: fn(Int) -> Int,
  label: Label,
  capacity: Int,
  seed: Int = 0,
) -> Sketch<Label> {
  var sketch = Sketch<Label>.new(capacity, u64(seed))
  for hash in start..end { sketch.add(u64(hash), weight_of(hash), label) }
  sketch
}

// The sketch of `count` blocks of up to 64 KiB, which take four labels in turn.
pub fn sketch_of_mixed_blocks(count: Int, capacity: Int) -> Sketch<Text> {
  labels: List<Text> = ["code", "logs", "mail", "photos"]
  var sketch = Sketch<Text>.new(capacity)
  for hash in 0..count {
    sketch.add(u64(hash), 1 + hash * 7919 % 65_536, labels[hash % 4])
  }

  sketch
}
