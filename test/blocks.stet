// A helper for the scripts here and the tests in tests/. It has no main, so it isn't run itself.

import ../uniqueweight { Sketch }

// The sketch of one block for each hash from `start` up to `end`, all with the same label.
pub fn sketch_of_blocks<Label: Key + Ordered + Copy + Owned>(
  start: Int,
  end: Int,
  weight_of: fn(Int) -> Int,
  label: Label,
  capacity: Int,
  seed: Int = 0,
) -> Sketch<Label> {
  var sketch = Sketch<Label>.new(capacity, u64(seed))
  for hash in start..end { sketch.add(u64(hash), weight_of(hash), label) }
  sketch
}
