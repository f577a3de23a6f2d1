// Times changes to a large sketch's capacity, and fails unless each gives the sketch that was made
// at that capacity. An argument changes the number of blocks.

import uniqueweight { Sketch }

data Usage {}
data Differs { capacity: Int }

Usage is Shown {
  fn text(self) -> LogLine { "give the number of blocks, which has to be at least 2" }
}

// Each block is heavier than the one before, so a smaller sketch keeps having to replace its items.
fn sketch_of_blocks(count: Int, capacity: Int) -> Sketch<Text> {
  label: Text = "photos"
  var sketch = Sketch<Text>.new(capacity)
  for hash in 0..count { sketch.add(u64(hash), hash + 1, label) }
  sketch
}

fn main() {
  count = match Env.args() {
    [] => 1_000_000
    [argument] => argument.to_int() else fail Usage {}
    else => fail Usage {}
  }

  if count < 2 { fail Usage {} }

  var sketch = sketch_of_blocks(count, count)
  for capacity in [Int.max_value(), count, count / 2, 1] {
    start = Clock.monotonic()
    sketch.set_capacity(capacity)
    Console.print("{count} blocks, to capacity {capacity}: {Clock.monotonic() - start}")
    if sketch != sketch_of_blocks(count, capacity) { fail Differs { capacity } }
  }
}
