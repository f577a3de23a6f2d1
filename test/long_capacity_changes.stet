// Times changes to a large sketch's capacity, and fails unless each gives the sketch that was made
// at that capacity. An argument changes the number of blocks.

import uniqueweight { Sketch }
import ./blocks { sketch_of_blocks }

data BadArguments {}
data Differs { capacity: Int }

BadArguments is Shown {
  fn text(self) -> LogLine { "give the number of blocks, which has to be at least 2" }
}

// Each block is heavier than the one before, so a smaller sketch keeps having to replace its items.
fn sketch_of_rising_blocks(count: Int, capacity: Int) -> Sketch<Text> {
  sketch_of_blocks<Text>(0, count, hash => hash + 1, "photos", capacity)
}

fn main() {
  count = match Env.args() {
    [] => 1_000_000
    [argument] => argument.to_int() else fail BadArguments {}
    else => fail BadArguments {}
  }

  if count < 2 { fail BadArguments {} }

  var sketch = sketch_of_rising_blocks(count, count)
  for capacity in [Int.max_value(), count, count / 2, 1] {
    start = Clock.monotonic()
    sketch.set_capacity(capacity)
    Console.print("{count} blocks, to capacity {capacity}: {Clock.monotonic() - start}")
    if sketch != sketch_of_rising_blocks(count, capacity) { fail Differs { capacity } }
  }
}
