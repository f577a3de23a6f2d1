// Times long streams, and fails if an estimate is far from the known total, or if a sketch of
// that size changes on its way through a file and a merge.
// An argument changes the number of arrivals in each stream.

import bytes
import splitmix
import uniqueweight { SavedSketch, Sketch }

// In a rising stream each item is heavier than the one before. A repeated stream and a growing one
// cycle through twice as many items as fit, and in a growing one they're heavier each time.
type Stream = distinct | repeated | rising | growing

data BadArguments {}
data FarOff { stream: Stream, capacity: Int }
data Changed { stream: Stream, capacity: Int }

BadArguments is Shown {
  fn text(self) -> LogLine { "give the number of arrivals, which has to be at least 1" }
}

fn block_size(hash: Int) -> Int { 1 + Int(splitmix.mix(u64(hash)) % 65_536) }

// Returns the hash and the weight of one arrival. A stream's last arrivals have each of its items
// once, at its greatest weight.
fn arrival(stream: Stream, at: Int, item_count: Int) -> (u64, Int) {
  hash = at % item_count
  (u64(hash), if stream is :distinct | :repeated { block_size(hash) } else { at + 1 })
}

// Sends a sketch to another machine, which merges it into an empty one and breaks it down.
fn survives_sharing(sketch: Sketch<Text>) -> Bool {
  received = bytes.try_decode<Sketch<Text>>(bytes.encode(sketch)) else return false
  saved = bytes.try_decode<SavedSketch<Text>>(bytes.encode(sketch.to_saved())) else return false
  if saved.load_strict() != sketch { return false }

  var merged = Sketch<Text>.new(sketch.capacity)
  merged.merge(received)
  merged == sketch and merged.totals_by(label => label).values() == [sketch.total()]
}

fn run(stream: Stream, capacity: Int, arrivals: Int) {
  item_count = if stream is :distinct | :rising { arrivals } else { min(arrivals, 2 * capacity) }
  label: Text = "photos"
  var sketch = Sketch<Text>.new(capacity), truth = 0.0
  start = Clock.monotonic()
  for at in 0..arrivals {
    (hash, weight) = arrival(stream, at, item_count)
    sketch.add(hash, weight, label)
    if at >= arrivals - item_count { truth += F64(weight) }
  }

  nanoseconds = (Clock.monotonic() - start).float_seconds() * 1e9 / F64(arrivals)
  error = sketch.total().value() / truth - 1.0
  Console.print(
    "{stream}, capacity {capacity}: {nanoseconds.to_fixed(1)} ns an arrival, "
      + "off by {(error * 100.0).to_fixed(2)}%"
  )

  if error.abs() > 4.0 / F64(capacity).sqrt() { fail FarOff { stream, capacity } }
  if not survives_sharing(sketch) { fail Changed { stream, capacity } }
}

fn main() {
  arrivals = match Env.args() {
    [] => 5_000_000
    [argument] => argument.to_int() else fail BadArguments {}
    else => fail BadArguments {}
  }

  if arrivals < 1 { fail BadArguments {} }

  for capacity in [1000, 100_000] {
    for stream in Stream.all { run(stream, capacity, arrivals) }
  }
}
