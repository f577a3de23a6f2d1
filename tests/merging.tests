import random
import uniqueweight { Item, MergeError, Sketch }
import ./helpers { labeled }
import ./model { Arrival, SmallCapacity, expected_items, items_of, sketch_of }

test "an item that both streams have counts once, at the greater weight" {
  var monday = Sketch<Text>.new(10), tuesday = Sketch<Text>.new(10)
  monday.add(1, 100, "mail")
  monday.add(2, 20, "code")
  tuesday.add(2, 50, "code")
  monday.merge(tuesday)
  expect monday.total() == :exact(150)
}

test "two exact sketches give an estimate if their items don't fit together" {
  var first = Sketch<u8>.new(1), second = Sketch<u8>.new(1)
  first.add(1, 10, 0)
  second.add(2, 10, 0)
  first.merge(second)
  expect first.total() is :estimated(_)
}

test "every order and grouping gives the sketch of the combined stream" (
  a: List<Arrival>,
  b: List<Arrival>,
  c: List<Arrival>,
  capacity: SmallCapacity,
  seed: u64,
) {
  stream = items_of(a + b + c)
  combined = sketch_of(stream, capacity, seed)
  expect combined.items() == expected_items(stream, capacity, seed)

  parts = [a, b, c].map(part => sketch_of(items_of(part), capacity, seed))
  for (i, j, k) in [(0, 1, 2), (0, 2, 1), (1, 0, 2), (1, 2, 0), (2, 0, 1), (2, 1, 0)] {
    for sketch in [
      merged(merged(parts[i], parts[j]), parts[k]),
      merged(parts[i], merged(parts[j], parts[k])),
    ] {
      expect sketch == combined and sketch.total() == combined.total()
    }
  }
}

fn merged(take sketch: Sketch<u8>, other: Sketch<u8>) -> Sketch<u8> {
  sketch.merge(other)
  sketch
}

test "fifty overlapping streams merge to the same estimate, to the last bit" {
  var rng = random.new(3)
  stream = List.filled_by(50_000, _ => Item {
    hash: u64(rng.below(10_000)),
    weight: rng.below(1 << 40),
    label: u8(rng.below(3)),
  })

  var parts = stream.chunks(1000).map(part => sketch_of(part, 200))
  rng.shuffle(edit parts)
  var sketch = Sketch<u8>.new(200)
  for part in parts { sketch.merge(part) }
  expect sketch.items() == expected_items(stream, 200, 0)
  expect sketch.total() == sketch_of(stream, 200).total()
}

test "merging a sketch with itself changes nothing" (a: List<Arrival>, capacity: SmallCapacity) {
  sketch = sketch_of(items_of(a), capacity)
  expect merged(sketch, sketch) == sketch
}

test "a larger sketch merges into a smaller one, which can then take more items" (
  a: List<Arrival>,
  b: List<Arrival>,
  c: List<Arrival>,
  capacity: SmallCapacity,
  extra: SmallCapacity,
) {
  var sketch = merged(sketch_of(items_of(a), capacity), sketch_of(items_of(b), capacity + extra))
  for item in c { sketch.add(item.hash, item.weight, item.label) }
  expect sketch == sketch_of(items_of(a + b + c), capacity)
}

test "another seed or a smaller capacity is refused, and changes nothing" {
  items = [Item<u8> { hash: 1, weight: 2, label: 3 }]
  var sketch = Sketch<u8>.new(5)
  expect sketch.merge(sketch_of(items, 5, seed: 1)) fails :different_seed
  expect sketch.merge(sketch_of(items, 4)) fails :smaller_capacity
  expect sketch == Sketch<u8>.new(5)
}

test "a sketch with another seed and a smaller capacity is refused for its seed" {
  var sketch = labeled([(1, 100, "mail")], capacity: 5)
  expect sketch.merge(labeled([(2, 20, "code")], capacity: 4, seed: 1)) fails :different_seed
  expect "{sketch.total()}" == "exactly 100"
}

expect "{MergeError.different_seed}" == "can't merge sketches that have different seeds"
expect "{MergeError.smaller_capacity}".contains("capacity")
