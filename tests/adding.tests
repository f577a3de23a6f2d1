import random
import uniqueweight { Item, Sketch }
import ./model { Arrival, SmallCapacity, distinct_items, expected_items, items_of, sketch_of }

test "an item is held once, with the weight and label of its heaviest arrival" {
  var sketch = Sketch<Text>.new(10)
  sketch.add(7, 100, "mail")
  sketch.add(7, 300, "photos")
  sketch.add(7, 200, "code")
  expect sketch.items() == [Item<Text> { hash: 7, weight: 300, label: "photos" }]
}

test "a tie goes to the label that sorts first, in either order" {
  var sketch = Sketch<Text>.new(10)
  for label in each(["mail", "code"], ["code", "mail"]) { sketch.add(7, 100, label) }
  expect sketch.items() == [Item<Text> { hash: 7, weight: 100, label: "code" }]
}

test "an item that weighs nothing takes no room" {
  var sketch = Sketch<Text>.new(1)
  sketch.add(1, 5, "full")
  for hash in 2..10 { sketch.add(u64(hash), 0, "empty") }
  expect sketch.is_exact() and sketch.items().size == 1
}

test "the largest capacity needs no memory up front" {
  var sketch = Sketch<u8>.new(Int.max_value())
  sketch.add(1, 1, 0)
  expect sketch.is_exact()
}

test "it agrees with the model after every arrival" (
  arrivals: List<Arrival>,
  capacity: SmallCapacity,
  seed: u64,
) {
  stream = items_of(arrivals)
  var sketch = Sketch<u8>.new(capacity, seed)
  for at, item in stream {
    sketch.add(item.hash, item.weight, item.label)
    expect sketch.items() == expected_items(stream[..at + 1], capacity, seed)
    expect sketch.is_exact() == (distinct_items(stream[..at + 1]).size <= capacity)
  }
}

// Growing weights keep the queue out of date, and bring back items that had been dropped.
test "it agrees with the model on a long stream whose items keep growing" {
  capacity = each(1, 7, 100, 499, 500)
  var rng = random.new(1)
  stream = List.filled_by(20_000, at => Item {
    hash: u64(rng.below(500)),
    weight: rng.below(at / 20 + 2),
    label: u8(rng.below(3)),
  })

  expect sketch_of(stream, capacity).items() == expected_items(stream, capacity, 0)
}

test "a repeat at the same or a lower weight changes nothing" (
  arrivals: List<Arrival>,
  capacity: SmallCapacity,
  seed: u64,
) {
  before = sketch_of(items_of(arrivals), capacity, seed)
  var sketch = copy before
  for item in arrivals {
    sketch.add(item.hash, item.weight, item.label)
    if item.weight > 0 { sketch.add(item.hash, item.weight - 1, 0) }
    expect sketch == before
  }
}

test "sketches that differ in a setting or an item aren't equal" {
  item = Item<u8> { hash: 1, weight: 2, label: 3 }
  sketch = sketch_of([item], 4)
  expect sketch != sketch_of([item], 5) and sketch != sketch_of([item], 4, seed: 1)
  expect sketch != sketch_of([Item { ..item, label: 4 }], 4)
  expect sketch != sketch_of([Item { ..item, weight: 4 }], 4)
  expect sketch != sketch_of([Item { ..item, hash: 4 }], 4)
}
