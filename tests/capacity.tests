import bytes
import uniqueweight { CapacityError, Item, Sketch, compare }
import ../test/blocks { sketch_of_blocks }
import ./formats { Format }
import ./helpers { answers, exactly, labeled }
import ./model { Arrival, SmallCapacity, distinct_items, expected_items, items_of, sketch_of }

fn three_blocks(capacity: Int) -> Sketch<Text> {
  labeled([(1, 4096, "mail"), (2, 500, "code"), (3, 100, "code")], capacity)
}

fn host() -> Sketch<Text> { labeled([(1, 1000, "system"), (2, 30, "mail")], 10) }

fn photos(capacity: Int) -> Sketch<Text> {
  sketch_of_blocks<Text>(0, 100_000, _ => 4096, "photos", capacity, seed: 7)
}

test "a raised sketch stays exact until its new capacity is full" {
  var sketch = three_blocks(4)
  sketch.set_capacity(5)
  expect sketch.total() == :exact(4696)

  var direct = three_blocks(5)
  for (hash, weight, label) in [(4, 50, "photos"), (2, 700, "code"), (5, 4, "mail")] {
    sketch.add(u64(hash), weight, label)
    direct.add(u64(hash), weight, label)
  }

  expect sketch.total() == :exact(4950)
  expect sketch.total_where(label => label == "code") == :exact(800)
  expect sketch == direct

  sketch.add(6, 1, "mail")
  expect sketch.total() is :estimated(_)
  expect each(Format.all).round_trip(sketch) is some(loaded)
    and loaded == sketch
    and loaded.capacity == 5
}

test "a lowered sketch is exact while its items still fit" {
  var sketch = three_blocks(10)
  sketch.set_capacity(3)
  expect sketch.total() == :exact(4696)

  sketch.set_capacity(2)
  expect sketch.total() is :estimated(estimate) and estimate.sample_size == 2
  expect sketch == three_blocks(2)
}

test "a lowered sketch carries on as if it had always been that small" {
  var sketch = photos(1000), direct = photos(100)
  sketch.set_capacity(1000)
  expect sketch == photos(1000)

  if each(false, true) { sketch.set_capacity(500) }
  sketch.set_capacity(100)
  expect sketch.items().size == 101 and sketch == direct

  for hash in 100_000..200_000 {
    sketch.add(u64(hash), 4096, "photos")
    direct.add(u64(hash), 4096, "photos")
  }

  expect sketch == direct
  expect each(Format.all).round_trip(sketch) is some(loaded)
    and loaded == sketch
    and loaded.capacity == 100
}

test "raising a host's capacity lets it merge into a store, and changes no comparison" {
  var sketch = host(), store = labeled([(1, 1200, "system"), (4, 7, "mail")], 100)
  expect store.merge(sketch) fails :smaller_capacity
  expect answers(compare([sketch], [store])) == exactly([30, 1000, 207, 1237])

  sketch.set_capacity(100)
  expect answers(compare([sketch], [store])) == exactly([30, 1000, 207, 1237])
  store.merge(sketch)
  expect store.total() == :exact(1237)
}

test "a capacity below 1 is refused, and changes nothing" {
  var sketch = host()
  expect sketch.set_capacity(each(0, -1, Int.min_value())) fails :below_one
  expect sketch == host()
}

test "raising to the largest capacity needs no memory up front" {
  var sketch = Sketch<Text>.new(1)
  sketch.set_capacity(9_223_372_036_854_775_807)
  expect sketch.total() == :exact(0)
  expect each(Format.all).round_trip(sketch) is some(loaded)
    and loaded == sketch
    and loaded.capacity == 9_223_372_036_854_775_807
}

// Raised, this would say that 100,000 blocks weigh exactly as much as the 1,001 that it holds.
test "a sketch that has overflowed can't be raised, and stays as it was" {
  var sketch = photos(1000)
  expect sketch.set_capacity(each(1001, 10_000, Int.max_value())) fails :already_overflowed
  expect sketch == photos(1000)
}

test "a sketch that's just full can be raised, but not one with an item more" {
  var sketch = three_blocks(3)
  sketch.set_capacity(4)
  expect sketch == three_blocks(4)

  sketch.set_capacity(2)
  expect sketch.set_capacity(3) fails :already_overflowed
}

// Some arrivals come directly and some by a merge, and then a capacity is asked for.
data Round { added: List<Arrival>, merged: List<Arrival>, asked: Int } where -1 <= asked <= 13

test "it agrees with the model, however the capacity changes along the way" (
  first_capacity: SmallCapacity,
  rounds: List<Round>,
  seed: u64,
) {
  var capacity: Int = first_capacity
  var sketch = Sketch<u8>.new(capacity, seed), stream = List<Item<u8>>()
  for round in rounds {
    for item in round.added { sketch.add(item.hash, item.weight, item.label) }
    sketch.merge(sketch_of(items_of(round.merged), capacity, seed))
    stream += items_of(round.added + round.merged)
    distinct = distinct_items(stream)

    if round.asked < 1 {
      expect sketch.set_capacity(round.asked) fails :below_one
    } else if round.asked > capacity and distinct.size > capacity {
      expect sketch.set_capacity(round.asked) fails :already_overflowed
    } else {
      sketch.set_capacity(round.asked)
      capacity = round.asked
    }

    direct = sketch_of(stream, capacity, seed)
    expect sketch.items() == expected_items(stream, capacity, seed)
    expect sketch.is_exact() == (distinct.size <= capacity)
    expect sketch == direct and sketch.total() == direct.total()
    expect bytes.encode(sketch) == bytes.encode(direct)
    expect Format.bytes.round_trip(sketch) == sketch
  }
}

test "lowering in two steps, in one, or by a merge gives the same sketch" (
  arrivals: List<Arrival>,
  capacity: SmallCapacity,
  first_step: SmallCapacity,
  second_step: SmallCapacity,
  seed: u64,
) {
  large = sketch_of(items_of(arrivals), capacity + second_step + first_step, seed)
  var twice = copy large, once = copy large, merged = Sketch<u8>.new(capacity, seed)
  twice.set_capacity(capacity + second_step)
  twice.set_capacity(capacity)
  once.set_capacity(capacity)
  merged.merge(large)
  expect twice == once and once == merged
}

expect "{CapacityError.below_one}".contains("less than 1")
expect "{CapacityError.already_overflowed}".contains("overflowed")

// The README warns of this. A new sketch can't know where its arrivals came from.
test "an overflowed sketch's items are only a sample, which a larger sketch takes for a stream" {
  var sketch = sketch_of_blocks<Text>(0, 1_000_000, _ => 4096, "photos", capacity: 1000)
  expect sketch.set_capacity(10_000) fails :already_overflowed

  var rebuilt = Sketch<Text>.new(10_000)
  for item in sketch.items() { rebuilt.add(item.hash, item.weight, item.label) }
  expect "{rebuilt.total()}" == "exactly 4100096"
}
