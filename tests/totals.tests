import random
import sim
import uniqueweight { Estimate, Item, Sketch }
import ../test/blocks { sketch_of_mixed_blocks }
import ./helpers { queries }
import ./model { Arrival, SmallCapacity, distinct_items, expected_estimate, items_of, sketch_of }

expect Sketch<Text>.new(1).total() == :exact(0)

test "totals are exact up to the capacity, and estimated after it" {
  var sketch = Sketch<Text>.new(2)
  sketch.add(1, 100, "mail")
  sketch.add(2, 20, "code")
  sketch.add(2, 50, "code")
  expect sketch.total() == :exact(150)
  expect sketch.total_where(label => label == "code") == :exact(50)

  sketch.add(3, 70, "code")
  expect sketch.total() is :estimated(estimate) and estimate.sample_size == 2
}

test "the greatest weights don't overflow" {
  var sketch = Sketch<u8>.new(3)
  for hash in 0..3 { sketch.add(u64(hash), Int.max_value(), 0) }
  expect sketch.total() == :exact(3 * i128(Int.max_value()))

  for hash in 3..1000 { sketch.add(u64(hash), Int.max_value(), 0) }
  expect sketch.total() is :estimated(estimate) and estimate.standard_error.is_finite()
}

test "a condition that matches nothing in the sample isn't certain to be 0" {
  var sketch = Sketch<Text>.new(10)
  for hash in 0..1000 { sketch.add(u64(hash), 100, "common") }
  sketch.add(1000, 100, "rare")
  expect sketch.total_where(label => label == "rare") is :estimated(estimate)
    and estimate.weight == 0.0
    and estimate.sample_size == 0
    and estimate.standard_error > 100.0
}

test "an item that outweighs the rest counts at its own weight" (seed: u64) {
  var sketch = Sketch<Text>.new(50, seed)
  for hash in 0..200 { sketch.add(u64(hash), 10, "small") }
  sketch.add(200, 1_000_000, "huge")
  expect sketch.total_where(label => label == "huge").value() == 1_000_000.0
}

fn is_close(actual: F64, expected: F64) -> Bool { (actual - expected).abs() <= expected * 1e-12 }

fn expect_totals_of_model(stream: [Item<u8>], capacity: Int, seed: u64) {
  distinct = distinct_items(stream)
  sketch = sketch_of(stream, capacity, seed)
  for query in queries {
    total = query.ask_sketch(sketch)
    if distinct.size <= capacity {
      matching = distinct.filter(item => query.matches(item.label))
      expect total == :exact(matching.sum(item => i128(item.weight)))
    } else {
      expected = expected_estimate(stream, capacity, seed, label => query.matches(label))
      expect total is :estimated(estimate)
        and total.value() == estimate.weight
        and is_close(estimate.weight, expected.weight)
        and is_close(estimate.standard_error, expected.standard_error)
        and estimate.standard_error > 0.0
        and estimate.sample_size == expected.sample_size
    }
  }
}

test "totals agree with the model" (arrivals: List<Arrival>, capacity: SmallCapacity, seed: u64) {
  expect_totals_of_model(items_of(arrivals), capacity, seed)
}

test "the overall total is that of a condition that every label meets, to the last bit" (
  arrivals: List<Arrival>,
  capacity: SmallCapacity,
  seed: u64,
) {
  sketch = sketch_of(items_of(arrivals), capacity, seed)
  expect sketch.total() == sketch.total_where(_ => true)
}

test "totals agree with the model on a long stream of light and heavy items" {
  var rng = random.new(5)
  stream = List.filled_by(5000, _ => Item {
    hash: u64(rng.below(2000)),
    weight: 1_000_000_000 / (1 + rng.below(100_000)),
    label: u8(rng.below(3)),
  })

  expect_totals_of_model(stream, each(1, 30, 1000, 2000), 0)
}

data Source { host: Text, folder: Text }
Source is Ordered

test "a record as a label can be broken down by any of its fields" {
  var sketch = Sketch<Source>.new(10)
  sketch.add(1, 100, Source { host: "oak", folder: "mail" })
  sketch.add(2, 20, Source { host: "elm", folder: "mail" })
  sketch.add(3, 3, Source { host: "oak", folder: "code" })
  expect "{sketch.totals_by(source => source.host).into_list()}"
    == `[("elm", exactly 20), ("oak", exactly 103)]`

  expect sketch.totals_by(source => source.folder).values() == [:exact(3), :exact(120)]
}

test "a breakdown has each sampled group in order, with that group's total" (
  arrivals: List<Arrival>,
  capacity: SmallCapacity,
  seed: u64,
) {
  sketch = sketch_of(items_of(arrivals), capacity, seed)
  groups = sketch.totals_by(label => label % 2)
  expect groups.keys().is_sorted()
  for group in [u8(0), 1] {
    total = sketch.total_where(label => label % 2 == group)
    expect groups.get(group) == if total.value() > 0.0 { some(total) } else { none }
  }
}

test "the totals of 5,000 blocks stay as they are, to the last bit" {
  sketch = sketch_of_mixed_blocks(5000, capacity: 1000)
  (overall, mail, video) = (
    sketch.total(),
    sketch.total_where(label => label == "mail"),
    sketch.total_where(label => label == "video"),
  )

  expect "{overall}" == "about 162040197 ± 4389896"
  expect overall == :estimated(Estimate {
    weight: 162040197.0270334,
    standard_error: 4389895.615039064,
    sample_size: 1000,
  })

  expect "{mail}" == "about 41482290 ± 2222416"
  expect mail == :estimated(Estimate {
    weight: 41482290.43892055,
    standard_error: 2222416.412262722,
    sample_size: 256,
  })

  expect "{video}" == "about 0 ± 162040 (small sample: 0)"
  expect video
    == :estimated(Estimate { weight: 0.0, standard_error: 162040.1970270334, sample_size: 0 })

  expect "{sketch_of_mixed_blocks(5000, capacity: 5000).total()}" == "exactly 163733356"
}

// Copying the sample makes a total much slower, and unlike a time, it's the same in every run.
test "the overall estimate of 5,000 blocks doesn't copy its sample" {
  sketch = sketch_of_mixed_blocks(5000, capacity: 1000)
  expect sim.bytes_allocated(() => { _ = sketch.total() }) == 0
}

test "no overall total takes any memory" (
  arrivals: List<Arrival>,
  capacity: SmallCapacity,
  seed: u64,
) {
  sketch = sketch_of(items_of(arrivals), capacity, seed)
  expect sim.bytes_allocated(() => { _ = sketch.total() }) == 0
}
