// A damaged file has to be refused, since it could otherwise give a wrong total and call it exact.

import bytes
import json
import sim
import uniqueweight { Sketch }
import ../test/blocks { sketch_of_blocks }
import ./formats { Format }
import ./model { Arrival, SmallCapacity, items_of, sketch_of }

type Field = capacity | seed | hash | weight

// The checksum doesn't cover labels, so they may differ. Nothing else may.
fn expect_refused_or_same(format: Format, damaged: [u8], original: Sketch<u8>) {
  if format.read<Sketch<u8>>(damaged) is some(sketch) {
    expect sketch.total() == original.total()
    expect sketch.capacity == original.capacity and sketch.seed == original.seed
    expect sketch.items().map(item => (item.hash, item.weight))
      == original.items().map(item => (item.hash, item.weight))
  }
}

fn small_sketch(block_count: Int) -> Sketch<u8> {
  sketch_of_blocks<u8>(0, block_count, _ => 1000, 1, capacity: 5)
}

test "a capacity that has grown doesn't make an estimate look exact" {
  saved = json.encode(small_sketch(1000))
  expect json.try_decode<Sketch<u8>>(saved)?.total() is some(:estimated(_))

  damaged = saved.replace(`"capacity":5`, `"capacity":7`)
  expect json.decode<Sketch<u8>>(damaged) fails json.Error { .. }
}

fn try_every_changed_byte(format: Format, sketch: Sketch<u8>) {
  saved = format.write(sketch)
  for at in 0..saved.size {
    var damaged = copy saved
    for byte in 0..256 {
      damaged[at] = u8(byte)
      expect_refused_or_same(format, damaged, sketch)
    }
  }
}

fn try_every_lost_run(format: Format, sketch: Sketch<u8>) {
  saved = format.write(sketch)
  for end in 1..=saved.size {
    for at in 0..end {
      expect_refused_or_same(format, saved[..at] + saved[end..], sketch)
    }
  }
}

test "no change to one byte gives another total" {
  try_every_changed_byte(each(Format.all), small_sketch(each(0, 3, 1000)))
}

// In bytes, 0xe0 stands for none. A capacity that takes up the checksum's other bytes leaves that
// one in the checksum's place.
test "no changed byte gives another total when the checksum's last byte looks like no checksum" {
  sketch = sketch_of_blocks<u8>(0, 100, _ => 475, 1, capacity: 3)
  expect sketch.stand_in().checksum is some(checksum) and checksum.le_bytes()[7] == 0xe0

  try_every_changed_byte(:bytes, sketch)
}

// Damage can make a reader take a checksum's bytes for something else, so what happens depends on
// what they are. Between them, these small sketches have every value at each of the eight places.
fn sketches_with_every_checksum_byte() -> List<Sketch<u8>> {
  var sketches = List<Sketch<u8>>(), seen = Set<(Int, u8)>(), weight = 0
  while seen.size < 8 * 256 {
    weight += 1
    sketch = sketch_of_blocks<u8>(0, 3, _ => weight, 1, capacity: 1)
    checksum = sketch.stand_in().checksum else panic("it should be saved with a checksum")
    seen_before = seen.size
    for at, byte in checksum.le_bytes() { seen.add((at, byte)) }
    if seen.size > seen_before { sketches.push(sketch) }
  }

  sketches
}

test "whatever bytes the checksum has, no changed byte or lost run gives another total" {
  set_time_limit(120s)
  for sketch in sketches_with_every_checksum_byte() {
    try_every_changed_byte(:bytes, sketch)
    try_every_lost_run(:bytes, sketch)
  }
}

test "no flipped bit or lost run of bytes gives another total" (
  format: Format,
  arrivals: List<Arrival>,
  capacity: SmallCapacity,
  seed: u64,
) {
  sketch = sketch_of(items_of(arrivals), capacity, seed)
  saved = format.write(sketch)
  expect format.read<Sketch<u8>>(saved) == sketch
  for at in 0..saved.size {
    var damaged = copy saved
    damaged[at] ^= 1 << Sim.below(8)
    expect_refused_or_same(format, damaged, sketch)

    end = at + 1 + Sim.below(saved.size - at)
    expect_refused_or_same(format, saved[..at] + saved[end..], sketch)
  }
}

test "the checksum covers the high bits of a large sketch's numbers, up to its last item" {
  sketch = sketch_of_blocks<u8>(0, 1000, _ => 1000, 1, capacity: 300)
  var saved = sketch.stand_in()
  expect Sketch<u8>.from_stand_in(saved) == sketch

  // A capacity or a weight has only 63 bits.
  bit = each(0..63)
  match each(Field.all) {
    :capacity => saved.capacity ^= 1 << bit
    :seed => saved.seed ^= u64(2) << bit
    :hash => saved.items[300].hash ^= u64(2) << bit
    :weight => saved.items[300].weight ^= 1 << bit
  }

  expect Sketch<u8>.from_stand_in(saved) is none
}

test "either checksum is enough to refuse a file" {
  var saved = small_sketch(1000).stand_in()
  saved.capacity += 2
  lost = each("checksum", "checksum_copy")
  expect json.try_decode<Sketch<u8>>(json.encode(saved).replace("\"{lost}\"", `"lost"`)) is none
}

test "checksums that were wiped aren't taken for missing ones" {
  var saved = small_sketch(1000).stand_in()
  saved.capacity += 2
  saved.checksum = none
  saved.checksum_copy = if each(true, false) { u64(each(0..256)) } else { u64.max_value() }
  expect Format.bytes.read<Sketch<u8>>(bytes.encode(saved)) is none
}

test "a file that's cut short is refused" {
  format = each(Format.all)
  saved = format.write(small_sketch(1000))
  for size in 0..saved.size { expect format.read<Sketch<u8>>(saved[..size]) is none }
}

// Without the cutoff's item, the rest would fit.
test "a file that has lost a whole item is refused" {
  sketch = small_sketch(1000)
  saved = json.encode(sketch)
  damaged =
    saved.replace(`{"hash":` + "{sketch.items()[0].hash}" + `,"weight":1000,"label":1},`, "")
  expect damaged != saved and json.try_decode<Sketch<u8>>(damaged) is none
}
