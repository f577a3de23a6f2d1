// A file with no checksum can be damaged into a wrong exact total, so strict reading refuses it.

import bytes { Bytes }
import json { Json }
import uniqueweight { LoadError, SavedSketch, Sketch }
import ./model { Arrival, SmallCapacity }
import ./old_files { first_estimated, second_estimated, third_estimated }

fn read(file: [u8], is_json: Bool) -> Sketch<Text>? {
  if is_json {
    json.try_decode<Sketch<Text>>(try file.utf8())
  } else {
    bytes.try_decode<Sketch<Text>>(file)
  }
}

fn read_strictly(file: [u8], is_json: Bool) -> Sketch<Text>? {
  saved = try if is_json {
    json.try_decode<SavedSketch<Text>>(try file.utf8())
  } else {
    bytes.try_decode<SavedSketch<Text>>(file)
  }

  load_strictly(saved)
}

// This is the record that the README has you save.
data Usage { sketch: SavedSketch<Text> }
Usage is Json, Bytes { is_saved = true }

fn read_usage(file: [u8], is_json: Bool) -> Usage? {
  if not is_json { return bytes.try_decode<Usage>(file) }
  json.decode_saved<Usage>(file) catch _ { return none }
}

fn load(saved: SavedSketch<Text>) -> Sketch<Text>? {
  saved.load() catch _ { return none }
}

fn load_strictly(saved: SavedSketch<Text>) -> Sketch<Text>? {
  saved.load_strict() catch _ { return none }
}

fn write<T: Json + Bytes<bytes.Anywhere>>(value: T, is_json: Bool) -> List<u8> {
  if is_json { json.encode(value).into_bytes() } else { bytes.encode(value) }
}

test "a first-release file whose capacity has grown only fools ordinary reading" {
  damaged = first_estimated.json.replace(`"capacity":3`, `"capacity":7`)
  expect read(damaged, true)?.total() == :exact(6184)
  expect read_strictly(damaged, true)?.total() is none
}

test "a first-release file passes strict reading once it's saved again, as later ones do" {
  is_json = each(true, false)
  expect read_strictly(first_estimated.file(is_json), is_json) is none

  sketch = read(first_estimated.file(is_json), is_json) else panic("it should still be read")
  expect "{sketch.total()}" == "about 806595 ± 536658 (small sample: 3)"
  expect read_strictly(write(sketch, is_json), is_json) == sketch
  expect read_strictly(second_estimated.file(is_json), is_json) == sketch
  expect read_strictly(third_estimated.file(is_json), is_json) == sketch
}

fn without(file: Str, field: Str) -> Text {
  var tree = json.parse(file).tree()
  expect tree.remove(field) is not none
  tree.json()
}

test "one checksum is enough" {
  var sketch = Sketch<Text>.new(3, seed: 7)
  for at, label in ["mail", "mail", "code", "code"] {
    sketch.add(u64(at + 1), 100 * (at + 1), label)
  }

  expect "{sketch.total()}" == "about 900 ± 142 (small sample: 3)"

  file = json.encode(sketch)
  expect read_strictly(file, true) == sketch
  expect read_strictly(without(file, each("checksum", "checksum_copy")), true) == sketch

  bare = without(without(file, "checksum"), "checksum_copy")
  expect read_strictly(bare, true) is none and read(bare, true) == sketch

  damaged = file.replace(`"capacity":3`, `"capacity":7`)
  expect read_strictly(damaged, true) is none and read(damaged, true) is none
}

test "one checksum is enough inside the caller's record too" {
  sketch = json.decode<Sketch<Text>>(third_estimated.json)
  one = without(third_estimated.json, each("checksum", "checksum_copy"))
  expect json.decode_saved<Usage>(`{"sketch":` + one + "}").sketch.load_strict() == sketch

  bare = json.decode_saved<Usage>(`{"sketch":` + first_estimated.json + "}").sketch
  expect bare.load_strict() fails :no_checksum
  expect bare.load() == sketch
}

test "an empty sketch passes strict reading" {
  (sketch, is_json) = (Sketch<Text>.new(3), each(true, false))
  expect read_strictly(write(sketch, is_json), is_json) == sketch
}

test "a refusal names its cause" {
  expect json.decode<SavedSketch<Text>>(first_estimated.json).load_strict() fails :no_checksum

  var saved = json.decode<SavedSketch<Text>>(third_estimated.json)
  saved.capacity = 7
  expect saved.load_strict() fails :damaged
  expect saved.load() fails :damaged
}

expect "{LoadError.damaged}" == "the saved sketch is damaged"
expect "{LoadError.no_checksum}" == "the saved sketch has no checksum"

type Checksum = kept | lost | changed(u64)
type Damage = capacity(SmallCapacity) | seed(u64) | lost_item | repeated_item | weight(Size)

fn Damage.apply(self, edit saved: SavedSketch<Text>) {
  match self {
    :capacity(capacity) => saved.capacity = capacity
    :seed(seed) => saved.seed = seed
    :lost_item => _ = saved.items.pop()
    :repeated_item => saved.items += copy saved.items.first_items(1)
    :weight(weight) => if not saved.items.is_empty() { saved.items[0].weight = weight }
  }
}

test "strict reading is ordinary reading of a file that has a checksum, and is never fooled" (
  arrivals: List<Arrival>,
  capacity: SmallCapacity,
  seed: u64,
  damage: Damage?,
  checksums: (Checksum, Checksum),
  is_json: Bool,
) {
  var sketch = Sketch<Text>.new(capacity, seed)
  for item in arrivals { sketch.add(item.hash, item.weight, "{item.label}") }

  var saved = sketch.to_saved()
  if damage is some(it) { it.apply(edit saved) }

  // A file that lacks a field reads as this does.
  blank = SavedSketch<Text> { capacity, seed, items: [] }
  match checksums.0 {
    :kept => {}
    :lost => saved.checksum = blank.checksum
    :changed(value) => saved.checksum = value
  }

  match checksums.1 {
    :kept => {}
    :lost => saved.checksum_copy = blank.checksum_copy
    :changed(value) => saved.checksum_copy = value
  }

  ordinary = read(write(saved, is_json), is_json)
  strict = read_strictly(write(saved, is_json), is_json)
  expect strict is none or strict == sketch

  is_bare = saved.checksum == blank.checksum and saved.checksum_copy == blank.checksum_copy
  expect strict == if is_bare { none } else { ordinary }

  usage =
    read_usage(write(Usage { sketch: saved }, is_json), is_json) else panic("it's well formed")
  expect load(usage.sketch) == ordinary and load_strictly(usage.sketch) == strict
}

test "no changed byte gets a first-release file past strict reading" {
  is_json = each(true, false)
  file = first_estimated.file(is_json)
  for at in 0..file.size {
    var damaged = copy file
    for byte in 0..256 {
      damaged[at] = u8(byte)
      expect read_strictly(damaged, is_json) is none
    }
  }
}
