// A file with no checksum can be damaged into a wrong exact total, so strict reading refuses it.

import json
import uniqueweight { LoadError, SavedSketch, Sketch }
import ./formats { Format, Usage }
import ./helpers { labeled }
import ./model { Arrival, SmallCapacity }
import ./old_files { first_estimated, second_estimated, third_estimated }

fn read(file: [u8], format: Format) -> Sketch<Text>? { format.read<Sketch<Text>>(file) }

fn read_strictly(file: [u8], format: Format) -> Sketch<Text>? {
  load_strictly(try format.read<SavedSketch<Text>>(file))
}

fn load(saved: SavedSketch<Text>) -> Sketch<Text>? {
  saved.load() catch _ { return none }
}

fn load_strictly(saved: SavedSketch<Text>) -> Sketch<Text>? {
  saved.load_strict() catch _ { return none }
}

test "a first-release file whose capacity has grown only fools ordinary reading" {
  damaged = first_estimated.json.replace(`"capacity":3`, `"capacity":7`)
  expect read(damaged, :json)?.total() == :exact(6184)
  expect read_strictly(damaged, :json)?.total() is none
}

test "a first-release file passes strict reading once it's saved again, as later ones do" {
  format = each(Format.all)
  expect read_strictly(first_estimated.file(format), format) is none

  sketch = read(first_estimated.file(format), format) else panic("it should still be read")
  expect "{sketch.total()}" == "about 806595 ± 536658 (small sample: 3)"
  expect read_strictly(format.write(sketch), format) == sketch
  expect read_strictly(second_estimated.file(format), format) == sketch
  expect read_strictly(third_estimated.file(format), format) == sketch
}

fn without(file: Str, field: Str) -> Text {
  var tree = json.parse(file).tree()
  expect tree.remove(field) is not none
  tree.json()
}

fn four_blocks() -> Sketch<Text> {
  labeled([(1, 100, "mail"), (2, 200, "mail"), (3, 300, "code"), (4, 400, "code")], 3, seed: 7)
}

test "one checksum is enough" {
  sketch = four_blocks()
  expect "{sketch.total()}" == "about 900 ± 142 (small sample: 3)"

  file = json.encode(sketch)
  expect read_strictly(file, :json) == sketch
  expect read_strictly(without(file, each("checksum", "checksum_copy")), :json) == sketch

  bare = without(without(file, "checksum"), "checksum_copy")
  expect read_strictly(bare, :json) is none and read(bare, :json) == sketch

  damaged = file.replace(`"capacity":3`, `"capacity":7`)
  expect read_strictly(damaged, :json) is none and read(damaged, :json) is none
}

test "a checksum of null is absent, and so is a copy that has the reserved value" {
  sketch = four_blocks()
  checksum = sketch.to_saved().checksum_copy
  one = json.encode(sketch).replace("\"checksum\":{checksum}", `"checksum":null`)
  expect one != json.encode(sketch)
  expect read(one, :json) == sketch and read_strictly(one, :json) == sketch

  bare = one.replace("\"checksum_copy\":{checksum}", `"checksum_copy":7957614678030448929`)
  expect read(bare, :json) == sketch
  expect json.decode<SavedSketch<Text>>(bare).load() == sketch
  expect json.decode<SavedSketch<Text>>(bare).load_strict() fails :no_checksum
}

test "one checksum is enough inside the caller's record too" {
  sketch = json.decode<Sketch<Text>>(third_estimated.json)
  one = without(third_estimated.json, each("checksum", "checksum_copy"))
  expect json.decode_saved<Usage<Text>>(`{"sketch":` + one + "}").sketch.load_strict() == sketch

  bare = json.decode_saved<Usage<Text>>(`{"sketch":` + first_estimated.json + "}").sketch
  expect bare.load_strict() fails :no_checksum
  expect bare.load() == sketch
}

test "an empty sketch passes strict reading" {
  (sketch, format) = (Sketch<Text>.new(3), each(Format.all))
  expect read_strictly(format.write(sketch), format) == sketch
}

test "a refusal names its cause" {
  expect json.decode<SavedSketch<Text>>(first_estimated.json).load_strict() fails :no_checksum

  var saved = json.decode<SavedSketch<Text>>(third_estimated.json)
  saved.capacity = 7
  expect saved.load_strict() fails :damaged
  expect saved.load() fails :damaged
}

test "strict reading names the missing checksum, even if the items are damaged too" {
  saved = json.decode<SavedSketch<Text>>(
    `{"capacity":3,"seed":0,"items":[`
      + `{"hash":1,"weight":5,"label":"mail"},{"hash":1,"weight":6,"label":"mail"}]}`
  )

  expect saved.load() fails :damaged
  expect saved.load_strict() fails :no_checksum
}

expect "{LoadError.damaged}" == "the saved sketch is damaged"
expect "{LoadError.no_checksum}" == "the saved sketch has no checksum"

type Checksum = kept | lost | changed(u64)
type Damage = capacity(SmallCapacity) | seed(u64) | lost_item | repeated_item | weight(Size)

fn Damage.apply(self, edit saved: SavedSketch<Text>) {
  match self {
    :capacity(capacity) => saved.capacity = capacity
    :seed(seed) => saved.seed = seed
    :lost_item => _ = saved.items.pop()
    :repeated_item => saved.items += copy saved.items.first_items(1)
    :weight(weight) => if not saved.items.is_empty() { saved.items[0].weight = weight }
  }
}

test "strict reading is ordinary reading of a file that has a checksum, and is never fooled" (
  arrivals: List<Arrival>,
  capacity: SmallCapacity,
  seed: u64,
  damage: Damage?,
  checksums: (Checksum, Checksum),
  format: Format,
) {
  var sketch = Sketch<Text>.new(capacity, seed)
  for item in arrivals { sketch.add(item.hash, item.weight, "{item.label}") }

  var saved = sketch.to_saved()
  if damage is some(it) { it.apply(edit saved) }

  // A file that lacks a field reads as this does.
  blank = SavedSketch<Text> { capacity, seed, items: [] }
  match checksums.0 {
    :kept => {}
    :lost => saved.checksum = blank.checksum
    :changed(value) => saved.checksum = value
  }

  match checksums.1 {
    :kept => {}
    :lost => saved.checksum_copy = blank.checksum_copy
    :changed(value) => saved.checksum_copy = value
  }

  ordinary = read(format.write(saved), format)
  strict = read_strictly(format.write(saved), format)
  expect strict is none or strict == sketch

  is_bare = saved.checksum == blank.checksum and saved.checksum_copy == blank.checksum_copy
  expect strict == if is_bare { none } else { ordinary }

  usage =
    format.read_usage<Text>(format.write(Usage { sketch: saved })) else panic("it's well formed")
  expect load(usage.sketch) == ordinary and load_strictly(usage.sketch) == strict
}

test "no changed byte gets a first-release file past strict reading" {
  format = each(Format.all)
  file = first_estimated.file(format)
  for at in 0..file.size {
    var damaged = copy file
    for byte in 0..256 {
      damaged[at] = u8(byte)
      expect read_strictly(damaged, format) is none
    }
  }
}
