// A file with no checksum can be damaged into a wrong exact total, so strict reading refuses it.

import bytes
import json
import uniqueweight { Sketch }
import ./old_files { first_estimated, second_estimated, third_estimated }

fn read(file: [u8], is_json: Bool) -> Sketch<Text>? {
  if is_json {
    json.try_decode<Sketch<Text>>(try file.utf8())
  } else {
    bytes.try_decode<Sketch<Text>>(file)
  }
}

// So far there's only one way to read.
fn read_strictly(file: [u8], is_json: Bool) -> Sketch<Text>? { read(file, is_json) }

fn write(sketch: Sketch<Text>, is_json: Bool) -> List<u8> {
  if is_json { json.encode(sketch).into_bytes() } else { bytes.encode(sketch) }
}

test "a first-release file whose capacity has grown only fools ordinary reading" {
  damaged = first_estimated.json.replace(`"capacity":3`, `"capacity":7`)
  expect read(damaged, true)?.total() == :exact(6184)
  expect read_strictly(damaged, true)?.total() is none
}

test "a first-release file passes strict reading once it's saved again, as later ones do" {
  is_json = each(true, false)
  expect read_strictly(first_estimated.file(is_json), is_json) is none

  sketch = read(first_estimated.file(is_json), is_json) else panic("it should still be read")
  expect "{sketch.total()}" == "about 806595 ± 536658 (small sample: 3)"
  expect read_strictly(write(sketch, is_json), is_json) == sketch
  expect read_strictly(second_estimated.file(is_json), is_json) == sketch
  expect read_strictly(third_estimated.file(is_json), is_json) == sketch
}

fn without(file: Str, field: Str) -> Text {
  var tree = json.parse(file).tree()
  expect tree.remove(field) is not none
  tree.json()
}

test "one checksum is enough" {
  var sketch = Sketch<Text>.new(3, seed: 7)
  for at, label in ["mail", "mail", "code", "code"] {
    sketch.add(u64(at + 1), 100 * (at + 1), label)
  }

  expect "{sketch.total()}" == "about 900 ± 142 (small sample: 3)"

  file = json.encode(sketch)
  expect read_strictly(file, true) == sketch
  expect read_strictly(without(file, each("checksum", "checksum_copy")), true) == sketch

  bare = without(without(file, "checksum"), "checksum_copy")
  expect read_strictly(bare, true) is none and read(bare, true) == sketch

  damaged = file.replace(`"capacity":3`, `"capacity":7`)
  expect read_strictly(damaged, true) is none and read(damaged, true) is none
}

test "an empty sketch passes strict reading" {
  (sketch, is_json) = (Sketch<Text>.new(3), each(true, false))
  expect read_strictly(write(sketch, is_json), is_json) == sketch
}
