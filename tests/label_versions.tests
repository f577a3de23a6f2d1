// A label that an earlier version of a program saved has to go through each later upgrade just
// once. test/changing_labels.sh tries that on a program that really changes.

import bytes { Bytes }
import json { Json }
import uniqueweight { SavedSketch, Sketch }
import ./model { Arrival, SmallCapacity }

data Weeks is Json, Bytes { age: u8 }
Weeks is Ordered

data Days { age: u16 }
Days is Ordered

Days is Json, Bytes {
  version = 2
  fn upgrade(take old: Weeks) -> Days { Days { age: u16(old.age) * 7 } }
}

data Hours { age: u32 }
Hours is Ordered

Hours is Json, Bytes {
  version = 3
  fn upgrade(take old: Days) -> Hours { Hours { age: u32(old.age) * 24 } }
}

// These save and load as the README shows.
data Usage<Label> { sketch: SavedSketch<Label> }
Usage<Label: Json> is Json { is_saved = true }
Usage<Label: Bytes<For>> is Bytes { is_saved = true }

fn save<Label: Key + Ordered + Copy + Owned + Json + Bytes<bytes.Anywhere>>(
  sketch: Sketch<Label>,
  is_json: Bool,
) -> List<u8> {
  usage = Usage { sketch: sketch.to_saved() }
  if is_json { json.encode(usage).into_bytes() } else { bytes.encode(usage) }
}

fn load<Label: Key + Ordered + Copy + Owned + Json + Bytes<bytes.Anywhere>>(
  file: [u8],
  is_json: Bool,
) -> Sketch<Label> {
  if is_json { return json.decode_saved<Usage<Label>>(file).sketch.load() }
  usage = bytes.try_decode<Usage<Label>>(file) else panic("it should be read")
  usage.sketch.load()
}

// Each run of the program adds some arrivals to its file.
type Run = List<Arrival>

test "an old label is upgraded just once, however often it's saved and read again" (
  first: Run,
  with_days: List<Run>,
  with_hours: List<Run>,
  capacity: SmallCapacity,
  seed: u64,
  is_json: Bool,
) {
  var weeks = Sketch<Weeks>.new(capacity, seed)
  for item in first { weeks.add(item.hash, item.weight, Weeks { age: item.label }) }
  var file = save(weeks, is_json)

  for run in with_days {
    var days = load<Days>(file, is_json)
    for item in run {
      days.add(item.hash, item.weight, Days { age: u16(item.label) * 7 })
    }

    file = save(days, is_json)
  }

  for run in with_hours {
    var hours = load<Hours>(file, is_json)
    add_in_hours(edit hours, run)
    file = save(hours, is_json)
  }

  // This has had the latest label from the start, and was never saved.
  var expected = Sketch<Hours>.new(capacity, seed)
  for run in [first] + with_days + with_hours { add_in_hours(edit expected, run) }
  expect load<Hours>(file, is_json) == expected
}

fn add_in_hours(edit sketch: Sketch<Hours>, run: Run) {
  for item in run {
    sketch.add(item.hash, item.weight, Hours { age: u32(item.label) * 168 })
  }
}

test "a label that was saved directly at a later version isn't upgraded when it's moved" {
  var sketch = Sketch<Days>.new(10)
  sketch.add(1, 100, Days { age: 14 })

  is_json = each(true, false)
  direct = if is_json {
    json.try_decode<Sketch<Days>>(json.encode(sketch))
  } else {
    bytes.try_decode<Sketch<Days>>(bytes.encode(sketch))
  }

  moved = save(direct else panic("it should be read"), is_json)
  expect load<Days>(moved, is_json) == sketch
  expect load<Hours>(moved, is_json).items()[0].label == Hours { age: 14 * 24 }
}
