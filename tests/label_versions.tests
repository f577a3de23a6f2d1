// A label that an earlier version of a program saved has to go through each later upgrade just
// once. test/changing_labels.sh tries that on a program that really changes.

import bytes { Bytes }
import json { Json }
import uniqueweight { Sketch }
import ./formats { Format, Usage }
import ./model { Arrival, SmallCapacity }

data Weeks is Json, Bytes { age: u8 }
Weeks is Ordered

data Days { age: u16 }
Days is Ordered

Days is Json, Bytes {
  version = 2
  fn upgrade(take old: Weeks) -> Days { Days { age: u16(old.age) * 7 } }
}

data Hours { age: u32 }
Hours is Ordered

Hours is Json, Bytes {
  version = 3
  fn upgrade(take old: Days) -> Hours { Hours { age: u32(old.age) * 24 } }
}

// These save and load as the README shows.
fn save<Label: Key + Ordered + Copy + Owned + Json + Bytes<bytes.Anywhere>>(
  sketch: Sketch<Label>,
  format: Format,
) -> List<u8> {
  format.write(Usage { sketch: sketch.to_saved() })
}

fn load<Label: Key + Ordered + Copy + Owned + Json + Bytes<bytes.Anywhere>>(
  file: [u8],
  format: Format,
) -> Sketch<Label> {
  usage = format.read_usage<Label>(file) else panic("it should be read")
  usage.sketch.load()
}

// Each run of the program adds some arrivals to its file.
type Run = List<Arrival>

test "an old label is upgraded just once, however often it's saved and read again" (
  first: Run,
  with_days: List<Run>,
  with_hours: List<Run>,
  capacity: SmallCapacity,
  seed: u64,
  format: Format,
) {
  var weeks = Sketch<Weeks>.new(capacity, seed)
  for item in first { weeks.add(item.hash, item.weight, Weeks { age: item.label }) }
  var file = save(weeks, format)

  for run in with_days {
    var days = load<Days>(file, format)
    for item in run {
      days.add(item.hash, item.weight, Days { age: u16(item.label) * 7 })
    }

    file = save(days, format)
  }

  for run in with_hours {
    var hours = load<Hours>(file, format)
    add_in_hours(edit hours, run)
    file = save(hours, format)
  }

  // This has had the latest label from the start, and was never saved.
  var expected = Sketch<Hours>.new(capacity, seed)
  for run in [first] + with_days + with_hours { add_in_hours(edit expected, run) }
  expect load<Hours>(file, format) == expected
}

fn add_in_hours(edit sketch: Sketch<Hours>, run: Run) {
  for item in run {
    sketch.add(item.hash, item.weight, Hours { age: u32(item.label) * 168 })
  }
}

test "a label that was saved directly at a later version isn't upgraded when it's moved" {
  var sketch = Sketch<Days>.new(10)
  sketch.add(1, 100, Days { age: 14 })

  format = each(Format.all)
  direct = format.round_trip(sketch) else panic("it should be read")
  moved = save(direct, format)
  expect load<Days>(moved, format) == sketch
  expect load<Hours>(moved, format).items()[0].label == Hours { age: 14 * 24 }
}

// This upgrade reverses the order of labels.
data Age is Json, Bytes { age: u8 }
Age is Ordered

data Year { year: Int }
Year is Ordered

Year is Json, Bytes {
  version = 2
  fn upgrade(take old: Age) -> Year { Year { year: 2000 - Int(old.age) } }
}

test "a tie that was settled before an upgrade stays so, until the item arrives again" {
  var ages = Sketch<Age>.new(10)
  ages.add(1, 100, Age { age: 2 })
  ages.add(1, 100, Age { age: 5 })

  format = each(Format.all)
  var years = load<Year>(save(ages, format), format)
  expect "{years.totals_by(label => label.year).into_list()}" == "[(1998, exactly 100)]"

  years.add(1, 100, Year { year: 1995 })
  expect "{years.totals_by(label => label.year).into_list()}" == "[(1995, exactly 100)]"
}
