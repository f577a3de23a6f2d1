import bytes { Bytes }
import json { Json }
import uniqueweight { Sketch }
import ./formats { Format }
import ./model { Arrival, SmallCapacity, items_of, sketch_of }

fn read_items(items: Str) -> Sketch<u8>? {
  json.try_decode<Sketch<u8>>(`{"capacity":1,"seed":0,"items":[` + items + "]}")
}

// The checksum comes from a separate implementation of CRC-64.
test "a sketch is written as its settings, its items and a checksum" {
  var sketch = Sketch<u8>.new(5, seed: 9)
  sketch.add(2, 20, 0)
  sketch.add(1, 10, 7)
  expect json.encode(sketch)
    == `{"capacity":5,"seed":9,"items":[`
      + `{"hash":1,"weight":10,"label":7},{"hash":2,"weight":20,"label":0}],`
      + `"checksum":9865383340904841451,"checksum_copy":9865383340904841451}`
}

test "a sketch that's read back carries on as if it had never been saved" (
  before: List<Arrival>,
  after: List<Arrival>,
  capacity: SmallCapacity,
  seed: u64,
) {
  sketch = sketch_of(items_of(before), capacity, seed)
  expect Format.json.round_trip(sketch) == sketch

  var loaded = Format.bytes.round_trip(sketch) else panic("it should read back")
  expect loaded.total() == sketch.total()
  for item in after { loaded.add(item.hash, item.weight, item.label) }
  expect loaded == sketch_of(items_of(before + after), capacity, seed)
}

test "the order of arrival doesn't show in the bytes" (
  arrivals: List<Arrival>,
  capacity: SmallCapacity,
) {
  stream = items_of(arrivals)
  expect bytes.encode(sketch_of(stream, capacity))
    == bytes.encode(sketch_of(stream.reversed(), capacity))
}

test "items that no sketch could hold are refused" {
  first = `{"hash":1,"weight":5,"label":0},`
  expect read_items(first + `{"hash":0,"weight":5,"label":0}`) is not none

  rest = each(
    `{"hash":1,"weight":6,"label":0}`,
    `{"hash":2,"weight":0,"label":0}`,
    `{"hash":2,"weight":-1,"label":0}`,
    `{"hash":2,"weight":5,"label":0},{"hash":3,"weight":5,"label":0}`,
  )

  expect read_items(first + rest) is none
}

expect json.try_decode<Sketch<u8>>(`{"capacity":0,"seed":0,"items":[]}`) is none

data Report is Json, Bytes { day: Int, sketch: Sketch<Text> }

test "a sketch can be a field of the caller's own record" {
  var report = Report { day: 3, sketch: Sketch<Text>.new(5) }
  report.sketch.add(1, 10, "mail")
  expect each(Format.all).round_trip(report) == report
}
