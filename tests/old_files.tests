// Sketches just as earlier releases wrote them. People have such files, so if one of these tests
// fails, mend the code and leave the samples alone. A new format gets a new sample.

import codec
import uniqueweight { Sketch }
import ./formats { Format }

// The samples were made from this stream, so it has to stay as it is too.
fn sketch_of_sample_stream(from: Int, to: Int) -> Sketch<Text> {
  var sketch = Sketch<Text>.new(3, seed: 7)
  for block in from..to {
    label = if block % 2 == 0 { "mail" } else { "code" }
    sketch.add(u64(block) *% 0x1234_5678_9abc_def1, 1000 + block, label)
  }

  sketch
}

// The sketch of the first `block_count` blocks, in both formats.
pub data Sample { block_count: Int, json: Text, hex: Text }

// The first release wrote no checksum.
const first_exact = Sample {
  block_count: 2,
  json: `{"capacity":3,"seed":7,"items":[{"hash":0,"weight":1000,"label":"mail"},`
    + `{"hash":1311768467463790321,"weight":1001,"label":"code"}]}`,
  hex: "83f60991a5e9eca20314b919ce6ae10019e803446d61696c1ff1debc9a7856341219e90344636f64650307",
}

pub const first_estimated = Sample {
  block_count: 1000,
  json: `{"capacity":3,"seed":7,"items":[`
    + `{"hash":5493030457504611757,"weight":1637,"label":"code"},`
    + `{"hash":9838263505978418330,"weight":1570,"label":"mail"},`
    + `{"hash":11395988561091677279,"weight":1079,"label":"code"},`
    + `{"hash":15823207138781956450,"weight":1898,"label":"mail"}]}`,
  hex: "83f60991a5e9eca40314b919ce6ae11fadbdf607192a3b4c19650644636f64651f9a6488888888888819220644"
    + "6d61696c1f5fcc48c037af269e19370444636f64651f620986ca0e5397db196a07446d61696c0307",
}

// The second wrote no copy of its checksum.
const second_exact = Sample {
  block_count: 2,
  json: `{"capacity":3,"seed":7,"items":[{"hash":0,"weight":1000,"label":"mail"},`
    + `{"hash":1311768467463790321,"weight":1001,"label":"code"}],"checksum":18297023075289428642}`,
  hex: "84f60991a587abe9eca20314b919ce6ae10019e803446d61696c1ff1debc9a7856341219e90344636f646503"
    + "1fa272c0918b15ecfd07",
}

pub const second_estimated = Sample {
  block_count: 1000,
  json: `{"capacity":3,"seed":7,"items":[`
    + `{"hash":5493030457504611757,"weight":1637,"label":"code"},`
    + `{"hash":9838263505978418330,"weight":1570,"label":"mail"},`
    + `{"hash":11395988561091677279,"weight":1079,"label":"code"},`
    + `{"hash":15823207138781956450,"weight":1898,"label":"mail"}],`
    + `"checksum":12031170366116722768}`,
  hex: "84f60991a587abe9eca40314b919ce6ae11fadbdf607192a3b4c19650644636f64651f9a648888888888881922"
    + "06446d61696c1f5fcc48c037af269e19370444636f64651f620986ca0e5397db196a07446d61696c03"
    + "1f50f89740b44df7a607",
}

const third_exact = Sample {
  block_count: 2,
  json: `{"capacity":3,"seed":7,"items":[{"hash":0,"weight":1000,"label":"mail"},`
    + `{"hash":1311768467463790321,"weight":1001,"label":"code"}],`
    + `"checksum":18297023075289428642,"checksum_copy":18297023075289428642}`,
  hex: "85f60991a587ab49dce9eca20314b919ce6ae10019e803446d61696c1ff1debc9a7856341219e90344636f6465"
    + "031fa272c0918b15ecfd1fa272c0918b15ecfd07",
}

pub const third_estimated = Sample {
  block_count: 1000,
  json: `{"capacity":3,"seed":7,"items":[`
    + `{"hash":5493030457504611757,"weight":1637,"label":"code"},`
    + `{"hash":9838263505978418330,"weight":1570,"label":"mail"},`
    + `{"hash":11395988561091677279,"weight":1079,"label":"code"},`
    + `{"hash":15823207138781956450,"weight":1898,"label":"mail"}],`
    + `"checksum":12031170366116722768,"checksum_copy":12031170366116722768}`,
  hex: "85f60991a587ab49dce9eca40314b919ce6ae11fadbdf607192a3b4c19650644636f64651f9a64888888888888"
    + "192206446d61696c1f5fcc48c037af269e19370444636f64651f620986ca0e5397db196a07446d61696c03"
    + "1f50f89740b44df7a61f50f89740b44df7a607",
}

pub fn Sample.file(self, format: Format) -> List<u8> {
  match format {
    :json => copy @json.bytes
    :bytes => codec.from_hex(@hex) else panic("it should be hex")
  }
}

// Each test that calls this runs once for each format.
fn Sample.read(self) -> Sketch<Text> {
  format = each(Format.all)
  format.read<Sketch<Text>>(@file(format)) else panic("an old file should still be read")
}

test "an old file holds the sketch that its stream gives today" {
  sample =
    each(first_exact, first_estimated, second_exact, second_estimated, third_exact, third_estimated)
  expect sample.read() == sketch_of_sample_stream(0, sample.block_count)
}

test "an old file gives the total that it always did" {
  expect "{first_exact.read().total()}" == "exactly 2001"
  expect "{first_estimated.read().total()}" == "about 806595 ± 536658 (small sample: 3)"
}

test "an old file merges with a new sketch, in either direction" {
  saved = each(first_estimated, second_estimated, third_estimated).read()
  fresh = sketch_of_sample_stream(500, 2000)
  var merged = copy saved, reversed = copy fresh
  merged.merge(fresh)
  reversed.merge(saved)
  expect merged == sketch_of_sample_stream(0, 2000) and reversed == merged

  // Each side has an item that the merged sketch needs.
  expect merged != saved and merged != fresh
  expect "{merged.total()}" == "about 2570732 ± 1712371 (small sample: 3)"
}

test "a sketch is written just as the latest samples were" {
  sample = each(third_exact, third_estimated)
  sketch = sketch_of_sample_stream(0, sample.block_count)
  for format in Format.all { expect format.write(sketch) == sample.file(format) }
}
