// Helpers that write and read a value in either format. A test covers both with `each(Format.all)`,
// or with a parameter of this type.

import bytes { Bytes }
import json { Json }
import ../uniqueweight { SavedSketch }

pub type Format = json | bytes

// This is the record that the README has you save.
pub data Usage<Label> { sketch: SavedSketch<Label> }
pub Usage<Label: Json> is Json { is_saved = true }
pub Usage<Label: Bytes<For>> is Bytes { is_saved = true }

pub fn Format.write<T: Json + Bytes<bytes.Anywhere>>(self, value: T) -> List<u8> {
  match self {
    :json => json.encode(value).into_bytes()
    :bytes => bytes.encode(value)
  }
}

// Reads a file that holds just a Sketch or a SavedSketch, or a record that isn't a saved type.
pub fn Format.read<T: Json + Bytes<bytes.Anywhere>>(self, file: [u8]) -> T? {
  match self {
    :json => json.try_decode<T>(try file.utf8())
    :bytes => bytes.try_decode<T>(file)
  }
}

// Reads a Usage as the README shows, which upgrades its labels.
pub fn Format.read_usage<Label: Owned + Json + Bytes<bytes.Anywhere>>(
  self,
  file: [u8],
) -> Usage<Label>? {
  match self {
    :json => json.decode_saved<Usage<Label>>(file) catch _ { return none }
    :bytes => bytes.try_decode<Usage<Label>>(file)
  }
}

pub fn Format.round_trip<T: Json + Bytes<bytes.Anywhere> + Owned>(self, value: T) -> T? {
  @read<T>(@write(value))
}
