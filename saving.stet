// Saves sketches, and reads them back with a check for damage.

part of uniqueweight

// What a format such as JSON writes for a sketch. Equal sketches are written alike. The first
// release wrote no checksum, and the second no copy of it, and their files still have to be read.
//
// One damaged byte can turn `checksum` into none, but it would take all eight to turn the copy into
// `no_copy`. Both stay, since an importer that stores sketches can't upgrade if a field's type
// changes.
pub data SavedSketch<Label> {
  capacity: Capacity,
  seed: u64,
  items: List<Item<Label>>,
  checksum: u64? = none,
  checksum_copy: u64 = no_copy,
}

// This is "no copy!" in ASCII. Damage could easily leave a number such as 0.
const no_copy: u64 = 0x6e6f_2063_6f70_7921

pub SavedSketch<Label: Json> is Json
pub SavedSketch<Label: Bytes<For>> is Bytes

// Why a saved sketch couldn't be loaded.
pub type LoadError = damaged | no_checksum

pub LoadError is Shown {
  fn text(self) -> Text {
    match self {
      :damaged => "the saved sketch is damaged"
      :no_checksum => "the saved sketch has no checksum"
    }
  }
}

// Save this in a record of your own whose line says `is_saved = true`. Only then does Stet check
// changes to the label's type and run its upgrades. A Sketch in that record would be written alike,
// but Stet can't see through one, and would ask you to vouch for each change.
pub fn Sketch.to_saved(self) -> SavedSketch<Label> { @stand_in() }

// Accepts just what reading a Sketch directly does.
pub fn SavedSketch.load<Label: Key + Ordered + Copy + Owned>(take self) -> Sketch<Label>
    fails LoadError {
  Sketch<Label>.from_stand_in(self) else fail :damaged
}

// The same, but refuses a file with no checksum, which damage could have turned into the exact
// sketch of some other stream.
pub fn SavedSketch.load_strict<Label: Key + Ordered + Copy + Owned>(take self) -> Sketch<Label>
    fails LoadError {
  if not @has_checksum() { fail :no_checksum }
  @load()
}

fn SavedSketch.has_checksum(self) -> Bool {
  claim result == (@checksums().size > 0)

  @checksum is not none or @checksum_copy != no_copy
}

// The calls above forward to these, and not the other way around, because an importer that saves a
// Sketch records this code when it runs `stet accept`. That includes all that it calls, such as
// `Sketch.add`. If any of it changes, even by moving lines into a helper, the importer won't build
// until its author confirms `Sketch:same`. A new name only takes a plain `stet accept` before its
// next release, and comments, claims and proofs aren't recorded.
pub Sketch<Label> is StandIn {
  rejection =
    "must match its checksum, and have at most capacity + 1 different items that weigh anything"

  fn stand_in(self) -> SavedSketch<Label> {
    items = @items()
    checksum = checksum_of(@capacity, @seed, items)
    SavedSketch { capacity: @capacity, seed: @seed, items, checksum, checksum_copy: checksum }
  }

  fn from_stand_in(take saved: SavedSketch<Label>) -> Sketch<Label>? {
    spec given = old saved
    spec expected = checksum_of(given.capacity, given.seed, given.items)
    spec is_intact = every written in given.checksums() { written == expected }

    claim (result is not none) == (is_intact and could_be_held(given.items, given.capacity))
    claim if result is some(sketch) {
      sketch.capacity == given.capacity
        and sketch.seed == given.seed
        and sketch.is_sketch_of(given.items)
    }

    // Most damage would give a valid sketch of some other stream, which may even look exact.
    checksum = checksum_of(saved.capacity, saved.seed, saved.items)
    if saved.checksum is some(written) and written != checksum { return none }
    if saved.checksum_copy != no_copy and saved.checksum_copy != checksum { return none }

    var sketch = Sketch<Label>.new(saved.capacity, saved.seed)
    for at, item in saved.items {
      invariant sketch.is_sketch_of(saved.items[..at])

      sketch.add(item.hash, item.weight, item.label)
    }

    proof holds_all_that_could_be_held(sketch, saved.items)

    // No sketch writes an item that wouldn't be held. Skipping one could make an estimate look
    // exact.
    if sketch.held.size == saved.items.size { sketch } else { none }
  }
}

// Covers all that the overall total depends on. Labels are left out, since their type is the
// caller's, and a new field in it would otherwise make every saved sketch look damaged.
fn checksum_of<Label>(capacity: Capacity, seed: u64, items: [Item<Label>]) -> u64 {
  var checksum = extend_checksum(0, u64(capacity), seed)
  for item in items {
    checksum = extend_checksum(checksum, item.hash, u64(item.weight))
  }

  checksum
}

fn extend_checksum(checksum: u64, first: u64, second: u64) -> u64 {
  crc.crc64(crc.crc64(checksum, first.le_bytes()), second.le_bytes())
}
