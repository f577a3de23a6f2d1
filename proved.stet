// The package's rules, as claims on functions that make the real calls. This file is only here for
// its proofs, and the package's users can't import it.

import bytes { Bytes }
import json { Json }
import ./uniqueweight {
  Capacity, Item, Portion, SavedSketch, Sketch, Total, are_sketches_of, compare,
  covered_side_has_no_pieces, exact_parts_are_true, have_one_seed, lists_items_of,
  true_weight_in_all, exact_when_items_fit, freed_by_each, is_distinct_items_of, is_repeat_of,
  items_stand_for_stream, sketch_is_unique, weight_where,
}

pub type Arrival = Item<Text>

pub fn sketch_of(stream: [Arrival], capacity: Capacity, seed: u64) -> Sketch<Text> {
  claim result.capacity == capacity and result.seed == seed and result.is_sketch_of(stream)

  var sketch = Sketch<Text>.new(capacity, seed)
  for at, arrival in stream {
    invariant sketch.is_sketch_of(stream[..at])

    sketch.add(arrival.hash, arrival.weight, arrival.label)
  }

  sketch
}

// A repeat changes nothing, even if its item has been dropped since.
pub fn add_repeat(edit sketch: Sketch<Text>, stream: [Arrival], earlier: Arrival, repeat: Arrival) {
  proved require sketch.is_sketch_of(stream)
    and stream.has(earlier)
    and is_repeat_of(repeat, earlier)
  claim identical(sketch, old sketch)

  sketch.add(repeat.hash, repeat.weight, repeat.label)
}

// A merged sketch meets the same condition that its inputs did, so this covers any tree of merges.
pub fn merge_streams(
  edit sketch: Sketch<Text>,
  first: [Arrival],
  other: Sketch<Text>,
  second: [Arrival],
) {
  proved require sketch.is_sketch_of(first) and other.is_sketch_of(second)
  proved require sketch.seed == other.seed and sketch.capacity <= other.capacity
  claim succeeds and sketch.is_sketch_of(first + second)

  sketch.merge(other)
}

// Merging gives exactly the sketch of one stream that has both streams' arrivals, in any order.
pub fn merge_matches_combined(
  first: [Arrival],
  second: [Arrival],
  combined: [Arrival],
  capacity: Capacity,
  seed: u64,
) -> Bool {
  proved require every arrival: Arrival {
    combined.has(arrival) == (first.has(arrival) or second.has(arrival))
  }

  claim succeeds and result

  var merged = sketch_of(first, capacity, seed)
  merge_streams(edit merged, first, sketch_of(second, capacity, seed), second)
  direct = sketch_of(combined, capacity, seed)
  proof sketch_is_unique(merged, direct, combined)
  merged == direct
}

// Whether or not a change of capacity is refused, the sketch is still that of its stream. So the
// other claims here hold afterward, and no change can make a wrong total look exact.
pub fn change_capacity(edit sketch: Sketch<Text>, stream: [Arrival], capacity: Int) {
  proved require sketch.is_sketch_of(stream)
  claim sketch.is_sketch_of(stream) and (fails or sketch.capacity == capacity)

  sketch.set_capacity(capacity)
}

// A capacity can always be lowered, and can be raised just while the distinct items fit. The sketch
// then equals one that had the new capacity from the start.
pub fn change_matches_direct(
  stream: [Arrival],
  items: [Arrival],
  from: Capacity,
  to: Capacity,
  seed: u64,
) -> Bool {
  proved require is_distinct_items_of(items, stream)
  claim succeeds == (to <= from or items.size <= from)
  claim if succeeds { result }

  var changed = sketch_of(stream, from, seed)
  proof exact_when_items_fit(changed, stream, items)
  change_capacity(edit changed, stream, to)
  direct = sketch_of(stream, to, seed)
  proof sketch_is_unique(changed, direct, stream)
  changed == direct
}

// Lowering gives the same sketch in two steps, in one, or by merging into a new sketch.
pub fn ways_of_lowering_agree(
  sketch: Sketch<Text>,
  stream: [Arrival],
  between: Capacity,
  lowest: Capacity,
) -> Bool {
  proved require sketch.is_sketch_of(stream) and lowest <= between <= sketch.capacity
  claim succeeds and result

  var twice = copy sketch, once = copy sketch, merged = Sketch<Text>.new(lowest, sketch.seed)
  change_capacity(edit twice, stream, between)
  change_capacity(edit twice, stream, lowest)
  change_capacity(edit once, stream, lowest)
  merge_streams(edit merged, [], sketch, stream)
  proof sketch_is_unique(twice, once, stream)
  proof sketch_is_unique(once, merged, stream)
  twice == once and once == merged
}

// The claims here compare sketches by `==`, so that mustn't overlook anything.
pub proof fn equal_sketches_hold_the_same(a: Sketch<Text>, b: Sketch<Text>, item: Arrival) {
  claim if a == b {
    a.capacity == b.capacity and a.seed == b.seed and a.holds(item) == b.holds(item)
  }
}

// Totals are called exact just when the distinct items fit, and then each counts once. Any
// condition on the labels that occur can be written as a set of them.
pub fn totals_of(
  sketch: Sketch<Text>,
  stream: [Arrival],
  items: [Arrival],
  labels: Set<Text>,
) -> (Total, Total) {
  proved require sketch.is_sketch_of(stream) and is_distinct_items_of(items, stream)
  claim if items.size <= sketch.capacity {
    result.0 is :exact(all)
      and all == items.sum(item => item.weight)
      and result.1 is :exact(part)
      and part == weight_where(items, label => labels.has(label))
  } else {
    result.0 is :estimated(_) and result.1 is :estimated(_)
  }

  proof exact_when_items_fit(sketch, stream, items)
  (sketch.total(), sketch.total_where(label => labels.has(label)))
}

// So are a breakdown's. When it's exact, it has just the groups that the items are in. Any way of
// grouping the labels that occur can be written as a map.
pub fn breakdown_of(
  sketch: Sketch<Text>,
  stream: [Arrival],
  items: [Arrival],
  groups: Map<Text, Int>,
) -> Map<Int, Total> {
  proved require sketch.is_sketch_of(stream) and is_distinct_items_of(items, stream)
  claim every group, _ in result {
    any item in items { group_in(groups, item.label) == group }
  }

  claim if items.size <= sketch.capacity {
    (every item in items { result.has(group_in(groups, item.label)) })
      and every group, total in result {
        total is :exact(weight)
          and weight == weight_where(items, label => group_in(groups, label) == group)
      }
  } else {
    every _, total in result { total is :estimated(_) }
  }

  proof exact_when_items_fit(sketch, stream, items)
  sketch.totals_by(label => group_in(groups, label))
}

fn group_in(groups: Map<Text, Int>, label: Text) -> Int { groups.get(label) else 0 }

// A sketch that's read back is still the sketch of its stream, so the claims above hold for it too.
pub fn read_back(
  sketch: Sketch<Text>,
  stream: [Arrival],
  is_json: Bool,
  is_strict: Bool,
) -> Sketch<Text>? {
  proved require sketch.is_sketch_of(stream)
  claim result is some(loaded) and loaded == sketch and loaded.is_sketch_of(stream)

  saved = try if is_json {
    json.try_decode<SavedSketch<Text>>(json.encode(sketch.to_saved()))
  } else {
    bytes.try_decode<SavedSketch<Text>>(bytes.encode(sketch.to_saved()))
  }

  loaded = try load(saved, is_strict)
  proof items_stand_for_stream(sketch, loaded, sketch.items(), stream)
  loaded
}

// Strict reading accepts a file just when ordinary reading does and the file has a checksum, and
// gives the same sketch. A file that lacks both fields has their defaults.
pub fn load_both_ways(saved: SavedSketch<Text>) -> (Sketch<Text>?, Sketch<Text>?) {
  spec bare = SavedSketch { capacity: saved.capacity, seed: saved.seed, items: saved.items }

  claim result.0 == Sketch<Text>.from_stand_in(saved)
  claim result.1 == if saved == bare { none } else { result.0 }

  (load(saved, is_strict: false), load(saved, is_strict: true))
}

fn load(saved: SavedSketch<Text>, is_strict: Bool) -> Sketch<Text>? {
  (if is_strict { saved.load_strict() } else { saved.load() }) catch _ { return none }
}

// Some streams, and the sketch of each.
pub data Side { streams: List<List<Arrival>>, sketches: List<Sketch<Text>> }

spec fn can_compare(first: Side, second: Side) -> Bool {
  are_sketches_of(first.sketches, first.streams)
    and are_sketches_of(second.sketches, second.streams)
    and have_one_seed(first.sketches + second.sketches)
}

spec fn Side.true_weight(self, hash: u64) -> Int { true_weight_in_all(@streams, hash) }

// A comparison is called exact just when every sketch is, and then it gives the true answers.
pub fn answers_of(first: Side, second: Side, hashes: [u64]) -> (Total, Total, Total, Total) {
  proved require can_compare(first, second)
  proved require lists_items_of(hashes, first.streams) and lists_items_of(hashes, second.streams)
  spec are_exact = every sketch in first.sketches + second.sketches { sketch.is_exact() }

  claim succeeds
    and if are_exact {
      result is (:exact(only_first), :exact(shared), :exact(only_second), :exact(whole))
        and only_first
          == hashes.sum(hash => max(0, first.true_weight(hash) - second.true_weight(hash)))
        and shared == hashes.sum(hash => min(first.true_weight(hash), second.true_weight(hash)))
        and only_second
          == hashes.sum(hash => max(0, second.true_weight(hash) - first.true_weight(hash)))
        and whole == hashes.sum(hash => max(first.true_weight(hash), second.true_weight(hash)))
    } else {
      result is (:estimated(_), :estimated(_), :estimated(_), :estimated(_))
    }

  parts = compare(first.sketches, second.sketches)
  proof if are_exact {
    exact_parts_are_true(
      parts, first.sketches, first.streams, second.sketches, second.streams, hashes,
    )
  }

  (parts.only_first.total(), parts.shared.total(), parts.only_second.total(), parts.whole.total())
}

// Nobody is told that a stream has data of its own when all of it is on the other side too.
pub fn only_in_covered(first: Side, second: Side) -> Total {
  proved require can_compare(first, second)
  proved require every hash: u64 { first.true_weight(hash) <= second.true_weight(hash) }
  claim succeeds and match result {
    :exact(weight) => weight == 0
    :estimated(estimate) => estimate.sample_size == 0
  }

  parts = compare(first.sketches, second.sketches)
  proof covered_side_has_no_pieces(
    parts, first.sketches, first.streams, second.sketches, second.streams,
  )
  parts.only_first.total()
}

// Every answer says that it's exact just when every sketch is.
pub fn all_answers(first: [Sketch<Text>], second: [Sketch<Text>]) -> List<Portion<Text>> {
  proved require have_one_seed(first + second)
  spec are_exact = every sketch in first + second { sketch.is_exact() }

  claim succeeds and result.size == 4 + first.size + second.size
  claim if succeeds {
    every answer in result { answer.is_exact() == are_exact }
  }

  parts = compare(first, second)
  [parts.only_first, parts.shared, parts.only_second, parts.whole] + freed_by_each(first + second)
}

// An answer that says it's exact, and has an empty breakdown, is exactly 0.
pub fn total_if_surely_empty(answer: Portion<Text>, groups: Map<Text, Int>) -> Total? {
  claim if result is some(total) { total == :exact(0) }

  is_empty = answer.totals_by(label => group_in(groups, label)).is_empty()
  if answer.is_exact() and is_empty { answer.total() } else { none }
}

// A label of a caller's own.
pub data Source is Json, Bytes { host: Text, volume: Int }
pub Source is Ordered

// Every call ends without a panic, on any sketch and any input. This is claimed here, and not by a
// `must` line in the package, so that importers don't have to prove it again.
pub fn calls_end_safely(with_text: Inputs<Text>, with_record: Inputs<Source>) {
  claim never panics
  claim terminates

  make_every_call(with_text)
  make_every_call(with_record)
}

pub data Inputs<Label: Key + Ordered + Copy + Owned> {
  sketch: Sketch<Label>,
  other: Sketch<Label>,
  sides: (List<Sketch<Label>>, List<Sketch<Label>>),
  portion: Portion<Label>,
  arrival: Item<Label>,
  capacity: Int,
  labels: Set<Label>,
  file: List<u8>,
  saved: SavedSketch<Label>,
}

// Each of the package's public functions belongs here.
fn make_every_call<Label: Key + Ordered + Copy + Owned + Json + Bytes<bytes.Anywhere>>(
  inputs: Inputs<Label>,
) {
  var sketch = copy inputs.sketch
  sketch.add(inputs.arrival.hash, inputs.arrival.weight, inputs.arrival.label)
  sketch.merge(inputs.other) catch error { _ = "{error}" }
  sketch.set_capacity(inputs.capacity) catch error { _ = "{error}" }

  _ = Sketch<Label>.new(sketch.capacity, sketch.seed)
  _ = (sketch.is_exact(), sketch.items(), sketch == inputs.other)

  total = sketch.total_where(label => inputs.labels.has(label))
  _ = (sketch.total(), total.value(), "{total}", sketch.totals_by(label => label))

  _ = compare(inputs.sides.0, inputs.sides.1) catch error { _ = "{error}" }
  _ = freed_by_each(inputs.sides.0) catch _ {}
  _ = (inputs.portion.is_exact(), inputs.portion.total(), inputs.portion.totals_by(label => label))
  _ = inputs.portion.total_where(label => inputs.labels.has(label))

  _ = (json.encode(sketch), bytes.encode(sketch))
  _ = json.decode<Sketch<Label>>(inputs.file) catch _ {}
  _ = bytes.try_decode<Sketch<Label>>(inputs.file)

  _ = (json.encode(sketch.to_saved()), bytes.encode(sketch.to_saved()))
  _ = json.decode_saved<SavedSketch<Label>>(inputs.file) catch _ {}
  _ = bytes.try_decode<SavedSketch<Label>>(inputs.file)
  _ = inputs.saved.load() catch error { _ = "{error}" }
  _ = inputs.saved.load_strict() catch error { _ = "{error}" }
}
