// The terms that the claims about sketches, and about saving them, are stated in.

part of uniqueweight

// The sketch holds only arrivals from this stream, and has missed none that it should hold.
pub spec fn Sketch.is_sketch_of(self, stream: [Item<Label>]) -> Bool {
  (every _, item in @held { stream.has(item) })
    and every arrival in stream { @accounts_for(arrival) }
}

// The sketch has no use for this arrival. It weighs nothing, or its item is held at least as heavy,
// or the sketch is full of items of higher priority.
pub spec fn Sketch.accounts_for(self, arrival: Item<Label>) -> Bool {
  arrival.weight == 0
    or (@held.get(arrival.hash) is some(item) and is_repeat_of(arrival, item))
    or (@held.size > @capacity and every _, item in @held { ranks_below(arrival, item, @seed) })
}

pub spec fn Sketch.holds(self, item: Item<Label>) -> Bool { @held.get(item.hash) == item }

// The same item, either lighter, or as heavy and with a label that doesn't sort earlier.
pub spec fn is_repeat_of<Label: Ordered>(arrival: Item<Label>, item: Item<Label>) -> Bool {
  arrival.hash == item.hash
    and arrival.weight <= item.weight
    and (arrival.weight < item.weight or item.label <= arrival.label)
}

// The list has each of the stream's items that weighs anything, once, at its greatest weight.
pub spec fn is_distinct_items_of<Label: Ordered>(
  items: [Item<Label>],
  stream: [Item<Label>],
) -> Bool {
  items.all_distinct(item => item.hash)
    and (every item in items { item.weight > 0 and stream.has(item) })
    and every arrival in stream {
      arrival.weight == 0 or any item in items { is_repeat_of(arrival, item) }
    }
}

// The checksums that a file has. Ordinary reading is proved to check just these, and strict reading
// to need at least one.
spec fn SavedSketch.checksums(self) -> [u64] {
  (if @checksum is some(written) { [written] } else { [] })
    + if @checksum_copy == no_copy { [] } else { [@checksum_copy] }
}

// A sketch of this capacity could hold all of these items at once.
pub spec fn could_be_held<Label>(items: [Item<Label>], capacity: Capacity) -> Bool {
  items.size <= capacity + 1
    and items.all_distinct(item => item.hash)
    and every item in items { item.weight > 0 }
}

pub spec fn weight_where<Label>(items: [Item<Label>], matches: fn(Label) -> Bool) -> Int {
  items.sum(item => if matches(item.label) { item.weight } else { 0 })
}

spec fn ranks_below<Label>(a: Item<Label>, b: Item<Label>, seed: u64) -> Bool {
  opaque
  is_below(Priority.of(a.hash, a.weight, seed), Priority.of(b.hash, b.weight, seed))
}

spec fn is_queue_of<Label>(queue: [Priority], held: Map<u64, Item<Label>>, seed: u64) -> Bool {
  is_heap(queue, is_below) and has_entry_for_each(queue, held, seed)
}

spec fn has_entry_for_each<Label>(
  entries: [Priority],
  held: Map<u64, Item<Label>>,
  seed: u64,
) -> Bool {
  entries.size == held.size
    and entries.all_distinct(entry => entry.hash)
    and every entry in entries {
      held.has(entry.hash)
        and entry.weight <= held[entry.hash].weight
        and entry.noise == noise_for(entry.hash, seed)
    }
}

spec fn is_front_current<Label>(queue: [Priority], held: Map<u64, Item<Label>>) -> Bool {
  queue.size == 0 or held.get(queue[0].hash)?.weight == queue[0].weight
}
