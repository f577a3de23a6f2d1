// Lemmas for the claims in uniqueweight.stet and saving.stet.

part of uniqueweight

// The queue still matches the items after one is made heavier, added, or put in the lowest's place.
proof fn queue_follows_items<Label>(
  before: [Priority],
  after: [Priority],
  held_before: Map<u64, Item<Label>>,
  held: Map<u64, Item<Label>>,
  entry: Priority,
  seed: u64,
) {
  require is_queue_of(before, held_before, seed), is_heap(after, is_below)
  require entry.noise == noise_for(entry.hash, seed), after.size == held.size
  require held.has(entry.hash) and held[entry.hash].weight == entry.weight

  spec is_swap = not held_before.has(entry.hash) and after.size == before.size

  require if held_before.has(entry.hash) {
    after == before and held_before[entry.hash].weight <= entry.weight
  } else if is_swap {
    before.size > 0 and is_permutation(after, before.with_item_at(0, entry))
  } else {
    is_permutation(after, before + [entry])
  }

  require every hash: u64 {
    hash == entry.hash
      or if is_swap and hash == before[0].hash {
        not held.has(hash)
      } else {
        identical(held.get(hash), held_before.get(hash))
      }
  }

  claim is_queue_of(after, held, seed)

  // Each kind of change has its own step, which keeps the search short for any type of label.
  if held_before.has(entry.hash) {
    prove has_entry_for_each(before, held, seed)
  } else if is_swap {
    reordering_keeps_queue(before.with_item_at(0, entry), after, held, seed)
  } else {
    reordering_keeps_queue(before + [entry], after, held, seed)
  }
}

proof fn reordering_keeps_queue<Label>(
  before: [Priority],
  after: [Priority],
  held: Map<u64, Item<Label>>,
  seed: u64,
) {
  require has_entry_for_each(before, held, seed), is_permutation(after, before)
  claim has_entry_for_each(after, held, seed)

  // The hashes are still distinct in their new order.
  permutation_distinct(after, before, entry => entry.hash)
}

proof fn ranks_are_ordered<Label>(a: Item<Label>, b: Item<Label>, c: Item<Label>, seed: u64) {
  about ranks_below(a, b, seed), ranks_below(b, c, seed)
  claim if ranks_below(a, b, seed) and ranks_below(b, c, seed) { ranks_below(a, c, seed) }
}

proof fn ranks_compare<Label>(a: Item<Label>, b: Item<Label>, seed: u64) {
  about ranks_below(a, b, seed)
  claim ranks_below(a, b, seed)
    == if a.hash == b.hash { a.weight < b.weight } else { not ranks_below(b, a, seed) }
}

// A rank depends on the hash and the weight, and not on the label.
proof fn repeat_ranks_no_higher<Label: Ordered>(
  repeat: Item<Label>,
  item: Item<Label>,
  other: Item<Label>,
  seed: u64,
) {
  about is_repeat_of(repeat, item), ranks_below(item, other, seed)
  claim if is_repeat_of(repeat, item) and ranks_below(item, other, seed) {
    ranks_below(repeat, other, seed)
  }
}

proof fn front_is_lowest<Label: Key + Ordered + Copy + Owned>(sketch: Sketch<Label>) {
  spec queue = sketch.queue.items()
  claim if queue.size > 0 {
    sketch.held.has(queue[0].hash)
      and queue[0] == Priority.of(queue[0].hash, sketch.held[queue[0].hash].weight, sketch.seed)
      and every _, item in sketch.held {
        not ranks_below(item, sketch.held[queue[0].hash], sketch.seed)
      }
  }

  if queue.size > 0 {
    // The queue has as many hashes as there are items, so it has every item's.
    pigeonhole(queue, entry => entry.hash, sketch.held.keys())
    orders_a_heap(queue)

    // No entry is below the front.
    heap_root_is_minimum(queue, is_below)
    lowest = sketch.held[queue[0].hash]
    prove every entry in queue {
      not ranks_below(sketch.held[entry.hash], lowest, sketch.seed)
    } by {
      current = Priority.of(entry.hash, sketch.held[entry.hash].weight, sketch.seed)

      // An entry can only understate its item's weight.
      priority.rises_with_weight(current, entry)

      // The item is no lower than its entry, which is no lower than the front.
      priority.is_transitive(current, entry, queue[0])
    }
  }
}

// An arrival that's taken in leaves nothing unaccounted for, even if it pushes the lowest item out.
proof fn change_accounts_for_all<Label: Key + Ordered + Copy + Owned>(
  before: Sketch<Label>,
  after: Sketch<Label>,
  arrival: Item<Label>,
) {
  spec is_full = before.held.size > before.capacity
  spec lowest = before.held[before.queue.items()[0].hash]
  spec is_swap = is_full and not before.held.has(arrival.hash)

  require after.capacity == before.capacity, after.seed == before.seed, after.holds(arrival)
  require after.held.size >= before.held.size
  require if before.held.get(arrival.hash) is some(item) { is_repeat_of(item, arrival) }
  require if is_full { not ranks_below(arrival, lowest, before.seed) }
  require every hash: u64 {
    hash == arrival.hash
      or if is_swap and hash == lowest.hash {
        not after.held.has(hash)
      } else {
        identical(after.held.get(hash), before.held.get(hash))
      }
  }

  claim every earlier: Item<Label> {
    if before.accounts_for(earlier) { after.accounts_for(earlier) }
  }

  front_is_lowest(before)
  if is_full {
    prove every _, item in after.held { not ranks_below(item, lowest, before.seed) }
    prove if is_swap {
      every _, item in after.held { ranks_below(lowest, item, before.seed) }
    }

    prove every earlier: Item<Label> {
      if ranks_below(earlier, lowest, before.seed) { after.accounts_for(earlier) }
    }
  }
}

proof fn has_more_keys<Value>(small: Map<u64, Value>, large: Map<u64, Value>) {
  require every hash, _ in small { large.has(hash) }
  claim small.size <= large.size
  claim if small.size == large.size {
    every hash, _ in large { small.has(hash) }
  }

  pigeonhole(small.keys(), hash => hash, large.keys())
}

// A sketch that has taken in another's items has no use for those that the other one dropped.
proof fn held_items_stand_for_all<Label: Key + Ordered + Copy + Owned>(
  sketch: Sketch<Label>,
  other: Sketch<Label>,
  arrival: Item<Label>,
) {
  require sketch.seed == other.seed, sketch.capacity <= other.capacity
  require every _, item in other.held { sketch.accounts_for(item) }
  claim if other.accounts_for(arrival) { sketch.accounts_for(arrival) }

  if other.held.size > other.capacity
      and every _, item in other.held { ranks_below(arrival, item, sketch.seed) } {
    if every hash, item in other.held {
      sketch.held.has(hash) and is_repeat_of(item, sketch.held[hash])
    } {
      has_more_keys(other.held, sketch.held)
    }
  }
}

proof fn holds_what_other_holds<Label: Key + Ordered + Copy + Owned>(
  a: Sketch<Label>,
  b: Sketch<Label>,
  item: Item<Label>,
) {
  require a.seed == b.seed, a.capacity == b.capacity, a.holds(item)
  require b.accounts_for(item), every _, each in b.held { a.accounts_for(each) }
  claim b.holds(item)

  // If b had dropped the item, a would hold it along with all of b's, which is one too many.
  if not b.held.has(item.hash) { has_more_keys(b.held, a.held) }
}

// A stream has only one sketch for each capacity and seed.
pub proof fn sketch_is_unique<Label: Key + Ordered + Copy + Owned>(
  a: Sketch<Label>,
  b: Sketch<Label>,
  stream: [Item<Label>],
) {
  require a.seed == b.seed, a.capacity == b.capacity, a.is_sketch_of(stream), b.is_sketch_of(stream)
  claim a == b

  prove every _, item in a.held { b.holds(item) } by { holds_what_other_holds(a, b, item) }
  prove every _, item in b.held { a.holds(item) } by { holds_what_other_holds(b, a, item) }
}

// A sketch is exact just when its stream's distinct items fit, and then it holds all of them.
pub proof fn exact_when_items_fit<Label: Key + Ordered + Copy + Owned>(
  sketch: Sketch<Label>,
  stream: [Item<Label>],
  items: [Item<Label>],
) {
  require sketch.is_sketch_of(stream), is_distinct_items_of(items, stream)
  claim sketch.is_exact() == (items.size <= sketch.capacity)
  claim if sketch.is_exact() { is_permutation(sketch.held.values(), items) }

  hashes = items.map(item => item.hash)
  pigeonhole(sketch.held.keys(), hash => hash, hashes)
  if sketch.is_exact() {
    prove every item in items { sketch.holds(item) }

    pigeonhole(items, item => item.hash, sketch.held.keys())

    // Items with different hashes are different.
    prove items.all_distinct(item => item) by {
      prove every i in 0..items.size {
        every j in 0..i { items[i].hash != items[j].hash }
      }
    }

    pigeonhole(items, item => item, sketch.held.values())
  }
}

// Counting what a sketch kept of a list tells whether it could hold all of that list.
proof fn holds_all_that_could_be_held<Label: Key + Ordered + Copy + Owned>(
  sketch: Sketch<Label>,
  items: [Item<Label>],
) {
  require sketch.is_sketch_of(items)
  claim (sketch.held.size == items.size) == could_be_held(items, sketch.capacity)

  if could_be_held(items, sketch.capacity) { exact_when_items_fit(sketch, items, items) }
  if sketch.held.size == items.size { pigeonhole(sketch.held.values(), item => item, items) }
}

// A sketch's own items stand for its whole stream.
pub proof fn items_stand_for_stream<Label: Key + Ordered + Copy + Owned>(
  sketch: Sketch<Label>,
  loaded: Sketch<Label>,
  items: [Item<Label>],
  stream: [Item<Label>],
) {
  require sketch.is_sketch_of(stream), is_permutation(items, sketch.held.values())
  require loaded.seed == sketch.seed, loaded.capacity == sketch.capacity, loaded.is_sketch_of(items)
  claim loaded == sketch and loaded.is_sketch_of(stream)

  sketch_is_unique(loaded, sketch, items)
}
