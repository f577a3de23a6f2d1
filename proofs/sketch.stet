// Lemmas for the claims in uniqueweight.stet.

part of uniqueweight

// The queue still matches the items after one is made heavier, added, or put in the lowest's place.
proof fn queue_follows_items<Label>(
  before: [Priority],
  after: [Priority],
  held_before: Map<u64, Item<Label>>,
  held: Map<u64, Item<Label>>,
  entry: Priority,
  seed: u64,
) {
  require is_queue_of(before, held_before, seed), is_heap(after, is_below)
  require entry.noise == noise_for(entry.hash, seed), after.size == held.size
  require held.has(entry.hash) and held[entry.hash].weight == entry.weight

  spec is_swap = not held_before.has(entry.hash) and after.size == before.size

  require if held_before.has(entry.hash) {
    after == before and held_before[entry.hash].weight <= entry.weight
  } else if is_swap {
    before.size > 0 and is_permutation(after, before.with_item_at(0, entry))
  } else {
    is_permutation(after, before + [entry])
  }

  require every hash: u64 {
    hash == entry.hash
      or if is_swap and hash == before[0].hash {
        not held.has(hash)
      } else {
        identical(held.get(hash), held_before.get(hash))
      }
  }

  claim is_queue_of(after, held, seed)

  if not held_before.has(entry.hash) {
    entries = if is_swap { before.with_item_at(0, entry) } else { before + [entry] }
    prove entries.all_distinct(each => each.hash)
    permutation_distinct(after, entries, each => each.hash)
    permutation_has_same_items(after, entries)
    prove every hash, _ in held {
      any each in entries { each.hash == hash }
    }
  }
}
