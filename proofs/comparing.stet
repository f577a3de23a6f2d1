// Definitions and lemmas for the proofs about comparing.stet.

part of uniqueweight

spec fn is_well_formed<Label>(leads: Map<u64, Lead<Label>>, side_count: Int) -> Bool {
  every hash, lead in leads {
    lead.item.hash == hash and 0 <= lead.side < side_count and lead.runner_up <= lead.item.weight
  }
}

spec fn top_sampled_weight<Label>(leads: Map<u64, Lead<Label>>, hash: u64) -> Int {
  leads.get(hash)?.item.weight else 0
}

// The item's greatest sampled weight on any side but this one.
spec fn sampled_weight_outside<Label>(leads: Map<u64, Lead<Label>>, hash: u64, side: Int) -> Int {
  lead = leads.get(hash) else return 0
  if lead.side == side { lead.runner_up } else { lead.item.weight }
}

// With just two sides, an item's weight outside one of them is its weight on the other.

spec fn sampled_weight_on_first<Label>(leads: Map<u64, Lead<Label>>, hash: u64) -> Int {
  sampled_weight_outside(leads, hash, second_side)
}

spec fn sampled_weight_on_second<Label>(leads: Map<u64, Lead<Label>>, hash: u64) -> Int {
  sampled_weight_outside(leads, hash, first_side)
}

// The leads have changed just by an arrival of this weight on this side.
spec fn takes_in<Label>(
  before: Map<u64, Lead<Label>>,
  after: Map<u64, Lead<Label>>,
  hash: u64,
  side: Int,
  weight: Int,
) -> Bool {
  top_sampled_weight(after, hash) == max(top_sampled_weight(before, hash), weight)
    and every other: Int {
      sampled_weight_outside(after, hash, other)
        == max(sampled_weight_outside(before, hash, other), if other == side { 0 } else { weight })
    }
}

// The leads of `compare`, once it has taken in these sketches.
spec fn are_leads_of_sides<Label: Key + Ordered + Copy + Owned>(
  leads: Map<u64, Lead<Label>>,
  first: [Sketch<Label>],
  second: [Sketch<Label>],
  cutoff: Priority?,
) -> Bool {
  is_well_formed(leads, if second.is_empty() { 1 } else { 2 }) and every hash: u64 {
    sampled_weight_on_first(leads, hash) == sampled_weight_on(first, hash, cutoff)
      and sampled_weight_on_second(leads, hash) == sampled_weight_on(second, hash, cutoff)
  }
}

// The leads of `freed_by_each`, once it has taken in these sketches.
spec fn are_leads_of_each<Label: Key + Ordered + Copy + Owned>(
  leads: Map<u64, Lead<Label>>,
  sketches: [Sketch<Label>],
  cutoff: Priority?,
) -> Bool {
  is_well_formed(leads, sketches.size)
    and (every hash: u64 {
      top_sampled_weight(leads, hash) == sampled_weight_on(sketches, hash, cutoff)
    })
    and every hash: u64 {
      every at in 0..sketches.size {
        sampled_weight_outside(leads, hash, at)
          == sampled_weight_without(sketches, at, hash, cutoff)
      }
    }
}

// Above a cutoff that's at least its own, a sketch has missed nothing of its stream.
proof fn sample_is_complete<Label: Key + Ordered + Copy + Owned>(
  sketch: Sketch<Label>,
  arrival: Item<Label>,
  cutoff: Priority?,
) {
  require sketch.accounts_for(arrival), not_above(sketch.cutoff(), cutoff)
  require is_sampled(Priority.of(arrival.hash, arrival.weight, sketch.seed), cutoff)
  claim sketch.sampled_weight(arrival.hash, cutoff) >= arrival.weight

  arriving = Priority.of(arrival.hash, arrival.weight, sketch.seed)
  if sketch.cutoff() is some(own) and cutoff is some(highest) {
    // The arrival beats the sketch's own cutoff too, so it can't have been dropped.
    priority.is_transitive(highest, own, arriving)
    prove not ranks_below(arrival, sketch.held[own.hash], sketch.seed)
  }
}

// A side's sketches have an item at its true weight if that's sampled, and otherwise not at all.
proof fn side_has_true_weight<Label: Key + Ordered + Copy + Owned>(
  side: [Sketch<Label>],
  streams: [List<Item<Label>>],
  hash: u64,
  seed: u64,
  cutoff: Priority?,
) {
  spec weight = true_weight_in_all(streams, hash)

  require are_sketches_of(side, streams)
  require every sketch in side { sketch.seed == seed and not_above(sketch.cutoff(), cutoff) }

  claim sampled_weight_on(side, hash, cutoff) == if_sampled(hash, weight, seed, cutoff)

  if side.size > 0 {
    last = side.size - 1
    side_has_true_weight(side[..last], streams[..last], hash, seed, cutoff)
    sketch_has_true_weight(side[last], streams[last], hash, cutoff)

    // If an item is sampled at one weight, it's sampled at any greater one.
    sampling_keeps_order(
      hash,
      true_weight_in_all(streams[..last], hash),
      true_weight_in(streams[last], hash),
      seed,
      cutoff,
    )
  }
}

proof fn sketch_has_true_weight<Label: Key + Ordered + Copy + Owned>(
  sketch: Sketch<Label>,
  stream: [Item<Label>],
  hash: u64,
  cutoff: Priority?,
) {
  spec weight = true_weight_in(stream, hash)

  require sketch.is_sketch_of(stream), not_above(sketch.cutoff(), cutoff)

  claim sketch.sampled_weight(hash, cutoff) == if_sampled(hash, weight, sketch.seed, cutoff)

  if stream.first_where(each => each.hash == hash and each.weight == weight) is some(arrival) {
    if is_sampled(Priority.of(hash, weight, sketch.seed), cutoff) {
      sample_is_complete(sketch, arrival, cutoff)
    }
  }
}

spec fn if_sampled(hash: u64, weight: Weight, seed: u64, cutoff: Priority?) -> Int {
  if is_sampled(Priority.of(hash, weight, seed), cutoff) { weight } else { 0 }
}

proof fn sampling_keeps_order(hash: u64, a: Weight, b: Weight, seed: u64, cutoff: Priority?) {
  claim if_sampled(hash, max(a, b), seed, cutoff)
    == max(if_sampled(hash, a, seed, cutoff), if_sampled(hash, b, seed, cutoff))
}

// Nothing that the second side covers is left for the first alone.
pub proof fn covered_side_has_no_pieces<Label: Key + Ordered + Copy + Owned>(
  parts: Comparison<Label>,
  first: [Sketch<Label>],
  first_streams: [List<Item<Label>>],
  second: [Sketch<Label>],
  second_streams: [List<Item<Label>>],
) {
  require parts.is_comparison_of(first, second), have_one_seed(first + second)
  require are_sketches_of(first, first_streams), are_sketches_of(second, second_streams)
  require every hash: u64 {
    true_weight_in_all(first_streams, hash) <= true_weight_in_all(second_streams, hash)
  }

  claim parts.only_first.pieces.size == 0

  if parts.only_first.pieces.size > 0 {
    hash = parts.only_first.pieces.key_at(0)
    seed = (first + second).first()?.seed else 0
    cutoff = parts.whole.cutoff
    side_has_true_weight(first, first_streams, hash, seed, cutoff)
    side_has_true_weight(second, second_streams, hash, seed, cutoff)
    sampling_keeps_order(
      hash,
      true_weight_in_all(first_streams, hash),
      true_weight_in_all(second_streams, hash),
      seed,
      cutoff,
    )
  }
}

// Exact sketches have every item at its true weight.
proof fn exact_side_has_true_weights<Label: Key + Ordered + Copy + Owned>(
  side: [Sketch<Label>],
  streams: [List<Item<Label>>],
  hash: u64,
) {
  require are_sketches_of(side, streams), every sketch in side { sketch.is_exact() }
  claim sampled_weight_on(side, hash, none) == true_weight_in_all(streams, hash)

  if side.size > 0 {
    last = side.size - 1
    exact_side_has_true_weights(side[..last], streams[..last], hash)
    sketch_has_true_weight(side[last], streams[last], hash, none)
  }
}

// A sum over pieces can be taken over any list of different hashes that has all of theirs.
proof fn sum_by_hash<Label>(
  pieces: [MapEntry<u64, Piece<Label>>],
  hashes: [u64],
  part_of: fn(u64) -> Int,
) {
  require hashes.all_distinct(hash => hash), pieces.all_distinct(entry => entry.key)
  require every entry in pieces { hashes.has(entry.key) }
  require every hash in hashes {
    part_of(hash) == 0 or any entry in pieces { entry.key == hash }
  }

  claim pieces.sum(entry => part_of(entry.key)) == hashes.sum(part_of)

  if pieces.last() is some(last) and hashes.find(last.key) is some(at) {
    sum_by_hash(pieces[..pieces.size - 1], hashes.without(at), part_of)
  }
}

proof fn portion_adds_up<Label: Copy + Owned>(
  portion: Portion<Label>,
  hashes: [u64],
  part_of: fn(u64) -> Int,
) {
  require hashes.all_distinct(hash => hash)
  require every hash: u64 {
    part_of(hash) == 0 or (hashes.has(hash) and portion.pieces.has(hash))
  }

  require every hash, piece in portion.pieces {
    part_of(hash) == piece.excess.weight - piece.excess.beyond
  }

  claim excess_where(portion.pieces.values(), _ => true) == hashes.sum(part_of)

  sum_by_hash(portion.pieces.entry_list(), hashes, part_of)
}

// With only exact sketches, each answer's pieces add up to its true total.
pub proof fn exact_parts_are_true<Label: Key + Ordered + Copy + Owned>(
  parts: Comparison<Label>,
  first: [Sketch<Label>],
  first_streams: [List<Item<Label>>],
  second: [Sketch<Label>],
  second_streams: [List<Item<Label>>],
  hashes: [u64],
) {
  require parts.is_comparison_of(first, second),
    every sketch in first + second { sketch.is_exact() }
  require are_sketches_of(first, first_streams), are_sketches_of(second, second_streams)
  require lists_items_of(hashes, first_streams), lists_items_of(hashes, second_streams)
  claim excess_where(parts.only_first.pieces.values(), _ => true) == hashes.sum(
    hash => max(
      0,
      true_weight_in_all(first_streams, hash) - true_weight_in_all(second_streams, hash),
    )
  )
  claim excess_where(parts.shared.pieces.values(), _ => true) == hashes.sum(
    hash => min(true_weight_in_all(first_streams, hash), true_weight_in_all(second_streams, hash))
  )
  claim excess_where(parts.only_second.pieces.values(), _ => true) == hashes.sum(
    hash => max(
      0,
      true_weight_in_all(second_streams, hash) - true_weight_in_all(first_streams, hash),
    )
  )
  claim excess_where(parts.whole.pieces.values(), _ => true) == hashes.sum(
    hash => max(true_weight_in_all(first_streams, hash), true_weight_in_all(second_streams, hash))
  )

  prove every hash: u64 {
    parts.splits(
      hash,
      true_weight_in_all(first_streams, hash),
      true_weight_in_all(second_streams, hash),
    )
  } by {
    exact_side_has_true_weights(first, first_streams, hash)

    // The second side is just like the first.
    exact_side_has_true_weights(second, second_streams, hash)
  }

  portion_adds_up(
    parts.only_first,
    hashes,
    hash => max(
      0,
      true_weight_in_all(first_streams, hash) - true_weight_in_all(second_streams, hash),
    ),
  )
  portion_adds_up(
    parts.shared,
    hashes,
    hash => min(true_weight_in_all(first_streams, hash), true_weight_in_all(second_streams, hash)),
  )
  portion_adds_up(
    parts.only_second,
    hashes,
    hash => max(
      0,
      true_weight_in_all(second_streams, hash) - true_weight_in_all(first_streams, hash),
    ),
  )
  portion_adds_up(
    parts.whole,
    hashes,
    hash => max(true_weight_in_all(first_streams, hash), true_weight_in_all(second_streams, hash)),
  )
}
