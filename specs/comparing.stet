// The terms that the claims about comparisons are stated in.
//
// An item's true weight is its greatest in the streams themselves. Its sampled weight is the one
// that their sketches hold, or 0 if it isn't in the comparison's sample.

part of uniqueweight

pub spec fn have_one_seed<Label: Key + Ordered + Copy + Owned>(sketches: [Sketch<Label>]) -> Bool {
  every sketch in sketches { sketch.seed == sketches[0].seed }
}

pub spec fn are_sketches_of<Label: Key + Ordered + Copy + Owned>(
  sketches: [Sketch<Label>],
  streams: [List<Item<Label>>],
) -> Bool {
  sketches.size == streams.size
    and every at, sketch in sketches { sketch.is_sketch_of(streams[at]) }
}

// The list has no hash twice, and has that of every item that weighs anything.
pub spec fn lists_items_of<Label>(hashes: [u64], streams: [List<Item<Label>>]) -> Bool {
  hashes.all_distinct(hash => hash)
    and every hash: u64 { true_weight_in_all(streams, hash) == 0 or hashes.has(hash) }
}

// An item's greatest weight in any of these streams, or 0 if it's absent.
pub spec fn true_weight_in_all<Label>(streams: [List<Item<Label>>], hash: u64) -> Weight {
  last = streams.last() else return 0
  max(true_weight_in_all(streams[..streams.size - 1], hash), true_weight_in(last, hash))
}

pub spec fn true_weight_in<Label>(stream: [Item<Label>], hash: u64) -> Weight {
  claim every arrival in stream { arrival.hash != hash or arrival.weight <= result }
  claim result == 0 or any arrival in stream { arrival.hash == hash and arrival.weight == result }

  last = stream.last() else return 0
  max(
    true_weight_in(stream[..stream.size - 1], hash),
    if last.hash == hash { last.weight } else { 0 },
  )
}

// These are the earlier names of those two. They're public, so an importer's claims may use them.

pub spec fn weight_in_all<Label>(streams: [List<Item<Label>>], hash: u64) -> Weight {
  true_weight_in_all(streams, hash)
}

pub spec fn weight_in<Label>(stream: [Item<Label>], hash: u64) -> Weight {
  true_weight_in(stream, hash)
}

// Every item is split by its sampled weights on the two sides.
pub spec fn Comparison.is_comparison_of<Label: Key + Ordered + Copy + Owned>(
  self,
  first: [Sketch<Label>],
  second: [Sketch<Label>],
) -> Bool {
  cutoff = @whole.cutoff
  is_highest_cutoff(cutoff, first + second) and @has_cutoff(cutoff) and every hash: u64 {
    @splits(hash, sampled_weight_on(first, hash, cutoff), sampled_weight_on(second, hash, cutoff))
  }
}

// Every item counts at its sampled weight in this sketch beyond that in the others.
pub spec fn Portion.is_freed_by<Label: Key + Ordered + Copy + Owned>(
  self,
  sketches: [Sketch<Label>],
  at: Int,
) -> Bool {
  0 <= at < sketches.size and is_highest_cutoff(@cutoff, sketches) and every hash: u64 {
    @counts(
      hash,
      sketches[at].sampled_weight(hash, @cutoff),
      sampled_weight_without(sketches, at, hash, @cutoff),
    )
  }
}

// The total is exact just when there's no cutoff, and is then the sum of the matching pieces.
pub spec fn Portion.is_total_where(self, total: Total, matches: fn(Label) -> Bool) -> Bool {
  match total {
    :exact(weight) => @cutoff is none and weight == excess_where(@pieces.values(), matches)
    :estimated(estimate) => @cutoff is not none and 0 <= estimate.sample_size <= @pieces.size
  }
}

spec fn excess_where<Label>(pieces: [Piece<Label>], matches: fn(Label) -> Bool) -> Int {
  pieces.sum(piece => if matches(piece.label) {
    piece.excess.weight - piece.excess.beyond
  } else {
    0
  })
}

spec fn Comparison.has_cutoff(self, cutoff: Priority?) -> Bool {
  @only_first.cutoff == cutoff
    and @shared.cutoff == cutoff
    and @only_second.cutoff == cutoff
    and @whole.cutoff == cutoff
}

spec fn Comparison.splits(self, hash: u64, first: Int, second: Int) -> Bool {
  @only_first.counts(hash, first, second)
    and @shared.counts(hash, min(first, second), 0)
    and @only_second.counts(hash, second, first)
    and @whole.counts(hash, max(first, second), 0)
}

// The item has a piece for its weight beyond the other, just when that's anything.
spec fn Portion.counts(self, hash: u64, weight: Int, beyond: Int) -> Bool {
  if @pieces.get(hash) is some(piece) {
    piece.excess.weight == weight and piece.excess.beyond == beyond
  } else {
    weight <= beyond
  }
}

spec fn is_highest_cutoff<Label: Key + Ordered + Copy + Owned>(
  cutoff: Priority?,
  sketches: [Sketch<Label>],
) -> Bool {
  (every sketch in sketches { not_above(sketch.cutoff(), cutoff) })
    and (cutoff is none or any sketch in sketches { sketch.cutoff() == cutoff })
}

// Having no cutoff is lowest of all.
spec fn not_above(a: Priority?, b: Priority?) -> Bool {
  lower = a else return true
  b is some(higher) and not is_below(higher, lower)
}

// This is 0 for an item that isn't in the sample.
spec fn Sketch.sampled_weight(self, hash: u64, cutoff: Priority?) -> Int {
  item = @held.get(hash) else return 0
  if is_sampled(Priority.of(hash, item.weight, @seed), cutoff) { item.weight } else { 0 }
}

// The item's greatest sampled weight in any of these sketches.
spec fn sampled_weight_on<Label: Key + Ordered + Copy + Owned>(
  side: [Sketch<Label>],
  hash: u64,
  cutoff: Priority?,
) -> Int {
  claim result >= 0 and every sketch in side { sketch.sampled_weight(hash, cutoff) <= result }
  claim result == 0 or any sketch in side { sketch.sampled_weight(hash, cutoff) == result }

  last = side.last() else return 0
  max(sampled_weight_on(side[..side.size - 1], hash, cutoff), last.sampled_weight(hash, cutoff))
}

// The item's greatest sampled weight in any sketch but the one at this position.
spec fn sampled_weight_without<Label: Key + Ordered + Copy + Owned>(
  sketches: [Sketch<Label>],
  at: Int,
  hash: u64,
  cutoff: Priority?,
) -> Int {
  if 0 <= at < sketches.size {
    max(
      sampled_weight_on(sketches[..at], hash, cutoff),
      sampled_weight_on(sketches[at + 1..], hash, cutoff),
    )
  } else {
    sampled_weight_on(sketches, hash, cutoff)
  }
}
