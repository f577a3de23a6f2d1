// Compares streams by their sketches.
//
// Above the highest of their cutoffs, every sketch holds all of its stream. So that's the sample:
// an item that one sketch has there and another lacks really is absent from the other's stream, or
// too light in it to be sampled. The sample can be far larger than any one capacity.

part of uniqueweight

// Why sketches couldn't be compared. With different seeds their samples have nothing to do with
// each other, so what's shared would look new.
pub type CompareError = different_seed

pub CompareError is Shown {
  fn text(self) -> Text { "can't compare sketches that have different seeds" }
}

// `shared` counts each item at the lesser of its two weights, and `whole` at the greater. The other
// two count what it weighs on one side beyond its weight on the other.
pub data Comparison<Label: Copy + Owned> {
  only_first: Portion<Label>,
  shared: Portion<Label>,
  only_second: Portion<Label>,
  whole: Portion<Label>,
}

// One answer of a comparison, which can be totaled as a sketch can. It has a piece for each sampled
// item that counts toward it, by hash.
pub type Portion<Label: Copy + Owned> { pieces: Map<u64, Piece<Label>>, cutoff: Priority? }

data Piece<Label> { excess: Excess, label: Label } where excess.beyond < excess.weight

// An item's heaviest arrival, a side that has it at that weight, and its greatest weight on any
// other side.
data Lead<Label> { item: Item<Label>, side: Int, runner_up: Weight }

// Each side stands for the combined stream of its sketches. The answers are exact just when every
// sketch is. An item has the label of its heaviest arrival on either side.
pub fn compare<Label: Key + Ordered + Copy + Owned>(
  first: [Sketch<Label>],
  second: [Sketch<Label>],
) -> Comparison<Label> fails CompareError {
  claim succeeds == have_one_seed(first + second)
  claim if succeeds { result.is_comparison_of(first, second) }

  if (first.first()?.seed else second.first()?.seed) is some(seed) {
    if not (all_have_seed(first, seed) and all_have_seed(second, seed)) { fail :different_seed }
  }

  cutoff = highest_cutoff(second, highest_cutoff(first, none))
  var leads = Map<u64, Lead<Label>>()
  for at, sketch in first {
    invariant are_leads_of(leads, first[..at], [], cutoff)

    add_sample(edit leads, 0, sketch, cutoff)
  }

  for at, sketch in second {
    invariant are_leads_of(leads, first, second[..at], cutoff)

    add_sample(edit leads, 1, sketch, cutoff)
  }

  empty = Portion<Label> { pieces: Map(), cutoff }
  var parts = Comparison { only_first: empty, shared: empty, only_second: empty, whole: empty }
  for _, lead in leads {
    invariant parts.has_cutoff(cutoff)
    invariant every hash: u64 {
      if _rest.has(hash) {
        parts.splits(hash, 0, 0)
      } else {
        parts.splits(hash, weight_outside(leads, hash, 1), weight_outside(leads, hash, 0))
      }
    }

    edit only = if lead.side == 0 { parts.only_first } else { parts.only_second }
    only.add(lead.item, lead.item.weight, beyond: lead.runner_up)
    parts.shared.add(lead.item, lead.runner_up, beyond: 0)
    parts.whole.add(lead.item, lead.item.weight, beyond: 0)
  }

  parts
}

// What deleting each sketch's stream alone would free, in order. That's `only_first`, with it on
// the first side and all the rest on the second, but it takes just one pass over the sketches.
pub fn freed_by_each<Label: Key + Ordered + Copy + Owned>(
  sketches: [Sketch<Label>],
) -> List<Portion<Label>> fails CompareError {
  claim succeeds == have_one_seed(sketches)
  claim if succeeds {
    result.size == sketches.size
      and every at, portion in result { portion.is_freed_by(sketches, at) }
  }

  if sketches.first() is some(one) and not all_have_seed(sketches, one.seed) {
    fail :different_seed
  }

  cutoff = highest_cutoff(sketches, none)
  var leads = Map<u64, Lead<Label>>()
  for side, sketch in sketches {
    invariant is_well_formed(leads, side)
    invariant every hash: u64 {
      top_weight(leads, hash) == weight_on(sketches[..side], hash, cutoff)
    }

    invariant every hash: u64 {
      every at in 0..side {
        weight_outside(leads, hash, at) == weight_without(sketches[..side], at, hash, cutoff)
      }
    }

    add_sample(edit leads, side, sketch, cutoff)
  }

  var freed = List.filled(sketches.size, Portion<Label> { pieces: Map(), cutoff })
  for _, lead in leads {
    invariant freed.size == sketches.size
    invariant every at, portion in freed {
      portion.cutoff == cutoff and every hash: u64 {
        portion.counts(
          hash,
          if _rest.has(hash) { 0 } else { top_weight(leads, hash) },
          weight_outside(leads, hash, at),
        )
      }
    }

    freed[lead.side].add(lead.item, lead.item.weight, beyond: lead.runner_up)
  }

  freed
}

// Whether every sketch in the comparison was exact. Only then does a total of 0, or an empty
// breakdown, show that there's nothing here.
pub fn Portion.is_exact(self) -> Bool { @cutoff is none }

pub fn Portion.total(self) -> Total {
  claim @is_total_where(result, _ => true)

  @total_where(_ => true)
}

// The same, for the items whose labels match.
pub fn Portion.total_where(self, matches: fn(Label) -> Bool) -> Total {
  claim @is_total_where(result, matches)

  total_of(@pieces, @cutoff, piece => matches(piece.label), piece => piece.excess)
}

// A total for each group of labels that adds anything, in ascending order of group. Unless this is
// exact, any or all of those groups may be missing, since none of their items were sampled.
pub fn Portion.totals_by<Label, Group: Key + Ordered + Copy + Owned>(
  self,
  group_of: fn(Label) -> Group,
) -> Map<Group, Total> {
  claim every _, total in result { (total is :exact(_)) == @is_exact() }
  claim if @is_exact() {
    every _, piece in @pieces { result.has(group_of(piece.label)) }
  }

  totals_of_groups(
    @pieces,
    @cutoff,
    _ => true,
    piece => piece.excess,
    piece => group_of(piece.label),
  )
}

fn Portion.add(edit self, item: Item<Label>, weight: Weight, beyond: Weight) {
  if weight > beyond {
    @pieces[item.hash] = Piece { excess: Excess { weight, beyond }, label: item.label }
  }
}

fn all_have_seed<Label: Key + Ordered + Copy + Owned>(
  sketches: [Sketch<Label>],
  seed: u64,
) -> Bool {
  sketches.all(sketch => sketch.seed == seed)
}

// An exact sketch has no cutoff, so it never thins the sample.
fn highest_cutoff<Label: Key + Ordered + Copy + Owned>(
  sketches: [Sketch<Label>],
  at_least: Priority?,
) -> Priority? {
  claim not_above(at_least, result)
    and every sketch in sketches { not_above(sketch.cutoff(), result) }
  claim result == at_least or any sketch in sketches { sketch.cutoff() == result }

  var highest = at_least
  for at, sketch in sketches {
    invariant not_above(at_least, highest)
      and every each in sketches[..at] { not_above(each.cutoff(), highest) }

    cutoff = sketch.cutoff() else continue
    if highest is some(other) and is_below(cutoff, other) { continue }
    highest = cutoff
  }

  highest
}

// Takes in the sampled items of a sketch that's on this side.
fn add_sample<Label: Key + Ordered + Copy + Owned>(
  edit leads: Map<u64, Lead<Label>>,
  side: Int,
  sketch: Sketch<Label>,
  cutoff: Priority?,
) {
  spec was_well_formed = side >= 0 and is_well_formed(old leads, side + 1)

  claim if was_well_formed {
    is_well_formed(leads, side + 1) and every hash: u64 {
      takes_in(old leads, leads, hash, side, sketch.sampled_weight(hash, cutoff))
    }
  }

  for hash, item in sketch.held {
    invariant if was_well_formed {
      is_well_formed(leads, side + 1) and every each: u64 {
        takes_in(
          old leads,
          leads,
          each,
          side,
          if _rest.has(each) { 0 } else { sketch.sampled_weight(each, cutoff) },
        )
      }
    }

    if not is_sampled(Priority.of(hash, item.weight, sketch.seed), cutoff) { continue }

    edit lead = leads.get_or_insert_by(hash, () => Lead { item, side, runner_up: 0 })
    if side != lead.side {
      lead.runner_up = max(lead.runner_up, min(item.weight, lead.item.weight))
      if item.weight > lead.item.weight { lead.side = side }
    }

    if supersedes(item.weight, item.label, lead.item) { lead.item = item }
  }
}

// The item that sets the cutoff may be heavier in another stream. Its own draw chose the cutoff, so
// scaling it up to that would make estimates too high on average, and so it only counts at a weight
// that needs no scaling. Leaving it out altogether would make them too low.
fn is_sampled(arrival: Priority, cutoff: Priority?) -> Bool {
  lowest = cutoff else return true
  is_below(lowest, arrival)
    and (arrival.hash != lowest.hash or lowest.is_reached_by(arrival.weight))
}

// The claims are written in terms of these definitions.

pub spec fn have_one_seed<Label: Key + Ordered + Copy + Owned>(sketches: [Sketch<Label>]) -> Bool {
  every sketch in sketches { sketch.seed == sketches[0].seed }
}

pub spec fn are_sketches_of<Label: Key + Ordered + Copy + Owned>(
  sketches: [Sketch<Label>],
  streams: [List<Item<Label>>],
) -> Bool {
  sketches.size == streams.size
    and every at, sketch in sketches { sketch.is_sketch_of(streams[at]) }
}

// The list has no hash twice, and has that of every item that weighs anything.
pub spec fn lists_items_of<Label>(hashes: [u64], streams: [List<Item<Label>>]) -> Bool {
  hashes.all_distinct(hash => hash)
    and every hash: u64 { weight_in_all(streams, hash) == 0 or hashes.has(hash) }
}

// An item's greatest weight in any of these streams, or 0 if it's absent.
pub spec fn weight_in_all<Label>(streams: [List<Item<Label>>], hash: u64) -> Weight {
  last = streams.last() else return 0
  max(weight_in_all(streams[..streams.size - 1], hash), weight_in(last, hash))
}

pub spec fn weight_in<Label>(stream: [Item<Label>], hash: u64) -> Weight {
  claim every arrival in stream { arrival.hash != hash or arrival.weight <= result }
  claim result == 0 or any arrival in stream { arrival.hash == hash and arrival.weight == result }

  last = stream.last() else return 0
  max(weight_in(stream[..stream.size - 1], hash), if last.hash == hash { last.weight } else { 0 })
}

// Every item is split by its sampled weights on the two sides.
pub spec fn Comparison.is_comparison_of<Label: Key + Ordered + Copy + Owned>(
  self,
  first: [Sketch<Label>],
  second: [Sketch<Label>],
) -> Bool {
  cutoff = @whole.cutoff
  is_highest_cutoff(cutoff, first + second) and @has_cutoff(cutoff) and every hash: u64 {
    @splits(hash, weight_on(first, hash, cutoff), weight_on(second, hash, cutoff))
  }
}

// Every item counts at its sampled weight in this sketch beyond that in the others.
pub spec fn Portion.is_freed_by<Label: Key + Ordered + Copy + Owned>(
  self,
  sketches: [Sketch<Label>],
  at: Int,
) -> Bool {
  0 <= at < sketches.size and is_highest_cutoff(@cutoff, sketches) and every hash: u64 {
    @counts(
      hash,
      sketches[at].sampled_weight(hash, @cutoff),
      weight_without(sketches, at, hash, @cutoff),
    )
  }
}

// The total is exact just when there's no cutoff, and is then the sum of the matching pieces.
pub spec fn Portion.is_total_where(self, total: Total, matches: fn(Label) -> Bool) -> Bool {
  match total {
    :exact(weight) => @cutoff is none and weight == excess_where(@pieces.values(), matches)
    :estimated(estimate) => @cutoff is not none and 0 <= estimate.sample_size <= @pieces.size
  }
}

spec fn excess_where<Label>(pieces: [Piece<Label>], matches: fn(Label) -> Bool) -> Int {
  pieces.sum(piece => if matches(piece.label) {
    piece.excess.weight - piece.excess.beyond
  } else {
    0
  })
}

spec fn Comparison.has_cutoff(self, cutoff: Priority?) -> Bool {
  @only_first.cutoff == cutoff
    and @shared.cutoff == cutoff
    and @only_second.cutoff == cutoff
    and @whole.cutoff == cutoff
}

spec fn Comparison.splits(self, hash: u64, first: Int, second: Int) -> Bool {
  @only_first.counts(hash, first, second)
    and @shared.counts(hash, min(first, second), 0)
    and @only_second.counts(hash, second, first)
    and @whole.counts(hash, max(first, second), 0)
}

// The item has a piece for its weight beyond the other, just when that's anything.
spec fn Portion.counts(self, hash: u64, weight: Int, beyond: Int) -> Bool {
  if @pieces.get(hash) is some(piece) {
    piece.excess.weight == weight and piece.excess.beyond == beyond
  } else {
    weight <= beyond
  }
}

spec fn is_highest_cutoff<Label: Key + Ordered + Copy + Owned>(
  cutoff: Priority?,
  sketches: [Sketch<Label>],
) -> Bool {
  (every sketch in sketches { not_above(sketch.cutoff(), cutoff) })
    and (cutoff is none or any sketch in sketches { sketch.cutoff() == cutoff })
}

// Having no cutoff is lowest of all.
spec fn not_above(a: Priority?, b: Priority?) -> Bool {
  lower = a else return true
  b is some(higher) and not is_below(higher, lower)
}

// This is 0 for an item that isn't in the sample.
spec fn Sketch.sampled_weight(self, hash: u64, cutoff: Priority?) -> Int {
  item = @held.get(hash) else return 0
  if is_sampled(Priority.of(hash, item.weight, @seed), cutoff) { item.weight } else { 0 }
}

spec fn weight_on<Label: Key + Ordered + Copy + Owned>(
  side: [Sketch<Label>],
  hash: u64,
  cutoff: Priority?,
) -> Int {
  claim result >= 0 and every sketch in side { sketch.sampled_weight(hash, cutoff) <= result }
  claim result == 0 or any sketch in side { sketch.sampled_weight(hash, cutoff) == result }

  last = side.last() else return 0
  max(weight_on(side[..side.size - 1], hash, cutoff), last.sampled_weight(hash, cutoff))
}

// The item's greatest sampled weight in any sketch but the one at this position.
spec fn weight_without<Label: Key + Ordered + Copy + Owned>(
  sketches: [Sketch<Label>],
  at: Int,
  hash: u64,
  cutoff: Priority?,
) -> Int {
  if 0 <= at < sketches.size {
    max(weight_on(sketches[..at], hash, cutoff), weight_on(sketches[at + 1..], hash, cutoff))
  } else {
    weight_on(sketches, hash, cutoff)
  }
}
