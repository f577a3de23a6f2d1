// Compares streams by their sketches.
//
// Above the highest of their cutoffs, every sketch holds all of its stream. So that's the sample:
// an item that one sketch has there and another lacks really is absent from the other's stream, or
// too light in it to be sampled. The sample can be far larger than any one capacity.

part of uniqueweight

// Why sketches couldn't be compared. With different seeds their samples have nothing to do with
// each other, so what's shared would look new.
pub type CompareError = different_seed

pub CompareError is Shown {
  fn text(self) -> Text { "can't compare sketches that have different seeds" }
}

// `shared` counts each item at the lesser of its two weights, and `whole` at the greater. The other
// two count what it weighs on one side beyond its weight on the other.
pub data Comparison<Label: Copy + Owned> {
  only_first: Portion<Label>,
  shared: Portion<Label>,
  only_second: Portion<Label>,
  whole: Portion<Label>,
}

// One answer of a comparison, which can be totaled as a sketch can. It has a piece for each sampled
// item that counts toward it, by hash.
pub type Portion<Label: Copy + Owned> { pieces: Map<u64, Piece<Label>>, cutoff: Priority? }

data Piece<Label> { excess: Excess, label: Label }

// An item's heaviest arrival, a side that has it at that weight, and its greatest weight on any
// other side.
data Lead<Label> { item: Item<Label>, side: Int, runner_up: Weight }

// Each side stands for the combined stream of its sketches. The answers are exact just when every
// sketch is. An item has the label of its heaviest arrival on either side.
pub fn compare<Label: Key + Ordered + Copy + Owned>(
  first: [Sketch<Label>],
  second: [Sketch<Label>],
) -> Comparison<Label> fails CompareError {
  if (first.first()?.seed else second.first()?.seed) is some(seed) {
    if not (all_have_seed(first, seed) and all_have_seed(second, seed)) { fail :different_seed }
  }

  cutoff = highest_cutoff(second, highest_cutoff(first, none))
  var leads = Map<u64, Lead<Label>>()
  for sketch in first { add_sample(edit leads, 0, sketch, cutoff) }
  for sketch in second { add_sample(edit leads, 1, sketch, cutoff) }

  empty = Portion<Label> { pieces: Map(), cutoff }
  var parts = Comparison { only_first: empty, shared: empty, only_second: empty, whole: empty }
  for _, lead in leads {
    edit only = if lead.side == 0 { parts.only_first } else { parts.only_second }
    only.add(lead.item, lead.item.weight, beyond: lead.runner_up)
    parts.shared.add(lead.item, lead.runner_up, beyond: 0)
    parts.whole.add(lead.item, lead.item.weight, beyond: 0)
  }

  parts
}

// What deleting each sketch's stream alone would free, in order. That's `only_first`, with it on
// the first side and all the rest on the second, but it takes just one pass over the sketches.
pub fn freed_by_each<Label: Key + Ordered + Copy + Owned>(
  sketches: [Sketch<Label>],
) -> List<Portion<Label>> fails CompareError {
  if sketches.first() is some(one) and not all_have_seed(sketches, one.seed) {
    fail :different_seed
  }

  cutoff = highest_cutoff(sketches, none)
  var leads = Map<u64, Lead<Label>>()
  for side, sketch in sketches { add_sample(edit leads, side, sketch, cutoff) }

  var freed = List.filled(sketches.size, Portion<Label> { pieces: Map(), cutoff })
  for _, lead in leads {
    freed[lead.side].add(lead.item, lead.item.weight, beyond: lead.runner_up)
  }

  freed
}

pub fn Portion.total(self) -> Total { @total_where(_ => true) }

// The same, for the items whose labels match.
pub fn Portion.total_where(self, matches: fn(Label) -> Bool) -> Total {
  var excesses = List<Excess>()
  for _, piece in @pieces {
    if matches(piece.label) { excesses.push(piece.excess) }
  }

  total_of_excesses(excesses, @cutoff)
}

// A total for each group of labels that adds anything, in ascending order of group.
pub fn Portion.totals_by<Label, Group: Key + Ordered + Copy + Owned>(
  self,
  group_of: fn(Label) -> Group,
) -> Map<Group, Total> {
  var excesses = Map<Group, List<Excess>>()
  for _, piece in @pieces {
    excesses.get_or_insert(group_of(piece.label), []).push(piece.excess)
  }

  var totals =
    Map.of(excesses.keys().sorted(), group => (group, total_of_excesses(excesses[group], @cutoff)))

  // An item that's sampled at two weights below the cutoff adds only to the standard error.
  totals.retain((_, total) => total is not :estimated(Estimate { sample_size: 0, .. }))
  totals
}

fn Portion.add(edit self, item: Item<Label>, weight: Weight, beyond: Weight) {
  if weight > beyond {
    @pieces[item.hash] = Piece { excess: Excess { weight, beyond }, label: item.label }
  }
}

fn all_have_seed<Label: Key + Ordered + Copy + Owned>(
  sketches: [Sketch<Label>],
  seed: u64,
) -> Bool {
  sketches.all(sketch => sketch.seed == seed)
}

// An exact sketch has no cutoff, so it never thins the sample.
fn highest_cutoff<Label: Key + Ordered + Copy + Owned>(
  sketches: [Sketch<Label>],
  at_least: Priority?,
) -> Priority? {
  var highest = at_least
  for sketch in sketches {
    cutoff = sketch.cutoff() else continue
    if highest is some(other) and is_below(cutoff, other) { continue }
    highest = cutoff
  }

  highest
}

// Takes in the sampled items of a sketch that's on this side.
fn add_sample<Label: Key + Ordered + Copy + Owned>(
  edit leads: Map<u64, Lead<Label>>,
  side: Int,
  sketch: Sketch<Label>,
  cutoff: Priority?,
) {
  for hash, item in sketch.held {
    if not is_sampled(Priority.of(hash, item.weight, sketch.seed), cutoff) { continue }

    edit lead = leads.get_or_insert_by(hash, () => Lead { item, side, runner_up: 0 })
    if side != lead.side {
      lead.runner_up = max(lead.runner_up, min(item.weight, lead.item.weight))
      if item.weight > lead.item.weight { lead.side = side }
    }

    if supersedes(item.weight, item.label, lead.item) { lead.item = item }
  }
}

// The item that sets the cutoff may be heavier in another stream. Its own draw chose the cutoff, so
// scaling it up to that would make estimates too high on average, and so it only counts at a weight
// that needs no scaling. Leaving it out altogether would make them too low.
fn is_sampled(arrival: Priority, cutoff: Priority?) -> Bool {
  lowest = cutoff else return true
  is_below(lowest, arrival)
    and (arrival.hash != lowest.hash or lowest.is_reached_by(arrival.weight))
}
