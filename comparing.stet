// Compares streams by their sketches.
//
// Above the highest of their cutoffs, every sketch holds all of its stream. So that's the sample:
// an item that one sketch has there and another lacks really is absent from the other's stream, or
// too light in it to be sampled. The sample can be far larger than any one capacity.

part of uniqueweight

// Why sketches couldn't be compared. With different seeds their samples have nothing to do with
// each other, so what's shared would look new.
pub type CompareError = different_seed

pub CompareError is Shown {
  fn text(self) -> Text { "can't compare sketches that have different seeds" }
}

// `shared` counts each item at the lesser of its two weights, and `whole` at the greater. The other
// two count what it weighs on one side beyond its weight on the other.
pub data Comparison<Label: Copy + Owned> {
  only_first: Portion<Label>,
  shared: Portion<Label>,
  only_second: Portion<Label>,
  whole: Portion<Label>,
}

// One answer of a comparison, which can be totaled as a sketch can. It has a piece for each sampled
// item that counts toward it, by hash.
pub type Portion<Label: Copy + Owned> { pieces: Map<u64, Piece<Label>>, cutoff: Priority? }

data Piece<Label> { excess: Excess, label: Label } where excess.beyond < excess.weight

// `compare` has these two sides. In `freed_by_each`, each sketch is a side, numbered by its
// position.
const first_side = 0
const second_side = 1

// An item's heaviest arrival, a side that has it at that weight, and its greatest weight on any
// other side.
data Lead<Label> { item: Item<Label>, side: Int, runner_up: Weight }

// Each side stands for the combined stream of its sketches. The answers are exact just when every
// sketch is. An item has the label of its heaviest arrival on either side.
pub fn compare<Label: Key + Ordered + Copy + Owned>(
  first: [Sketch<Label>],
  second: [Sketch<Label>],
) -> Comparison<Label> fails CompareError {
  claim succeeds == have_one_seed(first + second)
  claim if succeeds { result.is_comparison_of(first, second) }

  check_seeds(first, second)
  cutoff = highest_cutoff(second, highest_cutoff(first, none))
  var leads = Map<u64, Lead<Label>>()
  for at, sketch in first {
    invariant are_leads_of_sides(leads, first[..at], [], cutoff)

    add_sample(edit leads, first_side, sketch, cutoff)
  }

  for at, sketch in second {
    invariant are_leads_of_sides(leads, first, second[..at], cutoff)

    add_sample(edit leads, second_side, sketch, cutoff)
  }

  empty = Portion<Label> { pieces: Map(), cutoff }
  var parts = Comparison { only_first: empty, shared: empty, only_second: empty, whole: empty }
  for _, lead in leads {
    invariant parts.has_cutoff(cutoff)
    invariant every hash: u64 {
      if _rest.has(hash) {
        parts.splits(hash, 0, 0)
      } else {
        parts.splits(
          hash,
          sampled_weight_on_first(leads, hash),
          sampled_weight_on_second(leads, hash),
        )
      }
    }

    edit only = if lead.side == first_side { parts.only_first } else { parts.only_second }
    only.add(lead.item, lead.item.weight, beyond: lead.runner_up)
    parts.shared.add(lead.item, lead.runner_up, beyond: 0)
    parts.whole.add(lead.item, lead.item.weight, beyond: 0)
  }

  parts
}

// What deleting each sketch's stream alone would free, in order. That's `only_first`, with it on
// the first side and all the rest on the second, but it takes just one pass over the sketches.
pub fn freed_by_each<Label: Key + Ordered + Copy + Owned>(
  sketches: [Sketch<Label>],
) -> List<Portion<Label>> fails CompareError {
  claim succeeds == have_one_seed(sketches)
  claim if succeeds {
    result.size == sketches.size
      and every at, portion in result { portion.is_freed_by(sketches, at) }
  }

  check_seeds(sketches, [])
  cutoff = highest_cutoff(sketches, none)
  var leads = Map<u64, Lead<Label>>()
  for side, sketch in sketches {
    invariant are_leads_of_each(leads, sketches[..side], cutoff)

    add_sample(edit leads, side, sketch, cutoff)
  }

  var freed = List.filled(sketches.size, Portion<Label> { pieces: Map(), cutoff })
  for _, lead in leads {
    invariant freed.size == sketches.size
    invariant every at, portion in freed {
      portion.cutoff == cutoff and every hash: u64 {
        portion.counts(
          hash,
          if _rest.has(hash) { 0 } else { top_sampled_weight(leads, hash) },
          sampled_weight_outside(leads, hash, at),
        )
      }
    }

    freed[lead.side].add(lead.item, lead.item.weight, beyond: lead.runner_up)
  }

  freed
}

// Whether every sketch in the comparison was exact. Only then does a total of 0, or an empty
// breakdown, show that there's nothing here.
pub fn Portion.is_exact(self) -> Bool { @cutoff is none }

pub fn Portion.total(self) -> Total {
  claim @is_total_where(result, _ => true)

  total_of(@pieces, @cutoff, _ => true, piece => piece.excess, nearly_all_count: true)
}

// The same, for the items whose labels match.
pub fn Portion.total_where(self, matches: fn(Label) -> Bool) -> Total {
  claim @is_total_where(result, matches)

  total_of(@pieces, @cutoff, piece => matches(piece.label), piece => piece.excess)
}

// A total for each group of labels that adds anything, in ascending order of group. Unless this is
// exact, any or all of those groups may be missing, since none of their items were sampled.
pub fn Portion.totals_by<Label, Group: Key + Ordered + Copy + Owned>(
  self,
  group_of: fn(Label) -> Group,
) -> Map<Group, Total> {
  claim every _, total in result { (total is :exact(_)) == @is_exact() }
  claim if @is_exact() {
    every _, piece in @pieces { result.has(group_of(piece.label)) }
  }

  totals_of_groups(
    @pieces,
    @cutoff,
    _ => true,
    piece => piece.excess,
    piece => group_of(piece.label),
  )
}

fn Portion.add(edit self, item: Item<Label>, weight: Weight, beyond: Weight) {
  if weight > beyond {
    @pieces[item.hash] = Piece { excess: Excess { weight, beyond }, label: item.label }
  }
}

// Fails unless all these sketches have the same seed. Joining the lists would copy the sketches.
fn check_seeds<Label: Key + Ordered + Copy + Owned>(first: [Sketch<Label>], second: [Sketch<Label>])
    fails CompareError {
  claim succeeds == have_one_seed(first + second)

  seed = first.first()?.seed else second.first()?.seed else return
  if first.any(sketch => sketch.seed != seed) or second.any(sketch => sketch.seed != seed) {
    fail :different_seed
  }
}

// An exact sketch has no cutoff, so it never thins the sample.
fn highest_cutoff<Label: Key + Ordered + Copy + Owned>(
  sketches: [Sketch<Label>],
  at_least: Priority?,
) -> Priority? {
  claim not_above(at_least, result)
    and every sketch in sketches { not_above(sketch.cutoff(), result) }
  claim result == at_least or any sketch in sketches { sketch.cutoff() == result }

  var highest = at_least
  for at, sketch in sketches {
    invariant not_above(at_least, highest)
      and every each in sketches[..at] { not_above(each.cutoff(), highest) }

    cutoff = sketch.cutoff() else continue
    if highest is some(other) and is_below(cutoff, other) { continue }
    highest = cutoff
  }

  highest
}

// Takes in the sampled items of a sketch that's on this side.
fn add_sample<Label: Key + Ordered + Copy + Owned>(
  edit leads: Map<u64, Lead<Label>>,
  side: Int,
  sketch: Sketch<Label>,
  cutoff: Priority?,
) {
  spec was_well_formed = side >= 0 and is_well_formed(old leads, side + 1)

  claim if was_well_formed {
    is_well_formed(leads, side + 1) and every hash: u64 {
      takes_in(old leads, leads, hash, side, sketch.sampled_weight(hash, cutoff))
    }
  }

  for hash, item in sketch.held {
    invariant if was_well_formed {
      is_well_formed(leads, side + 1) and every each: u64 {
        takes_in(
          old leads,
          leads,
          each,
          side,
          if _rest.has(each) { 0 } else { sketch.sampled_weight(each, cutoff) },
        )
      }
    }

    if not is_sampled(Priority.of(hash, item.weight, sketch.seed), cutoff) { continue }

    edit lead = leads.get_or_insert_by(hash, () => Lead { item, side, runner_up: 0 })
    if side != lead.side {
      lead.runner_up = max(lead.runner_up, min(item.weight, lead.item.weight))
      if item.weight > lead.item.weight { lead.side = side }
    }

    if supersedes(item.weight, item.label, lead.item) { lead.item = item }
  }
}

// The item that sets the cutoff may be heavier in another stream. Its own draw chose the cutoff, so
// scaling it up to that would make estimates too high on average, and so it only counts at a weight
// that needs no scaling. Leaving it out altogether would make them too low.
fn is_sampled(arrival: Priority, cutoff: Priority?) -> Bool {
  lowest = cutoff else return true
  is_below(lowest, arrival)
    and (arrival.hash != lowest.hash or lowest.is_reached_by(arrival.weight))
}
