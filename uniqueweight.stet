// Estimates the combined weight of the different items in a stream, such as the bytes of unique
// data in a backup. Each item counts once, at its greatest weight.
//
// A sketch keeps the `capacity` items of highest priority. It also holds the next one, whose
// priority is the cutoff that the others had to beat.

// This package has no `must` line, and its code has no `proved require`. With either, every
// importer's release would have to repeat the proofs for its own type of label. Instead proved.stet
// claims that calls end without a panic, and test/importer.sh checks that an importer releases.
pub module

// The spec functions that say what a public call or type promises are in specs/. Those that only
// help to prove it are in proofs/, with the lemmas.
part comparing, saving, specs/comparing, specs/sketch, proofs/comparing, proofs/sketch

import bytes { Bytes }
import crc
import json { Json }
import ./priority { Priority, is_below, noise_for, orders_a_heap }
import ./totals { Excess, total_of, totals_of_groups }

pub type Weight = priority.Weight
pub type Total = totals.Total
pub type Estimate = totals.Estimate
pub type Capacity = Int where it >= 1

// The hash alone says which item this is.
pub data Item<Label> { hash: u64, weight: Weight, label: Label }

// Why a sketch couldn't be merged in. With another seed its sample was picked by other priorities,
// and with less capacity it may have dropped items that the combined sketch needs.
pub type MergeError = different_seed | smaller_capacity

pub MergeError is Shown {
  fn text(self) -> Text {
    match self {
      :different_seed => "can't merge sketches that have different seeds"
      :smaller_capacity => "can't merge a sketch into one that has a greater capacity"
    }
  }
}

// Why a capacity couldn't be changed. A sketch that has overflowed can't get back the items that it
// dropped, so with more room it would take a part of its stream for the whole.
pub type CapacityError = below_one | already_overflowed

pub CapacityError is Shown {
  fn text(self) -> Text {
    match self {
      :below_one => "a sketch's capacity can't be less than 1"
      :already_overflowed => "can't raise the capacity of a sketch that has already overflowed"
    }
  }
}

// `queue` has one entry for each item in `held`, with the lowest priority first. When an item gets
// heavier its entry is left as it was, and is only brought up to date when it reaches the front.
pub type Sketch<Label: Key + Ordered + Copy + Owned> {
  pub readonly capacity: Capacity,
  pub readonly seed: u64,
  held: Map<u64, Item<Label>>,
  queue: Heap<Priority>,
}
  claim @held.size <= @capacity + 1
  claim every hash, item in @held { item.hash == hash and item.weight > 0 }
  claim is_queue_of(@queue.items(), @held, @seed)
  claim is_front_current(@queue.items(), @held)

// Two sketches are equal if they have the same settings and items, however those arrived.
pub Sketch<Label> is Equal {
  fn equals(self, other: Sketch<Label>) -> Bool {
    @capacity == other.capacity and @seed == other.seed and @held == other.held
  }
}

// Memory is only used as items arrive. A different seed picks a different sample of the same
// stream.
pub fn Sketch.new(capacity: Capacity, seed: u64 = 0) -> Sketch<Label> {
  claim result.capacity == capacity and result.seed == seed and result.is_sketch_of([])

  Sketch { capacity, seed, held: Map(), queue: Heap() }
}

// Whether every distinct item so far has fit.
pub fn Sketch.is_exact(self) -> Bool { @held.size <= @capacity }

// Records one arrival of an item. The item has the label of its heaviest arrival, and of several
// that weigh the same, the label that sorts first. An arrival that weighs nothing is ignored.
pub fn Sketch.add(edit self, hash: u64, weight: Weight, label: Label) {
  spec arrival = Item { hash, weight, label }

  claim @capacity == old @capacity and @seed == old @seed
  claim if (old self).accounts_for(arrival) { identical(self, old self) }
  claim @accounts_for(arrival)
  claim every earlier: Item<Label> {
    if (old self).accounts_for(earlier) { @accounts_for(earlier) }
  }

  claim every _, item in @held { item == arrival or (old self).holds(item) }

  proof front_is_lowest(self)
  if weight == 0 { return }

  // Nearly all of a long stream stops here, without a lookup.
  arriving = Priority.of(hash, weight, @seed)
  if @cutoff() is some(cutoff) and is_below(arriving, cutoff) { return }

  if @held.get(hash) is some(item) {
    if not supersedes(weight, label, item) { return }
  } else if @is_exact() {
    proof orders_a_heap(@queue.items() + [arriving])
    @queue.push(arriving, is_below)
  } else {
    proof orders_a_heap(@queue.items().with_item_at(0, arriving))
    @held.swap_remove(@queue.replace_first(arriving, is_below).hash)
  }

  @held[hash] = Item { hash, weight, label }
  proof queue_follows_items(old @queue.items(), @queue.items(), old @held, @held, arriving, @seed)
  refresh_front(edit @queue, @held, @seed)
  proof change_accounts_for_all(old self, self, arrival)
}

// Makes this the sketch of both streams. It keeps its own capacity. A failure changes nothing.
pub fn Sketch.merge(edit self, other: Sketch<Label>) fails MergeError {
  claim fails == (other.seed != old @seed or other.capacity < old @capacity)
  claim if fails { identical(self, old self) }
  claim @capacity == old @capacity and @seed == old @seed
  claim every _, item in @held { (old self).holds(item) or other.holds(item) }
  claim if succeeds {
    every arrival: Item<Label> {
      if (old self).accounts_for(arrival) or other.accounts_for(arrival) { @accounts_for(arrival) }
    }
  }

  if other.seed != @seed { fail :different_seed }
  if other.capacity < @capacity { fail :smaller_capacity }

  for _, item in other.held {
    // Each of the other's items is either still to come or accounted for.
    invariant every hash, each in other.held { _rest.has(hash) or @accounts_for(each) }

    @add(item.hash, item.weight, item.label)
  }

  prove every arrival: Item<Label> {
    if other.accounts_for(arrival) { @accounts_for(arrival) }
  } by {
    held_items_stand_for_all(self, other, arrival)
  }
}

// Makes this the sketch that its stream would have given at another capacity. The capacity can
// always be lowered, but can only be raised while the sketch is exact. A failure changes nothing.
pub fn Sketch.set_capacity(edit self, capacity: Int) fails CapacityError {
  claim fails == (capacity < 1 or (capacity > old @capacity and not (old self).is_exact()))
  claim if fails or capacity == old @capacity { identical(self, old self) }
  claim @seed == old @seed and (fails or @capacity == capacity)
  claim every _, item in @held { (old self).holds(item) }
  claim every arrival: Item<Label> {
    if (old self).accounts_for(arrival) { @accounts_for(arrival) }
  }

  if capacity < 1 { fail :below_one }

  if capacity > @capacity {
    if not @is_exact() { fail :already_overflowed }
    @capacity = capacity
  } else if capacity < @capacity {
    var smaller = Sketch<Label>.new(capacity, @seed)
    smaller.merge(self) catch _ { panic("it has the same seed and a smaller capacity") }
    self = smaller
  }
}

// The combined weight of all the distinct items.
pub fn Sketch.total(self) -> Total {
  claim (result is :exact(_)) == @is_exact()
  claim if result is :exact(total) { total == weight_where(@held.values(), _ => true) }

  cutoff = @cutoff()
  total_of(@held, cutoff, item => is_in_sample(item, cutoff), full_weight, nearly_all_count: true)
}

// The combined weight of the distinct items whose labels match.
pub fn Sketch.total_where(self, matches: fn(Label) -> Bool) -> Total {
  claim (result is :exact(_)) == @is_exact()
  claim if result is :exact(total) { total == weight_where(@held.values(), matches) }

  cutoff = @cutoff()
  total_of(@held, cutoff, item => is_in_sample(item, cutoff) and matches(item.label), full_weight)
}

// A total for each group of labels, in ascending order of group. Unless the sketch is exact, a
// light group may be missing, since none of its items were kept.
pub fn Sketch.totals_by<Label, Group: Key + Ordered + Copy + Owned>(
  self,
  group_of: fn(Label) -> Group,
) -> Map<Group, Total> {
  claim every _, total in result { (total is :exact(_)) == @is_exact() }
  claim every group, _ in result {
    any item in @held.values() { group_of(item.label) == group }
  }

  claim if @is_exact() {
    every item in @held.values() { result.has(group_of(item.label)) }
  }

  claim every group, total in result {
    if total is :exact(weight) {
      weight == weight_where(@held.values(), label => group_of(label) == group)
    }
  }

  cutoff = @cutoff()
  totals_of_groups(
    @held,
    cutoff,
    item => is_in_sample(item, cutoff),
    full_weight,
    item => group_of(item.label),
  )
}

// Returns the items that the sketch holds, in order of hash. There are at most capacity + 1.
// Unless the sketch is exact they're only a sample, so a sketch that's rebuilt from them, with
// another capacity, seed or labels, isn't that of the stream.
pub fn Sketch.items(self) -> List<Item<Label>> {
  claim is_permutation(result, @held.values())
  claim every at in 1..result.size { result[at - 1].hash < result[at].hash }

  var items = @held.values()
  items.sort_by(item => item.hash)
  items
}

// The priority of the best item that didn't fit, or none while every item fits.
fn Sketch.cutoff(self) -> Priority? {
  if @is_exact() { none } else { try @queue.peek() }
}

// Every held item is in the sample but the one that sets the cutoff. That one is only held to say
// what the others had to beat, and counting it too would make estimates too high on average.
fn is_in_sample<Label>(item: Item<Label>, cutoff: Priority?) -> Bool { item.hash != cutoff?.hash }

fn full_weight<Label>(item: Item<Label>) -> Excess { Excess { weight: item.weight, beyond: 0 } }

// A tie can't go to the earlier arrival, or the result would depend on the order of merging.
fn supersedes<Label: Ordered>(weight: Weight, label: Label, item: Item<Label>) -> Bool {
  weight > item.weight or (weight == item.weight and label < item.label)
}

// Brings entries up to date until the first one is. The others can only understate their items'
// priorities, so that one is then the lowest of all. `seed` is only for the claim.
fn refresh_front<Label>(edit queue: Heap<Priority>, held: Map<u64, Item<Label>>, seed: u64) {
  spec was_valid = is_queue_of((old queue).items(), held, seed)

  claim if was_valid {
    is_queue_of(queue.items(), held, seed) and is_front_current(queue.items(), held)
  }

  while queue.peek() is some(front) and front.weight < held[front.hash].weight {
    invariant if was_valid { is_queue_of(queue.items(), held, seed) }
    decreases queue.items().count(entry => entry.weight < (held.get(entry.hash)?.weight else 0))

    current = Priority { ..front, weight: held[front.hash].weight }
    spec before = queue.items()
    proof orders_a_heap(before.with_item_at(0, current))
    queue.replace_first(current, is_below)
    proof if was_valid {
      reordering_keeps_queue(before.with_item_at(0, current), queue.items(), held, seed)
    }
  }
}
