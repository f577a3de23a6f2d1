// Checks comparisons against a slow, plain model that sees every stream whole, and against the
// rules that must always hold.

import random
import sim
import uniqueweight { Comparison, Estimate, Item, Portion, Sketch, Total, compare, freed_by_each }
import ./helpers { answers, queries }
import ./model { Arrival, SmallCapacity, distinct_items, draw, items_of, ranked, sketch_of }

data Stream { items: List<Item<u8>>, capacity: Int }
data Drawn { arrivals: List<Arrival>, capacity: SmallCapacity }
type Side = List<Drawn> where it.size <= 4
type Answer = only_first | shared | only_second | whole

fn streams_of(side: [Drawn]) -> List<Stream> {
  side.map(drawn => Stream { items: items_of(drawn.arrivals), capacity: drawn.capacity })
}

fn sketches_of(side: [Stream], seed: u64) -> List<Sketch<u8>> {
  side.map(stream => sketch_of(stream.items, stream.capacity, seed))
}

fn Answer.of(self, parts: Comparison<u8>) -> Portion<u8> {
  match self {
    :only_first => parts.only_first
    :shared => parts.shared
    :only_second => parts.only_second
    :whole => parts.whole
  }
}

// What an item adds to an answer is the first of these less the second.
table Answer.terms(self, first: Int, second: Int) -> (Int, Int) {
  :only_first  | _ | _ => (first, min(first, second))
  :shared      | _ | _ => (min(first, second), 0)
  :only_second | _ | _ => (second, min(first, second))
  :whole       | _ | _ => (max(first, second), 0)
}

fn weights_on(side: [Stream]) -> Map<u64, Int> {
  Map.of(distinct_items(side.flat_map(stream => stream.items)), item => (item.hash, item.weight))
}

// The best of the items that didn't fit in their own stream's sketch.
fn best_left_out(streams: [Stream], seed: u64) -> Item<u8>? {
  left_out = streams.filter_map(stream => copy ranked(stream.items, seed).get(stream.capacity))
  copy ranked(left_out, seed).first()
}

fn priority_of(item: Item<u8>, seed: u64) -> F64 {
  F64(item.weight) / (F64(draw(item, seed)) / 2.0.powi(64))
}

// The item's weight over its chance of being sampled, or 0 if it wasn't.
fn scaled(item: Item<u8>, cutoff: Item<u8>, seed: u64) -> F64 {
  best = ranked([item, cutoff], seed)[0]
  if best.hash == cutoff.hash and best.weight == cutoff.weight { return 0.0 }
  if F64(item.weight) >= priority_of(cutoff, seed) { return F64(item.weight) }
  if item.hash == cutoff.hash { 0.0 } else { priority_of(cutoff, seed) }
}

fn expect_answers_of_model(first: [Stream], second: [Stream], seed: u64) {
  parts = compare(sketches_of(first, seed), sketches_of(second, seed))
  (firsts, seconds) = (weights_on(first), weights_on(second))
  items = distinct_items((first + second).flat_map(stream => stream.items))
  left_out = best_left_out(first + second, seed)
  for answer in Answer.all {
    portion = answer.of(parts)
    expect portion.is_exact() == (left_out is none)
    expect portion.total() == portion.total_where(_ => true)
    expect_breakdown_of_totals(portion)
    for query in queries {
      total = query.ask_portion(portion)
      terms = items.filter(item => query.matches(item.label)).map(item => {
        (more, less) = answer.terms(firsts.get(item.hash) else 0, seconds.get(item.hash) else 0)
        (Item { ..item, weight: more }, Item { ..item, weight: less })
      })

      if left_out is some(cutoff) {
        expect total is :estimated(estimate) and agrees(estimate, terms, cutoff, seed)
      } else {
        expect total == :exact(terms.sum(((more, less)) => i128(more.weight - less.weight)))
      }
    }
  }
}

// A breakdown has each group that adds anything, in order, with that group's total.
fn expect_breakdown_of_totals(portion: Portion<u8>) {
  groups = [u8(0), 1].map(group => (group, portion.total_where(label => label % 2 == group)))
  expect portion.totals_by(label => label % 2).into_list()
    == groups.filter(((_, total)) => total.value() > 0.0)
}

// An item's variance is the square of its estimate, less an unbiased estimate of the square of its
// true part. The tolerances go by the size of the floats that the model subtracts.
fn agrees(estimate: Estimate, terms: [(Item<u8>, Item<u8>)], cutoff: Item<u8>, seed: u64) -> Bool {
  var weight = 0.0, variance = priority_of(cutoff, seed).powi(2), size = priority_of(cutoff, seed)

  // Floats can't tell whether two huge weights differ.
  var surely_counted = 0, maybe_counted = 0
  for (more, less) in terms {
    if more.weight == less.weight { continue }

    (a, b) = (F64(more.weight), F64(less.weight))
    (scaled_a, scaled_b) = (scaled(more, cutoff, seed), scaled(less, cutoff, seed))
    weight += scaled_a - scaled_b
    variance += (scaled_a - scaled_b).powi(2) - (a * scaled_a - (2.0 * a - b) * scaled_b)
    size += scaled_a
    if scaled_a > scaled_b {
      surely_counted += 1
    } else if scaled_a > 2.0.powi(53) {
      maybe_counted += 1
    }
  }

  (estimate.weight - weight).abs() <= size * 1e-12
    and (estimate.standard_error.powi(2) - variance).abs() <= size.powi(2) * 1e-12
    and estimate.standard_error > 0.0
    and surely_counted <= estimate.sample_size <= surely_counted + maybe_counted
}

test "comparisons agree with the model" (first: Side, second: Side, seed: u64) {
  expect_answers_of_model(streams_of(first), streams_of(second), seed)
}

// These overlap, and have light and heavy items whose weights differ between streams or tie.
fn crowded_streams(edit rng: random.Rng, count: Int, most_capacity: Int) -> List<Stream> {
  List.filled_by(count, _ => Stream {
    capacity: 1 + rng.below(most_capacity),
    items: List.filled_by(rng.below(40), _ => Item {
      hash: u64(rng.below(20)),
      weight: 1000 / (1 + rng.below(12)).pow(2),
      label: u8(rng.below(3)),
    }),
  })
}

test "comparisons agree with the model on crowded streams" {
  var rng = random.new(11)
  for seed in 0..300 {
    streams = crowded_streams(edit rng, 4, if seed % 2 == 0 { 12 } else { 40 })
    expect_answers_of_model(streams[..seed % 3 + 1], streams[seed % 3 + 1..], u64(seed))
  }
}

test "a side that the other one covers has nothing of its own" (
  first: Side,
  others: Side,
  growth: List<Arrival>,
  capacity: SmallCapacity,
  seed: u64,
) {
  covered = streams_of(first)
  cover = Stream { items: covered.flat_map(stream => stream.items) + items_of(growth), capacity }
  parts = compare(sketches_of(covered, seed), sketches_of(streams_of(others) + [cover], seed))
  expect parts.only_first.total().value() == 0.0
}

test "no answer is negative, and the parts add up" (first: Side, second: Side, seed: u64) {
  parts = compare(sketches_of(streams_of(first), seed), sketches_of(streams_of(second), seed))
  values = answers(parts).map(total => total.value())
  expect values.all(value => value >= 0.0)
  expect (values[0] + values[1] + values[2] - values[3]).abs() <= values[3] * 1e-14
}

test "no answer's overall total takes any memory" (first: Side, second: Side, seed: u64) {
  parts = compare(sketches_of(streams_of(first), seed), sketches_of(streams_of(second), seed))
  for answer in Answer.all {
    portion = answer.of(parts)
    expect sim.bytes_allocated(() => { _ = portion.total() }) == 0
  }
}

fn all_totals(portion: Portion<u8>) -> List<Total> {
  queries.map(query => query.ask_portion(portion))
}

test "order and repeats change nothing, and swapping the sides swaps what's only on each" (
  first: Side,
  second: Side,
  seed: u64,
) {
  (firsts, seconds) = (sketches_of(streams_of(first), seed), sketches_of(streams_of(second), seed))
  parts = compare(firsts, seconds)

  var rng = random.new(seed), mixed = firsts + firsts.first_items(2)
  rng.shuffle(edit mixed)
  reordered = compare(mixed, seconds.reversed() + seconds.first_items(1))
  swapped = compare(seconds, firsts)
  for answer in Answer.all {
    expect all_totals(answer.of(reordered)) == all_totals(answer.of(parts))
  }

  expect all_totals(swapped.only_first) == all_totals(parts.only_second)
  expect all_totals(swapped.only_second) == all_totals(parts.only_first)
  expect all_totals(swapped.shared) == all_totals(parts.shared)
  expect all_totals(swapped.whole) == all_totals(parts.whole)
}

fn expect_freed_is_only_first(sketches: [Sketch<u8>]) {
  freed = freed_by_each(sketches)
  expect freed.size == sketches.size
  for at, portion in freed {
    only_first = compare([sketches[at]], sketches[..at] + sketches[at + 1..]).only_first
    expect portion.is_exact() == only_first.is_exact()
    expect all_totals(portion) == all_totals(only_first)
    expect portion.totals_by(label => label) == only_first.totals_by(label => label)
  }
}

test "what each would free is what's only in it" (streams: Side, seed: u64) {
  expect_freed_is_only_first(sketches_of(streams_of(streams), seed))
}

test "what each would free is what's only in it, on crowded streams" {
  var rng = random.new(12)
  for seed in 0..300 {
    streams = crowded_streams(edit rng, 1 + seed % 7, if seed % 2 == 0 { 12 } else { 60 })
    expect_freed_is_only_first(sketches_of(streams, u64(seed)))
  }
}
