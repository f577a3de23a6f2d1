// Compares estimates with the true totals, over many seeds. Every run gives the same numbers.

import random
import uniqueweight { Item }
import ./model { distinct_items, sketch_of }

type Shape = equal | uniform | heavy_tailed | growing

// The hashes are small consecutive numbers, which is as far from uniform as they get.
fn stream_of(shape: Shape, size: Int) -> List<Item<u8>> {
  var rng = random.new(7)
  List.filled_by(2 * size, at => {
    hash = at % size
    weight = match shape {
      :equal => 1
      :uniform => 1 + rng.below(4096)
      :heavy_tailed => 1_000_000 / (1 + rng.below(size))
      :growing => 1 + at
    }

    Item { hash: u64(hash), weight, label: u8(hash % 4) }
  })
}

// `bias` and `spread` are the mean and the root mean square of the errors, as shares of the truth.
// `coverage` is the share of estimates that were within two standard errors.
data Accuracy { bias: F64, spread: F64, reported_spread: F64, coverage: F64 }

fn measure(stream: [Item<u8>], capacity: Int, runs: Int, matches: fn(u8) -> Bool) -> Accuracy {
  truth = F64(distinct_items(stream).filter(item => matches(item.label)).sum(item => item.weight))
  var errors = 0.0, squares = 0.0, variances = 0.0, covered = 0
  for seed in 0..runs {
    :estimated(estimate) = sketch_of(stream, capacity, u64(seed)).total_where(matches)
      else panic("the stream should overflow the sketch")

    error = estimate.weight - truth
    errors += error
    squares += error * error
    variances += estimate.standard_error.powi(2)
    if error.abs() <= 2.0 * estimate.standard_error { covered += 1 }
  }

  Accuracy {
    bias: errors / F64(runs) / truth,
    spread: (squares / F64(runs)).sqrt() / truth,
    reported_spread: (variances / F64(runs)).sqrt() / truth,
    coverage: F64(covered) / F64(runs),
  }
}

// A small capacity shows up a slip such as counting the cutoff's own item, which would add 20%.
test "estimates are right on average, overall and for one label" {
  labels = each(u8(4), 1)
  accuracy = measure(stream_of(each(Shape.all), 40), 5, 10_000, label => label < labels)

  // This is four standard errors of the mean.
  expect accuracy.bias.abs() < 4.0 * accuracy.spread / 100.0
}

test "the overall error is within 1 / sqrt(capacity - 1), whatever the weights" {
  accuracy = measure(stream_of(each(Shape.all), 500), 101, 500, _ => true)
  expect accuracy.spread < 0.1
}

test "the standard error describes the real errors" {
  labels = each(u8(4), 1)
  accuracy = measure(stream_of(each(Shape.all), 500), 101, 500, label => label < labels)
  expect 0.9 < accuracy.reported_spread / accuracy.spread < 1.15
  expect accuracy.coverage > 0.92
}
