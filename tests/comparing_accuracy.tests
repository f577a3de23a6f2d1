// Compares a comparison's estimates with the true answers, over many seeds. Every run gives the
// same numbers.

import uniqueweight { Estimate, Total, compare, freed_by_each }
import ../test/blocks { sketch_of_blocks }
import ./helpers { answers }

// No test here depends on labels.
const label: u8 = 0

fn estimate_in(total: Total) -> Estimate {
  :estimated(estimate) = total else panic("a stream should overflow its sketch")
  estimate
}

fn mean(values: [F64]) -> F64 {
  var sum = 0.0
  for value in values { sum += value }
  sum / F64(values.size)
}

fn root_mean_square(values: [F64]) -> F64 { mean(values.map(value => value * value)).sqrt() }

// The estimates of each of the four answers, with one for each seed.
fn estimates_of(runs: Int, answers_at: fn(Int) -> List<Total>) -> List<List<Estimate>> {
  var estimates = List.filled(4, List<Estimate>())
  for seed in 0..runs {
    for at, total in answers_at(seed) { estimates[at].push(estimate_in(total)) }
  }

  estimates
}

test "a covered side has nothing of its own, whichever capacity is greater" {
  set_time_limit(120s)
  (first_capacity, second_capacity) = each((500, 50), (50, 500))
  for seed in 0..100 {
    first = sketch_of_blocks(0, 10_000, _ => 100, label, first_capacity, seed)
    second = sketch_of_blocks(0, 20_000, hash => 100 + hash % 2 * 800, label, second_capacity, seed)
    estimate = estimate_in(compare([first], [second]).only_first.total())
    expect estimate.weight == 0.0 and estimate.standard_error > 0.0
  }
}

test "each of thirty hosts gets nearly its own sketch's accuracy" {
  set_time_limit(120s)
  var errors = List<F64>()
  for seed in 0..20 {
    var hosts = List.filled_by(
      30,
      host => sketch_of_blocks(5000 * host, 5000 * (host + 1), _ => 4096, label, 1000, seed),
    )

    totals = freed_by_each(hosts).map(portion => portion.total())
    errors.extend(totals.map(total => total.value() / 20_480_000.0 - 1.0))

    // An exact sketch's small capacity makes no difference.
    hosts.push(sketch_of_blocks(150_000, 150_001, _ => 4096, label, 1, seed))
    expect freed_by_each(hosts)[..30].map(portion => portion.total()) == totals
  }

  expect root_mean_square(errors) < 0.04
}

test "estimates are right on average when shared items are lighter on one side" {
  set_time_limit(120s)
  estimates = estimates_of(
    100_000,
    seed => answers(
      compare(
        [sketch_of_blocks(0, 20, _ => 300, label, 4, seed)],
        [sketch_of_blocks(10, 40, _ => 100, label, 6, seed)],
      )
    ),
  )

  for at, truth in [5000.0, 1000.0, 2000.0, 8000.0] {
    expect (mean(estimates[at].map(estimate => estimate.weight)) / truth - 1.0).abs() < 0.02
  }
}

// The second side sets the cutoff, often by an item that's heavier on the first. Scaling that item
// up would show with the lighter weights, and leaving it out with the heavier.
test "estimates are right on average when the cutoff's item is heavier elsewhere" {
  set_time_limit(120s)
  weight = each(150, 400, 5000)
  estimates = estimates_of(
    20_000,
    seed => answers(
      compare(
        [sketch_of_blocks(0, 6, _ => weight, label, 6, seed)],
        [sketch_of_blocks(0, 8, _ => 100, label, 3, seed)],
      )
    ),
  )

  for at, truth in [6 * (weight - 100), 600, 200, 6 * weight + 200] {
    errors = estimates[at].map(estimate => estimate.weight - F64(truth))

    // This is four standard errors of the mean.
    expect mean(errors).abs() < 4.0 * root_mean_square(errors) / 20_000.0.sqrt()
  }
}

// Items may grow a little, double, or grow from far below the cutoff to far above it.
test "each answer's standard error describes its real errors" {
  set_time_limit(120s)
  grown = each(130, 200, 5000)
  estimates = estimates_of(1000, seed => {
    first =
      sketch_of_blocks(0, 300, hash => if hash % 2 == 0 { grown } else { 100 }, label, 200, seed)
    second = sketch_of_blocks(20, 400, _ => 100, label, 120, seed)
    answers(compare([first], [second]))
  })

  only_first = 150 * (grown - 100) + 2000
  for at, truth in [only_first, 28_000, 10_000, only_first + 38_000] {
    errors = estimates[at].map(estimate => estimate.weight - F64(truth))
    reported = root_mean_square(estimates[at].map(estimate => estimate.standard_error))
    expect 0.9 < reported / root_mean_square(errors) < 1.15
    expect estimates[at].count(
      each => (each.weight - F64(truth)).abs() <= 2.0 * each.standard_error
    ) > 920
  }
}
