// Compares sketches of long streams, and fails if an estimate is far from the known answer, or if
// the report of what each would free is slow.

import uniqueweight { compare, freed_by_each }
import ./blocks { sketch_of_blocks }

data Missed { rule: Text }

fn check(is_met: Bool, rule: Str) {
  if not is_met { fail Missed { rule } }
}

const block_size = 4096
const label: Text = "photos"

fn check_what_tonight_added() {
  truth = 12_288_000.0
  var sum = 0.0, squares = 0.0, standard_errors = 0.0
  for seed in 0..200 {
    tonight = sketch_of_blocks(0, 103_000, _ => block_size, label, capacity: 1000, seed: seed)
    last_night = sketch_of_blocks(0, 100_000, _ => block_size, label, capacity: 1000, seed: seed)
    :estimated(estimate) = compare([tonight], [last_night]).only_first.total()
      else fail Missed { rule: "what tonight added is an estimate" }

    sum += estimate.weight / truth
    squares += (estimate.weight / truth).powi(2)
    standard_errors += estimate.standard_error / truth
  }

  mean = sum / 200.0
  deviation = (squares / 200.0 - mean * mean).sqrt()
  reported = standard_errors / 200.0
  Console.print(
    "tonight added {mean.to_fixed(3)} of the truth, "
      + "± {deviation.to_fixed(3)}, and said ± {reported.to_fixed(3)}"
  )

  check((mean - 1.0).abs() < 0.05, "the mean is within 5%")
  check(deviation < 0.23, "the deviation is under 23%")
  check((reported / deviation - 1.0).abs() < 0.25, "the standard error is within a quarter of it")
}

// Each night drops the oldest `step` blocks and adds as many, so only the first and the last have
// any of their own.
fn check_nightly_report(nights: Int, step: Int, blocks: Int, capacity: Int) {
  sketches = List.filled_by(nights, night => {
    sketch_of_blocks(step * night, step * night + blocks, _ => block_size, label, capacity)
  })

  start = Clock.monotonic()
  freed = freed_by_each(sketches).map(portion => portion.total().value())
  time = Clock.monotonic() - start
  Console.print("{nights} nights at capacity {capacity}: {time}")

  check(time < 10s, "the report takes under 10 seconds")
  for night, weight in freed {
    if night == 0 or night == nights - 1 {
      check((weight / F64(block_size * step) - 1.0).abs() < 0.2, "night {night} is within 20%")
    } else {
      check(weight == 0.0, "night {night} frees nothing")
    }
  }
}

fn main() {
  check_what_tonight_added()
  check_nightly_report(365, 1000, 20_000, 10_000)

  // This would take far too long if the time grew with the square of the number of sketches.
  check_nightly_report(200_000, 2, 5, 5)
}
