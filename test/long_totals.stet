// Times the overall totals of large sketches, and fails unless each answer is what it has always
// been, to the last bit. The times vary too much to be checked.

import uniqueweight { Estimate }
import ./blocks { sketch_of_mixed_blocks }

data Differs { capacity: Int }

fn check_total(capacity: Int, printed: Str, weight: F64, standard_error: F64) {
  sketch = sketch_of_mixed_blocks(5 * capacity, capacity)
  start = Clock.monotonic()
  total = sketch.total()
  Console.print("capacity {capacity}: {total} in {Clock.monotonic() - start}")

  expected = Estimate { weight, standard_error, sample_size: capacity }
  if "{total}" != printed or total != :estimated(expected) { fail Differs { capacity } }
}

fn main() {
  check_total(100_000, "about 16454875837 ± 44604895", 16454875837.304022, 44604895.41122811)
  check_total(1_000_000, "about 164063361303 ± 140539998", 164063361302.89685, 140539998.15149334)
}
