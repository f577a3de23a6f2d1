import uniqueweight { Estimate, Sketch, Total, compare, freed_by_each }
import ../test/blocks { sketch_of_blocks }
import ./model { Arrival, items_of, sketch_of }

expect "{Total.exact(1500)}" == "exactly 1500"

expect "{Total.estimated(Estimate { weight: 1499.6, standard_error: 20.2, sample_size: 9 })}"
  == "about 1500 ± 20 (small sample: 9)"

test "an estimate that rests on no items says so, though its sketch is full" {
  var sketch = Sketch<Text>.new(100, seed: 53)
  for hash in 0..100 { sketch.add(u64(hash), 1_000_000_000, "giant") }
  for hash in 1000..10_900 { sketch.add(u64(hash), 1000, "light") }
  expect "{sketch.total_where(label => label == "light")}" == "about 0 ± 1974622 (small sample: 0)"
  expect "{sketch.total()}" == "about 100000000000 ± 1974622"
}

test "a sample of 9 is small, and one of 10 isn't" {
  (capacity, printed) = each(
    (9, "about 3851465 ± 1347426 (small sample: 9)"),
    (10, "about 4232724 ± 1397647"),
    (1000, "exactly 4096000"),
  )

  sketch = sketch_of_blocks<Text>(0, 1000, _ => 4096, "mail", capacity)
  expect "{sketch.total()}" == printed
}

test "an exact total of one item isn't a small sample" {
  var sketch = Sketch<Text>.new(10)
  sketch.add(1, 100, "mail")
  expect "{sketch.total()}" == "exactly 100"
}

test "an exact total that's more than an Int holds prints every digit" {
  sketch = sketch_of_blocks<u8>(0, 3, _ => Int.max_value(), 0, capacity: 3)
  expect "{sketch.total()}" == "exactly 27670116110564327421"
}

// These are on both sides of a small sample's size.
type NearTen = Int where 1 <= it <= 24

// Whichever call gave a total, its text ends with the sample size just when that's below 10.
fn expect_prints_its_basis(total: Total) {
  (numbers, note) = "{total}".cut_text(" (")
  match total {
    :exact(weight) => expect numbers == "exactly {weight}" and note is none
    :estimated(estimate) => {
      expect numbers
        == "about {estimate.weight.to_fixed(0)} ± {estimate.standard_error.to_fixed(0)}"

      if estimate.sample_size >= 10 {
        expect note is none
      } else {
        expect note == "small sample: {estimate.sample_size})"
      }
    }
  }
}

test "every total of a sketch or a comparison shows a small sample, and no other" (
  arrivals: List<Arrival>,
  capacity: NearTen,
  seed: u64,
) {
  first = sketch_of(items_of(arrivals), capacity, seed)
  var second = copy first
  for hash in 0..30 { second.add(u64(hash), 1000, u8(hash % 3)) }

  var totals = List<Total>()
  for sketch in [first, second] {
    totals += [sketch.total(), sketch.total_where(label => label > 0)]
    totals += sketch.totals_by(label => label).values()
  }

  parts = compare([first], [second])
  freed = freed_by_each([first, second])
  for portion in [parts.only_first, parts.shared, parts.only_second, parts.whole] + freed {
    totals += [portion.total(), portion.total_where(label => label > 0)]
    totals += portion.totals_by(label => label).values()
  }

  for total in totals { expect_prints_its_basis(total) }
}
