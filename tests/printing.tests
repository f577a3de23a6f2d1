import uniqueweight { Sketch }

test "an estimate that rests on no items says so, though its sketch is full" {
  var sketch = Sketch<Text>.new(100, seed: 53)
  for hash in 0..100 { sketch.add(u64(hash), 1_000_000_000, "giant") }
  for hash in 1000..10_900 { sketch.add(u64(hash), 1000, "light") }
  expect "{sketch.total_where(label => label == "light")}" == "about 0 ± 1974622 (small sample: 0)"
  expect "{sketch.total()}" == "about 100000000000 ± 1974622"
}

test "a sample of 9 is small, and one of 10 isn't" {
  (capacity, printed) = each(
    (9, "about 3851465 ± 1347426 (small sample: 9)"),
    (10, "about 4232724 ± 1397647"),
    (1000, "exactly 4096000"),
  )

  var sketch = Sketch<Text>.new(capacity)
  for hash in 0..1000 { sketch.add(u64(hash), 4096, "mail") }
  expect "{sketch.total()}" == printed
}

test "an exact total of one item isn't a small sample" {
  var sketch = Sketch<Text>.new(10)
  sketch.add(1, 100, "mail")
  expect "{sketch.total()}" == "exactly 100"
}
