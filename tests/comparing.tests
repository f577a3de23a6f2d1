import uniqueweight { CompareError, Sketch, compare, freed_by_each }
import ./helpers { answers, exactly, labeled }
import ./model { Arrival, SmallCapacity, items_of, sketch_of }

fn monday() -> Sketch<Text> {
  labeled([(1, 4096, "mail"), (2, 500, "code"), (3, 100, "code")], 3)
}

fn tuesday() -> Sketch<Text> {
  labeled([(1, 4096, "mail"), (2, 700, "code"), (4, 50, "photos")], 3)
}

fn oak() -> Sketch<Text> {
  labeled([(1, 1000, "system"), (2, 30, "mail"), (5, 400, "photos")])
}

fn elm() -> Sketch<Text> {
  labeled([(1, 1000, "system"), (3, 200, "mail"), (5, 400, "photos")])
}

fn ash() -> Sketch<Text> { labeled([(1, 1200, "system"), (4, 7, "mail")]) }

test "exact sketches compare exactly, though their merge is an estimate" {
  parts = compare([monday()], [tuesday()])
  expect answers(parts) == exactly([100, 4596, 250, 4946])
  expect [parts.only_first, parts.shared, parts.only_second, parts.whole].map(
    portion => portion.total_where(label => label == "code")
  ) == exactly([100, 500, 200, 800])

  expect "{parts.only_second.totals_by(label => label).into_list()}"
    == `[("code", exactly 200), ("photos", exactly 50)]`

  var merged = monday()
  merged.merge(tuesday())
  expect not merged.is_exact()
}

test "a side may have several sketches, or none" {
  expect answers(compare([oak(), elm()], [ash()])) == exactly([630, 1000, 207, 1837])
  expect answers(compare([oak()], [])) == exactly([1430, 0, 0, 1430])
  expect answers(compare<Text>([], [])) == exactly([0, 0, 0, 0])
  expect answers(compare([oak(), elm()], [oak()])) == exactly([200, 1430, 0, 1630])
}

test "what deleting each would free" {
  freed = freed_by_each([oak(), elm(), ash()])
  expect freed.map(portion => portion.total()) == exactly([30, 200, 207])
  expect freed.map(portion => portion.total_where(label => label == "mail"))
    == exactly([30, 200, 7])
  expect freed_by_each([oak(), oak()]).map(portion => portion.total()) == exactly([0, 0])
  expect freed_by_each<Text>([]).is_empty()
}

test "sketches of different capacities give estimates, each with its own sample" {
  first = labeled(
    [(1, 100, "mail"), (2, 200, "mail"), (3, 300, "code"), (4, 400, "code")],
    capacity: 3,
    seed: 7,
  )

  second = labeled(
    [(1, 100, "mail"), (2, 60, "mail"), (3, 900, "code"), (5, 90, "photos"), (6, 110, "logs")],
    capacity: 10,
    seed: 7,
  )

  parts = compare([first], [second])
  expect answers(parts).map(total => "{total}") == [
    "about 458 ± 179 (small sample: 2)",
    "about 442 ± 179 (small sample: 2)",
    "about 742 ± 158 (small sample: 2)",
    "about 1642 ± 158 (small sample: 4)",
  ]

  groups = parts.only_second.totals_by(label => label)
  expect groups.keys() == ["code", "logs"]
  expect groups["code"].value() == 600.0 and groups["logs"].value().round() == 142.0
}

test "an answer stays as it was when its sketches change" {
  var first = labeled([(1, 100, "mail"), (2, 20, "code")], capacity: 2)
  var second = labeled([(1, 100, "mail")], capacity: 2)
  earlier = [compare([first], [second]).only_first, freed_by_each([first, second])[0]]

  second.add(2, 20, "code")
  first.set_capacity(1)
  for answer in earlier {
    expect answer.is_exact() and "{answer.total()}" == "exactly 20"
  }

  parts = compare([first], [second])
  later = [parts.only_first, parts.shared, parts.only_second, parts.whole]
  for answer in later + freed_by_each([first, second]) { expect not answer.is_exact() }
}

test "an empty breakdown that's only an estimate can be told from a certain one" {
  var big = Sketch<Text>.new(1000), small = Sketch<Text>.new(1000)
  for hash in 0..1_000_000 { big.add(u64(hash), 1_000_000, "big") }
  for hash in 1_000_000..1_000_100 { small.add(u64(hash), 1_000_000, "small") }
  expect small.is_exact() and small.total() == :exact(100_000_000)

  unsure = freed_by_each([big, small])[1]
  expect not unsure.is_exact() and unsure.totals_by(label => label).is_empty()
  expect "{unsure.total()}" == "about 0 ± 1012157245 (small sample: 0)"

  sure = freed_by_each([small, small])[each(0, 1)]
  expect sure.is_exact() and sure.totals_by(label => label).is_empty()
  expect "{sure.total()}" == "exactly 0"
}

test "another seed is refused, even in an empty sketch" {
  stranger = Sketch<Text>.new(10, seed: 1)
  expect compare([oak(), elm(), stranger], [ash()]) fails :different_seed
  expect compare([oak(), elm()], [ash(), stranger]) fails :different_seed
  expect compare([stranger], [ash()]) fails :different_seed
  expect compare([], [stranger, ash()]) fails :different_seed
  expect compare([oak(), stranger], []) fails :different_seed
  expect compare([stranger], [stranger]) succeeds
  expect freed_by_each([oak(), elm(), ash(), stranger]) fails :different_seed
  expect freed_by_each([stranger, oak()]) fails :different_seed
}

expect "{CompareError.different_seed}" == "can't compare sketches that have different seeds"

test "an item has the label of its heaviest arrival on either side" {
  parts = compare(
    [labeled([(1, 500, "draft"), (2, 80, "oak")])],
    [labeled([(1, 700, "final"), (2, 80, "elm")])],
  )

  expect parts.shared.total_where(label => label == "draft") == :exact(0)
  expect parts.shared.total_where(label => label == "final") == :exact(500)
  expect parts.shared.total_where(label => label == "elm") == :exact(80)
  expect "{parts.shared.totals_by(label => label).into_list()}"
    == `[("elm", exactly 80), ("final", exactly 500)]`

  expect parts.only_first.totals_by(label => label).is_empty()
}

test "the greatest weights don't overflow" {
  first = labeled([(1, Int.max_value(), ""), (2, Int.max_value(), "")])
  most = 2 * i128(Int.max_value())
  expect answers(compare([first], [labeled([(1, 1, "")])]))
    == [:exact(most - 1), :exact(1), :exact(0), :exact(most)]
}

test "against an empty side, only first is the sketch's own total" (
  arrivals: List<Arrival>,
  capacity: SmallCapacity,
  seed: u64,
) {
  sketch = sketch_of(items_of(arrivals), capacity, seed)
  only_first = compare([sketch], []).only_first
  expect only_first.total() == sketch.total()
  expect only_first.total_where(label => label == 1) == sketch.total_where(label => label == 1)
  expect only_first.totals_by(label => label) == sketch.totals_by(label => label)
}
