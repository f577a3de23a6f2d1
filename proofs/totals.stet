// Definitions for the proofs about totals.stet.

part of totals

spec fn sum_where<Item>(
  items: [Item],
  counts: fn(Item) -> Bool,
  excess_of: fn(Item) -> Excess,
) -> Int {
  items.sum(item => if counts(item) { excess_of(item).weight - excess_of(item).beyond } else { 0 })
}

// This many items could have given these sums, so none of them overflows.
spec fn Sums.could_be_of(self, count: Int) -> Bool {
  0 <= @sample_size <= count
    and 0 <= @light_count
    and 0 <= @crossing_count
    and @light_count + @crossing_count <= count
    and 0 <= @heavy_weight <= count * Int.max_value()
    and -count * Int.max_value() <= @light_weight <= count * Int.max_value()
}
