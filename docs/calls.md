# The calls
This page describes the calls on sketches and comparisons. The [README](../README.md) has examples of both, and [saving.md](saving.md) has the calls that save and read a sketch.

## Sketches
| Call | What it does |
|-|-|
| `Sketch<Label>.new(capacity, seed = 0)` | Makes an empty sketch. A label can be a Text, an integer, a tuple, or a record that `is Ordered`. |
| `add(hash, weight, label)` | Records an arrival. The hash is a u64, and the weight is an Int from 0 up. An arrival that weighs 0 is ignored. |
| `merge(other)` | Takes in another stream's sketch. It fails, and changes nothing, if that has another seed or a smaller capacity. |
| `set_capacity(capacity)` | Lowers the capacity, or raises it while the sketch is still exact. It fails, and changes nothing, for any other raise or a capacity below 1. |
| `total()` | Returns `:exact(weight)` while every distinct item fits, and after that `:estimated(estimate)`, which has a `weight`, a `standard_error` and a `sample_size`. `.value()` gives either as a float. |
| `total_where(matches)` | The same, for the items whose labels pass a test. |
| `totals_by(group_of)` | Returns a Map with a total for each group of labels in the sample. A light group may be missing from an estimate. |
| `is_exact()`, `items()`, `==` | Say whether everything has fit, list the items that are held, and compare two sketches. |

## Changing a capacity
`set_capacity` gives the sketch that the same stream and seed would have given at the new capacity. Memory is still only used as items arrive.

```stet
import local/uniqueweight { Sketch }

fn main() {
  var host = Sketch<Text>.new(1000), store = Sketch<Text>.new(10_000)
  host.add(0xa1, 4096, "mail")
  host.add(0xb2, 500, "code")

  host.set_capacity(store.capacity)
  store.merge(host)
  Console.print("{store.total()}")

  host.set_capacity(1)  // Its two items no longer fit.
  host.set_capacity(1000) catch error { Console.print("{error}") }
}
```

```text
exactly 4596
can't raise the capacity of a sketch that has already overflowed
```

Asking for the capacity that a sketch already has always succeeds, and changes nothing. Lowering is the same as merging into a new, smaller sketch. A capacity below 1 fails with `CapacityError.below_one`.

**Raise a capacity before the sketch overflows.** Once `is_exact()` is false, raising fails with `CapacityError.already_overflowed`, since the sketch can't get back the items that a larger one would have kept. That also holds if lowering made it overflow. Such a sketch can still be compared with a larger one, or merged with it at the smaller capacity. To have it at a greater capacity, sketch its stream again.

**Don't get around that refusal by adding the sketch's `items()` to a larger one.** They're only a sample, so they can't raise a capacity, any more than they can change the seed or the labels. A million blocks that weigh 4096000000, sketched at a capacity of 1,000 and rebuilt that way, total `exactly 4100096`.

## Comparisons
`compare(first, second)` takes two sides, and `freed_by_each(sketches)` takes one list. A side is any number of sketches, even none, and stands for their combined stream. An item's weight on a side is its greatest there, or 0 if it's absent.

| Answer | What it counts of each item |
|-|-|
| `compare(first, second).shared` | The lesser of its two weights. |
| `.only_first`, `.only_second` | What it weighs on that side beyond its weight on the other. |
| `.whole` | The greater of its two weights. The other three add up to this. |
| `freed_by_each(sketches)[n]` | The same as `only_first`, with sketch n on the first side and all the rest on the second. |

Each answer is a `Portion`, which has `is_exact()`, `total()`, `total_where(matches)` and `totals_by(group_of)`, as a sketch does. An item has the label of its heaviest arrival in any of the sketches, or in a tie the one that sorts first. A breakdown is in ascending order, and leaves out a group that adds nothing.

The answers are exact just when every sketch is, even if their merge wouldn't be. Otherwise they're all estimates, each with its own standard error and sample size. Capacities may differ, but both calls fail with `CompareError.different_seed` unless all the seeds are the same. Neither changes a sketch.
