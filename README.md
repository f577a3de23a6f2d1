# uniqueweight
A Stet package that estimates the combined weight of the different items in a stream, such as the bytes of unique data in a backup. Each item counts once, at its greatest weight. A sketch holds a fixed number of items, can be merged or compared with others, and can be broken down by conditions that you choose afterward.

Add it with `stet add DIR local/uniqueweight`, where DIR is this folder.

```stet
import local/uniqueweight { Sketch }

fn main() {
  var monday = Sketch<Text>.new(1000), tuesday = Sketch<Text>.new(1000)
  monday.add(0xa1, 4096, "mail")  // A block's hash, size and label.
  monday.add(0xb2, 500, "code")
  tuesday.add(0xa1, 4096, "mail")  // This has been seen before.
  tuesday.add(0xb2, 700, "code")  // This has grown.

  monday.merge(tuesday)
  Console.print("{monday.total()}")  // exactly 4796
  Console.print("{monday.total_where(label => label == "code")}")  // exactly 700

  for hash in 0..1_000_000 { monday.add(u64(hash), 4096, "photos") }
  Console.print("{monday.total()}")  // about 4145796076 ± 131102370
}
```

| Call | What it does |
|-|-|
| `Sketch<Label>.new(capacity, seed = 0)` | Makes an empty sketch. A label can be a Text, an integer, a tuple, or a record that `is Ordered`. |
| `add(hash, weight, label)` | Records an arrival. The hash is a u64, and the weight is an Int from 0 up. An arrival that weighs 0 is ignored. |
| `merge(other)` | Takes in another stream's sketch. It fails, and changes nothing, if that has another seed or a smaller capacity. |
| `set_capacity(capacity)` | Lowers the capacity, or raises it while the sketch is still exact. It fails, and changes nothing, for any other raise or a capacity below 1. |
| `total()` | Returns `:exact(weight)` while every distinct item fits, and after that `:estimated(estimate)`, which has a `weight`, a `standard_error` and a `sample_size`. `.value()` gives either as a float. |
| `total_where(matches)` | The same, for the items whose labels pass a test. |
| `totals_by(group_of)` | Returns a Map with a total for each group of labels in the sample. A light group may be missing from an estimate. |
| `is_exact()`, `items()`, `==` | Say whether everything has fit, list the items that are held, and compare two sketches. |

**Once a sketch has overflowed, its `items()` are only a sample.** They can't be used to raise a capacity, or to change the seed or the labels. A new sketch that's given them takes them for the whole stream, and may call their sum exact.

**The hash alone identifies an item.** Use a 64-bit hash such as `xxh.xxh64`, the first eight bytes of a longer one, or a plain id. An item has one label: that of its heaviest arrival, or in a tie the one that sorts first. So a block that two hosts share counts for only one of them in a breakdown by host. To find how much each holds, or what they share, keep a sketch for each, as the demo does.

## Saving a sketch
To save a sketch or send it to another machine, put it in a record of your own whose line says `is_saved = true`. Then run `stet accept`, and commit the folder saved/ that it writes.

```stet
import bytes { Bytes }
import json { Json }
import local/uniqueweight { LoadError, SavedSketch, Sketch }

data Source { host: Text, age: u32 }
Source is Ordered

// This is the whole file. It can have more fields, and needs just the format that you use.
data Usage { sketch: SavedSketch<Source> }
Usage is Json, Bytes { is_saved = true }

fn main() {
  var sketch = Sketch<Source>.new(10)
  sketch.add(1, 100, Source { host: "oak", age: 2 })

  json_file = json.encode(Usage { sketch: sketch.to_saved() })
  from_json = json.decode_saved<Usage>(json_file).sketch.load_strict()

  bytes_file = bytes.encode(Usage { sketch: sketch.to_saved() })
  usage = bytes.try_decode<Usage>(bytes_file) else fail LoadError.damaged
  from_bytes = usage.sketch.load_strict()

  Console.print("{from_json.total()}, {from_bytes.total()}")  // exactly 100, exactly 100
}
```

| Call | What it does |
|-|-|
| `sketch.to_saved()` | Returns the `SavedSketch` that a file holds. |
| `saved.load()` | Ordinary reading, which gives back the sketch. It fails with `LoadError.damaged` if a checksum doesn't match, or if no sketch could hold those items. |
| `saved.load_strict()` | The same, but it fails with `LoadError.no_checksum` unless the file has at least one of its two checksum fields. |

A checksum covers the capacity, the seed and each hash and weight, so a damaged file is refused rather than given another overall total. It doesn't cover labels, whose type you may change, so a damaged label can move an item to another group, even in a breakdown that's labeled exact.

Files from earlier releases are still read, but aren't fully protected until they've been saved again. The first wrote no checksum, and the second wrote one that a damaged byte can, rarely, switch off. Those releases can read today's JSON but not today's bytes, so upgrade the machines that read sketches first.

**Read strictly, unless you need the first release's files.** Without a checksum, damage can give a wrong exact total: one changed digit made blocks that weigh 1499500 total `exactly 6184`. Saving a file again gives it a checksum, but also hides any damage that it already had. If a file holds just a sketch, read it strictly with `json.decode<SavedSketch<Source>>(file).load_strict()`, or likewise with `bytes.try_decode`. Reading it as a `Sketch` is ordinary reading.

### Changing a label's type
Saved that way, renaming, dropping or narrowing a label's field stops the build, and the error says what to write. You can add a field that has a default. To change what a field means, give the label a new version, keep its old declaration, and run `stet accept` again:

```stet
data Source { host: Text, age: Int }  // The age was in weeks, and is now in days.
Source is Ordered
Source is Json, Bytes {
  version = 2
  fn upgrade(take old: SourceV1) -> Source { Source { host: old.host, age: Int(old.age) * 7 } }
}

data SourceV1 is Json, Bytes { host: Text, age: u32 }
```

An old label is upgraded just once, however often it's saved and read again.

**When confirming is safe.** `stet check` may offer a `stet accept` command with words that end in `:same`. That converts nothing, and nothing checks that you're right. Going from the first Source above to the second needs none. It's safe in these cases:
- You've moved to a newer release of this package, and have changed none of your own saved types since your last accept. Do those two in separate steps.
- You've put a `SavedSketch` where a `Sketch` was, and changed nothing else. The two are written alike.
- It says that your label "has a new version, but it may also be saved where versions aren't written", as it does if the label already had a line for Bytes. Confirm that only if the outermost type of every file that has the label says `is_saved`. No upgrade runs in any other, even inside a Usage.

If it offers `Sketch:same` after you've changed a label, your program still saves or reads a `Sketch` itself. Don't confirm that, but undo the change, and move those files over first.

**What can't be caught.** These build, and can give a wrong breakdown that's called exact:
- A change of meaning with no new version, such as weeks becoming days, two values of one type trading names in a record or places in a tuple, or a Text label that's spelled differently.
- A change that's made before your first `stet accept`, or in another program that reads your files.
- A change while some JSON is still saved or read as a `Sketch` by itself. No upgrade runs there.

### Moving existing files over
A `Sketch` can still be written and read by itself, but that file doesn't say which version its labels are. Move such files before you change the label:
1. Add Usage, and run `stet accept`. Read each file as before, with `json.decode<Sketch<Source>>` or `bytes.try_decode<Sketch<Source>>`, and save it as a Usage. If the label has already changed, do this with the declaration that wrote the file. Don't wrap the old text by hand, since its labels would be taken for version 1.
2. Keep that build for old backups, and delete the old way of reading from your program, which then refuses a file that wasn't moved. `stet check` may then ask whether anything has to read a `Sketch`. It does for bytes, and for JSON too if your label's own line says `is_saved`. Once every file has been moved, accept the word that ends in `Sketch:lost`.

If your files already hold a `Sketch` inside a record that says `is_saved`, they needn't be moved. Just change that field to a `SavedSketch`.

## Changing a capacity
`set_capacity` gives the sketch that the same stream and seed would have given at the new capacity. Memory is still only used as items arrive.

```stet
import local/uniqueweight { Sketch }

fn main() {
  var host = Sketch<Text>.new(1000), store = Sketch<Text>.new(10_000)
  host.add(0xa1, 4096, "mail")
  host.add(0xb2, 500, "code")

  host.set_capacity(store.capacity)
  store.merge(host)
  Console.print("{store.total()}")  // exactly 4596

  host.set_capacity(1)  // Its two items no longer fit.
  host.set_capacity(1000) catch error {
    Console.print("{error}")  // can't raise the capacity of a sketch that has already overflowed
  }
}
```

Asking for the capacity that a sketch already has always succeeds, and changes nothing. Lowering is the same as merging into a new, smaller sketch. A capacity below 1 fails with `CapacityError.below_one`.

**Raise a capacity before the sketch overflows.** Once `is_exact()` is false, raising fails with `CapacityError.already_overflowed`, since the sketch can't get back the items that a larger one would have kept. That also holds if lowering made it overflow. Such a sketch can still be compared with a larger one, or merged with it at the smaller capacity. To have it at a greater capacity, sketch its stream again.

**Don't get around that refusal by adding the sketch's `items()` to a larger one.** They're only a sample, so they can't raise a capacity, any more than they can change the seed or the labels. A million blocks that weigh 4096000000, sketched at a capacity of 1,000 and rebuilt that way, total `exactly 4100096`.

## Comparing streams
`compare` says what two sides share and what's only on each. `freed_by_each` says what deleting each stream would free.

```stet
import local/uniqueweight { Sketch, compare, freed_by_each }

fn main() {
  var oak = Sketch<Text>.new(1000), elm = Sketch<Text>.new(1000), ash = Sketch<Text>.new(1000)
  oak.add(0xa1, 4096, "mail")
  oak.add(0xb2, 500, "code")
  elm.add(0xa1, 4096, "mail")
  elm.add(0xb2, 700, "code")  // This is 200 more than oak has.
  ash.add(0xc3, 50, "photos")

  parts = compare([oak], [elm, ash])
  Console.print("{parts.shared.total()}")  // exactly 4596
  for label, total in parts.only_second.totals_by(label => label) {
    Console.print("{label}: {total}")  // code: exactly 200, and then photos: exactly 50
  }

  for freed in freed_by_each([oak, elm, ash]) {
    Console.print("{freed.total()}")  // exactly 0, exactly 200 and exactly 50
  }
}
```

A side is any number of sketches, even none, and stands for their combined stream. An item's weight on a side is its greatest there, or 0 if it's absent.

| Answer | What it counts of each item |
|-|-|
| `compare(first, second).shared` | The lesser of its two weights. |
| `.only_first`, `.only_second` | What it weighs on that side beyond its weight on the other. |
| `.whole` | The greater of its two weights. The other three add up to this. |
| `freed_by_each(sketches)[n]` | The same as `only_first`, with sketch n on the first side and all the rest on the second. |

Each answer is a `Portion`, which has `is_exact()`, `total()`, `total_where(matches)` and `totals_by(group_of)`, as a sketch does. An item has the label of its heaviest arrival in any of the sketches, or in a tie the one that sorts first. A breakdown is in ascending order, and leaves out a group that adds nothing.

The answers are exact just when every sketch is, even if their merge wouldn't be. Otherwise they're all estimates, each with its own standard error and sample size. Capacities may differ, but both calls fail with `CompareError.different_seed` unless all the seeds are the same. Neither changes a sketch.

**When answers are rough.** A comparison samples every stream as thinly as the most thinly sampled one, which is about the one with the most weight for its capacity. An exact sketch never thins it. So thirty hosts of like size each get nearly their own sketch's accuracy, but look at `standard_error` and `sample_size` in these cases:
- A small stream is beside a huge one. Beside 1 TB at a capacity of 1,000, each sampled block stands for about 1 GB, so a stream of 100 MB will mostly show as 0 ± 1 GB, even if its own sketch is exact. Give the huge stream a greater capacity from the start.
- The answer is a small part of the streams. A night that adds 3% is about 18% off at a capacity of 1,000. It's the same when many blocks each grow a little.

**An estimated answer's breakdown may miss groups that truly add something, or be empty.** That small stream's is mostly empty, though it may be the only copy of its data. So neither an estimate of 0 nor an empty breakdown shows that deleting a stream would lose nothing, unless the answer's `is_exact()` is true. Ask the answer, and not the stream's own sketch.

## Accuracy and speed
This is priority sampling. An item's priority is its weight divided by a fraction that comes from its hash and the seed. The sketch keeps the `capacity` highest, and one more as the cutoff, and counts each kept item as its weight divided by its chance of beating that cutoff.

The overall total's standard error is at most 1 / √(capacity − 1) of it, whatever the weights: about 3% at a capacity of 1,000, and 1% at 10,000. At a capacity of 1 it has no bound. A condition that covers little of the weight is rougher, so look at its `standard_error` and `sample_size`. An estimate is a float, so it's rounded to about 16 digits, which its standard error doesn't count. Someone who knows the seed and chooses the hashes can skew an estimate, so choose a seed and keep it secret.

**With a small sample, the standard error is rough too.** Any estimate that rests on fewer than 10 items prints that number, as in `about 0 ± 1974622 (small sample: 0)`. There 100 giant items had filled the sketch, and the light ones that were asked about truly weighed 9900000, five standard errors away.

On 100 million arrivals, test/long_streams.stet took 10 to 30 ns for each at a capacity of 1,000, and 15 to 120 ns at 100,000, where a sketch takes about 15 MB. Raising a capacity is immediate, and lowering one costs a merge: about 0.5 s from a million items to half as many. A total looks at every item that's held. So does a comparison, once: `freed_by_each` took about 0.2 s for 365 sketches at a capacity of 10,000.

## Demo
demo/main.stet sketches a month of backups from three hosts, whose true total is 11070 MB. Deleting any one of them truly frees 3598 MB. `stet build demo/main.stet -o tmp/demo && tmp/demo` prints:

    oak: 3869 ± 10 MB
    elm: 3859 ± 9 MB
    ash: 3857 ± 9 MB
    all hosts: 10862 ± 132 MB
      mail: 174 ± 31 MB
      photos: 10389 ± 122 MB
      system: 299 ± 40 MB
    without photos: 472 ± 51 MB
    deleting oak frees 3602 ± 5 MB
    deleting elm frees 3593 ± 5 MB
    deleting ash frees 3591 ± 5 MB

## What's proved
These hold for every stream, capacity and seed. They say what a sketch holds, when a total is called exact, and what exact totals are. No estimate's value is proved. The claims are in proved.stet, uniqueweight.stet and comparing.stet.

For sketches:
- A sketch never holds more than `capacity` + 1 items. Each is a real arrival, held once, at its item's greatest weight. `items` lists just those, in order of hash.
- A sketch's `total`, `total_where` and `totals_by` are called exact just when the distinct items fit, and are then the true totals. Items that weigh 0 don't count. An exact breakdown misses no group, and no breakdown invents one.
- Repeating an item at a lower weight, or at the same weight and label, changes nothing, even if the item had been dropped. At the same weight, a label that sorts earlier takes the item over.
- Merging, in any order or grouping, gives the sketch of the combined stream. It's refused just for another seed or a smaller capacity, and then changes nothing.
- Changing a capacity gives the sketch that the same stream and seed would have given at the new capacity. It's refused just for a capacity below 1, or for a raise once the sketch has overflowed. A refusal changes nothing, and nor does asking for the same capacity.
- Lowering a capacity in two steps, in one, or by merging into a new sketch gives equal sketches.
- What's saved of a sketch, as JSON or bytes, reads back as an equal sketch, strictly or not. Ordinary reading refuses a well-formed file just when it has a checksum that doesn't match, or items that no sketch of its capacity could hold.
- Strict reading accepts a well-formed file just when ordinary reading does and it has a checksum, and gives the same sketch.
- These rules still hold for a sketch that has been merged, given another capacity or read back.

For comparisons:
- `compare` and `freed_by_each` are refused just when two seeds differ. An answer's `is_exact()` is true, and its `total`, `total_where` and `totals_by` are called exact, just when every sketch is exact.
- If an answer is exact and its breakdown is empty, its total is exactly 0.
- When `compare` is exact, its four overall totals are the true ones.
- If everything on the first side is also on the second, at least as heavy, then `only_first` is exactly 0, or an estimate with a sample size of 0. That such an estimate is 0 is only tested.
- `freed_by_each` gives an answer for each sketch, in order. A sampled item counts toward that answer just for what it weighs in that sketch beyond its greatest weight in the others.

For both:
- Each call in the tables above ends without a panic, unless memory runs out. So do totaling a `Portion`, printing a total, saving a sketch, and reading any JSON or bytes as one. But a negative weight, or a capacity below 1 in `new`, is the caller's mistake, and panics at the call.

Where the proofs stop:
- They're for Text labels. The rule about panics is also proved for one record type, but not for your own type of label, or for a function that you pass in.
- They don't show that a sample is fair. That rests on the priorities, and on which items a comparison samples once a sketch has overflowed.
- They don't cover which label an item has in a comparison. So a comparison's answers for a condition, and the groups and numbers in its breakdowns, are only tested to be right, even when they're exact.
- The proof of reading back goes through `SavedSketch`, by itself. That it's the same inside a record of yours, or for a `Sketch` that's saved and read directly, is only tested. So is that a checksum catches damage.
- They're about the Total that's returned, and not what it prints or what `.value()` gives.
- Your program doesn't have to repeat them, but nor can it use them. One that says `must not panic` can't add to a sketch, merge it, total it, change its capacity or read it from a file. `must only panic explicitly` works.

## What's only tested
- Estimates, their standard errors and their sample sizes are compared with a plain model that sees the whole stream. Their bias and spread are measured over thousands of seeds.
- Equal sketches give the same estimates, to the last bit.
- A printed estimate ends with its sample size just when that's below 10.
- A refused change of capacity gives the error that names its cause, and raising one uses no memory up front.
- A breakdown is in order, and its estimates agree with those of `total_where`.
- Comparisons are checked against a plain model too, which covers their estimates, the labels that items get, conditions and breakdowns. Their bias and spread are measured, also where weights differ between streams.
- No answer is negative, and the three parts add up to the whole. Reordering or repeating a side's sketches changes nothing, to the last bit, and swapping the sides swaps the two `only` answers.
- `freed_by_each` gives the same totals as `compare`, and stays fast on 200,000 sketches.
- Fixed files from each release are read and merged, and priorities stay as they were.
- A file that this release wrote is refused, or keeps all but its labels, after a byte is changed or a run of bytes is lost. That's no defense against someone who forges one, and ordinary reading takes a file that has lost both of its checksum fields for an old one.
- Saved as shown above, an old label is upgraded just once, through any number of saves and three versions. A separate program that renames or narrows a label's field doesn't build, and one that follows the steps for moving its files gets the right breakdown.
- A separate program with record and tuple labels can be released.
