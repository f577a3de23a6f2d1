# uniqueweight
This Stet package estimates the combined weight of the different items in a stream, such as the bytes of unique data in a backup. Each item counts once, at its greatest weight.

You add the items to a *sketch*, which keeps a fixed number of them however long the stream is. You can then total it, break it down by conditions that you choose afterward, merge it with other sketches, or compare it with them to see what their streams share.

## Totaling a stream
Make a program and add the package to it, where DIR is this folder:

```sh
stet new app tool empty
cd app
stet add DIR local/uniqueweight
```

Put this in src/main.stet, and run it with `stet run src/main.stet`. The other examples run in the same way.

```stet
import local/uniqueweight { Sketch }

fn main() {
  // Each sketch has a capacity of 1,000 items, and its labels are Texts.
  var monday = Sketch<Text>.new(1000), tuesday = Sketch<Text>.new(1000)
  monday.add(0xa1, 4096, "mail")  // These are a block's hash, size and label.
  monday.add(0xb2, 500, "code")
  tuesday.add(0xa1, 4096, "mail")  // This has been seen before.
  tuesday.add(0xb2, 700, "code")  // This has grown.

  monday.merge(tuesday)
  Console.print("all: {monday.total()}")
  Console.print("code: {monday.total_where(label => label == "code")}")

  for hash in 0..1_000_000 { monday.add(u64(hash), 4096, "photos") }
  Console.print("with photos: {monday.total()}")
}
```

```text
all: exactly 4796
code: exactly 700
with photos: about 4145796076 ± 131102370
```

A total is exact while every distinct item fits. After that the sketch has *overflowed*, and a total is an estimate with a standard error. For the overall total, that's at most about 3% at a capacity of 1,000, and 1% at 10,000. A condition that covers little of the weight is rougher.

- **The hash alone identifies an item.** Use a 64-bit hash such as `xxh.xxh64`, the first eight bytes of a longer one, or a plain id. An arrival that weighs 0 is ignored.
- **An item has one label,** which is that of its heaviest arrival, or in a tie the one that sorts first. So a block that two hosts share counts for only one of them in a breakdown by host. To find how much each holds, or what they share, keep a sketch for each.
- **Someone who knows the seed and chooses the hashes can skew an estimate.** The seed is 0 unless you give one. So choose a seed at random, pass it as in `Sketch<Text>.new(1000, seed)`, and keep it secret. Sketches need the same seed to be merged or compared, and a saved sketch shows its seed to anyone who reads it.
- **A capacity can't be raised once the sketch has overflowed.** Its `items()` are then only a sample, so they can't be used to raise a capacity, or to change the seed or the labels. A new sketch that's given them takes them for the whole stream, and may call their sum exact.

## Comparing streams
`compare` says what two sides share and what's only on each. `freed_by_each` says what deleting each stream would free.

```stet
import local/uniqueweight { Sketch, compare, freed_by_each }

fn main() {
  var oak = Sketch<Text>.new(1000), elm = Sketch<Text>.new(1000), ash = Sketch<Text>.new(1000)
  oak.add(0xa1, 4096, "mail")
  oak.add(0xb2, 500, "code")
  elm.add(0xa1, 4096, "mail")
  elm.add(0xb2, 700, "code")  // This is 200 more than oak has.
  ash.add(0xc3, 50, "photos")

  parts = compare([oak], [elm, ash])
  Console.print("shared: {parts.shared.total()}")
  for label, total in parts.only_second.totals_by(label => label) {
    Console.print("{label} that oak lacks: {total}")
  }

  names = ["oak", "elm", "ash"]
  for at, freed in freed_by_each([oak, elm, ash]) {
    Console.print("deleting {names[at]} frees {freed.total()}")
  }
}
```

```text
shared: exactly 4596
code that oak lacks: exactly 200
photos that oak lacks: exactly 50
deleting oak frees exactly 0
deleting elm frees exactly 200
deleting ash frees exactly 50
```

The answers are exact just when every sketch is. Otherwise every stream is sampled as thinly as the most thinly sampled one, though an exact sketch never thins the sample.

**Neither an estimate of 0 nor an empty breakdown shows that deleting a stream would lose nothing,** unless the answer's `is_exact()` is true. A small stream beside a huge one mostly shows as 0, though it may be the only copy of its data. Ask the answer, and not the stream's own sketch.

## Saving a sketch
To save a sketch or send it to another machine, put it in a record of your own whose line says `is_saved = true`. Then run `stet accept`, and commit the folder saved/ that it writes.

```stet
import bytes { Bytes }
import json { Json }
import local/uniqueweight { LoadError, SavedSketch, Sketch }

data Source { host: Text, age: u32 }
Source is Ordered

// This is the whole file. It can have more fields, and needs just the format that you use.
data Usage { sketch: SavedSketch<Source> }
Usage is Json, Bytes { is_saved = true }

fn main() {
  var sketch = Sketch<Source>.new(10)
  sketch.add(1, 100, Source { host: "oak", age: 2 })

  json_file = json.encode(Usage { sketch: sketch.to_saved() })
  from_json = json.decode_saved<Usage>(json_file).sketch.load_strict()

  bytes_file = bytes.encode(Usage { sketch: sketch.to_saved() })
  usage = bytes.try_decode<Usage>(bytes_file) else fail LoadError.damaged
  from_bytes = usage.sketch.load_strict()

  Console.print("{from_json.total()}, {from_bytes.total()}")
}
```

```text
exactly 100, exactly 100
```

`load_strict` refuses a file whose checksum is missing or doesn't match. The checksum doesn't cover labels, so a damaged label can move an item to another group. **Read [docs/saving.md](docs/saving.md) before you change a label's type,** since some changes can't be caught.

## Where to read more
- [docs/calls.md](docs/calls.md) describes the calls on sketches and comparisons, and how to change a capacity.
- [docs/accuracy.md](docs/accuracy.md) says when answers are rough and how fast the calls are. It also shows a demo that sketches a month of backups.
- [docs/saving.md](docs/saving.md) covers checksums, files from earlier releases, changing a label's type and moving existing files over.

## What's proved
These hold for every stream, capacity and seed. They say what a sketch holds, when a total is called exact, and what exact totals are. No estimate's value is proved. The claims are in proved.stet and on the calls themselves, and specs/ defines their terms.

These are proved for sketches:
- A sketch never holds more than `capacity` + 1 items. Each is a real arrival, held once, at its item's greatest weight. `items` lists just those, in order of hash.
- A sketch's `total`, `total_where` and `totals_by` are called exact just when the distinct items fit, and are then the true totals. Items that weigh 0 don't count. An exact breakdown misses no group, and no breakdown invents one.
- Repeating an item at a lower weight, or at the same weight and label, changes nothing, even if the item had been dropped. At the same weight, a label that sorts earlier takes the item over.
- Merging, in any order or grouping, gives the sketch of the combined stream. It's refused just for another seed or a smaller capacity, and then changes nothing.
- Changing a capacity gives the sketch that the same stream and seed would have given at the new capacity. It's refused just for a capacity below 1, or for a raise once the sketch has overflowed. A refusal changes nothing, and nor does asking for the same capacity.
- Lowering a capacity in two steps, in one, or by merging into a new sketch gives equal sketches.
- What's saved of a sketch, as JSON or bytes, reads back as an equal sketch, strictly or not. Ordinary reading refuses a well-formed file just when it has a checksum that doesn't match, or items that no sketch of its capacity could hold.
- Strict reading accepts a well-formed file just when ordinary reading does and it has a checksum, and gives the same sketch.
- These rules still hold for a sketch that has been merged, given another capacity or read back.

These are proved for comparisons:
- `compare` and `freed_by_each` are refused just when two seeds differ. An answer's `is_exact()` is true, and its `total`, `total_where` and `totals_by` are called exact, just when every sketch is exact.
- If an answer is exact and its breakdown is empty, its total is exactly 0.
- When `compare` is exact, its four overall totals are the true ones.
- If everything on the first side is also on the second, at least as heavy, then `only_first` is exactly 0, or an estimate with a sample size of 0. That such an estimate is 0 is only tested.
- `freed_by_each` gives an answer for each sketch, in order. A sampled item counts toward that answer just for what it weighs in that sketch beyond its greatest weight in the others.

This is proved for both:
- Each call in the tables in docs/ ends without a panic, unless memory runs out. So do totaling a `Portion`, printing a total, saving a sketch, and reading any JSON or bytes as one. But a negative weight, or a capacity below 1 in `new`, is the caller's mistake, and panics at the call.

The proofs have these limits:
- They're for Text labels. The rule about panics is also proved for one record type, but not for your own type of label, or for a function that you pass in.
- They don't show that a sample is fair. That rests on the priorities, and on which items a comparison samples once a sketch has overflowed.
- They don't cover which label an item has in a comparison. So a comparison's answers for a condition, and the groups and numbers in its breakdowns, are only tested to be right, even when they're exact.
- The proof of reading back goes through `SavedSketch`, by itself. That it's the same inside a record of yours, or for a `Sketch` that's saved and read directly, is only tested. So is that a checksum catches damage.
- They're about the Total that's returned, and not what it prints or what `.value()` gives.
- Your program doesn't have to repeat them, but nor can it use them. One that says `must not panic` can't add to a sketch, merge it, total it, change its capacity or read it from a file. `must only panic explicitly` works.

## What's only tested
- Estimates, their standard errors and their sample sizes are compared with a plain model that sees the whole stream. Their bias and spread are measured over thousands of seeds.
- Equal sketches give the same estimates, to the last bit.
- The `total` of a sketch or a `Portion` allocates no memory. Its estimate is that of `total_where` for every label, to the last bit.
- A printed estimate ends with its sample size just when that's below 10.
- A refused change of capacity gives the error that names its cause, and raising one uses no memory up front.
- A breakdown is in order, and its estimates agree with those of `total_where`.
- Comparisons are checked against a plain model too, which covers their estimates, the labels that items get, conditions and breakdowns. Their bias and spread are measured, also where weights differ between streams.
- No answer is negative, and the three parts add up to the whole. Reordering or repeating a side's sketches changes nothing, to the last bit, and swapping the sides swaps the two `only` answers.
- `freed_by_each` gives the same totals as `compare`, and stays fast on 200,000 sketches.
- Fixed files from each release are read and merged, and priorities stay as they were.
- A file that this release wrote is refused, or keeps all but its labels, after a byte is changed or a run of bytes is lost. That's no defense against someone who forges one, and ordinary reading takes a file that has lost both of its checksum fields for an old one.
- Saved as shown above, an old label is upgraded just once, through any number of saves and three versions. A separate program that renames or narrows a label's field doesn't build, and one that follows the steps for moving its files gets the right breakdown.
- A separate program with record and tuple labels can be released, and each example prints what these pages show.
