# Saving sketches
The [README](../README.md#saving-a-sketch) shows how to save a sketch in a record of your own. This page uses that example's record, Usage, and its label, Source.

## Reading and checksums
| Call | What it does |
|-|-|
| `sketch.to_saved()` | Returns the `SavedSketch` that a file holds. |
| `saved.load()` | Ordinary reading, which gives back the sketch. It fails with `LoadError.damaged` if a checksum doesn't match, or if no sketch could hold those items. |
| `saved.load_strict()` | The same, but it fails with `LoadError.no_checksum` unless the file has at least one of its two checksum fields. |

A checksum covers the capacity, the seed and each hash and weight, so a damaged file is refused rather than given another overall total. It doesn't cover labels, whose type you may change, so a damaged label can move an item to another group, even in a breakdown that's labeled exact.

## Earlier releases
Files from earlier releases are still read, but aren't fully protected until they've been saved again. The first wrote no checksum, and the second wrote one that a damaged byte can, rarely, switch off. Those releases can read today's JSON but not today's bytes, so upgrade the machines that read sketches first.

**Read strictly, unless you need the first release's files.** Without a checksum, damage can give a wrong exact total: one changed digit made blocks that weigh 1499500 total `exactly 6184`. Saving a file again gives it a checksum, but also hides any damage that it already had. If a file holds just a sketch, read it strictly with `json.decode<SavedSketch<Source>>(file).load_strict()`, or likewise with `bytes.try_decode`. Reading it as a `Sketch` is ordinary reading.

After you move to a newer release of this package, `stet release` may stop until you've run `stet accept` again. If that offers words to confirm, see "When confirming is safe" below.

## Changing a label's type
If you save as the README shows, renaming, dropping or narrowing a label's field stops the build, and the error says what to write. You can add a field that has a default. To change what a field means, give the label a new version, keep its old declaration, and run `stet accept` again:

```stet
data Source { host: Text, age: Int }  // The age was in weeks, and is now in days.
Source is Ordered
Source is Json, Bytes {
  version = 2
  fn upgrade(take old: SourceV1) -> Source { Source { host: old.host, age: Int(old.age) * 7 } }
}

data SourceV1 is Json, Bytes { host: Text, age: u32 }
```

An old label is upgraded just once, however often it's saved and read again.

**When confirming is safe.** `stet check` may offer a `stet accept` command with words that end in `:same`. That converts nothing, and nothing checks that you're right. Going from the README's Source to the one above needs none. It's safe in these cases:
- You've moved to a newer release of this package, and have changed none of your own saved types since your last accept. Do those two in separate steps.
- You've put a `SavedSketch` where a `Sketch` was, and changed nothing else. The two are written alike.
- It says that your label "has a new version, but it may also be saved where versions aren't written", as it does if the label already had a line for Bytes. Confirm that only if the outermost type of every file that has the label says `is_saved`. No upgrade runs in any other, even inside a Usage.

If it offers `Sketch:same` after you've changed a label, your program still saves or reads a `Sketch` itself. Don't confirm that, but undo the change, and move those files over first.

**What can't be caught.** These build, and can give a wrong breakdown that's called exact:
- A change of meaning with no new version, such as weeks becoming days, two values of one type trading names in a record or places in a tuple, or a Text label that's spelled differently.
- A change that's made before your first `stet accept`, or in another program that reads your files.
- A change while some JSON is still saved or read as a `Sketch` by itself. No upgrade runs there.

## Moving existing files over
A `Sketch` can still be written and read by itself, but that file doesn't say which version its labels are. Move such files before you change the label:
1. Add Usage, and run `stet accept`. Read each file as before, with `json.decode<Sketch<Source>>` or `bytes.try_decode<Sketch<Source>>`, and save it as a Usage. If the label has already changed, do this with the declaration that wrote the file. Don't wrap the old text by hand, since its labels would be taken for version 1.
2. Keep that build for old backups, and delete the old way of reading from your program, which then refuses a file that wasn't moved. `stet check` may then ask whether anything has to read a `Sketch`. It does for bytes, and for JSON too if your label's own line says `is_saved`. Once every file has been moved, accept the word that ends in `Sketch:lost`.

If your files already hold a `Sketch` inside a record that says `is_saved`, they needn't be moved. Just change that field to a `SavedSketch`.
