// Three hosts each back up 30 nights of blocks, most of which haven't changed since the night
// before. Their sketches are merged to find how much a shared store that removes duplicates would
// need.

import uniqueweight { Sketch, Total }
import xxh

const capacity = 2000
const nights = 30

// Each night adds some new blocks to a folder.
table Folder | first_blocks: Int | nightly_blocks: Int | block_size: Int {
  system     | 4000              | 10                  | 64_000
  mail       | 2000              | 100                 | 16_000
  photos     | 300               | 20                  | 4_000_000
}

fn back_up(host: Str) -> Sketch<Text> {
  var sketch = Sketch<Text>.new(capacity)
  for night in 0..nights {
    for folder in Folder.all {
      // Every host has the same system files.
      owner = if folder is :system { "everyone" } else { host }
      for block in 0..folder.first_blocks + night * folder.nightly_blocks {
        contents = "{owner}/{folder.name}/{block}"
        sketch.add(xxh.xxh64(contents), folder.block_size, folder.name)
      }
    }
  }

  sketch
}

fn in_megabytes(total: Total) -> Text {
  size = (total.value() / 1e6).to_fixed(0)
  match total {
    :exact(_) => "{size} MB, counted exactly"
    :estimated(estimate) => "{size} ± {(estimate.standard_error / 1e6).to_fixed(0)} MB"
  }
}

fn main() {
  var store = Sketch<Text>.new(capacity)
  for host in ["oak", "elm", "ash"] {
    sketch = back_up(host)
    Console.print("{host}: {in_megabytes(sketch.total())}")
    store.merge(sketch)
  }

  Console.print("all hosts: {in_megabytes(store.total())}")
  for folder, total in store.totals_by(label => label) {
    Console.print("  {folder}: {in_megabytes(total)}")
  }

  Console.print("without photos: {in_megabytes(store.total_where(label => label != "photos"))}")
}
