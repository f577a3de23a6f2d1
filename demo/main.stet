// Three hosts each back up 30 nights of blocks, most of which haven't changed since the night
// before. Their sketches are merged to find how much a shared store that removes duplicates would
// need, and compared to find how much deleting each host from it would free.

import uniqueweight { Sketch, Total, freed_by_each }
import xxh

const capacity = 2000
const nights = 30
const hosts: List<Text> = ["oak", "elm", "ash"]

// Each night adds some new blocks to a folder.
table Folder | first_blocks: Int | nightly_blocks: Int | block_size: Int {
  system     | 4000              | 10                  | 64_000
  mail       | 2000              | 100                 | 16_000
  photos     | 300               | 20                  | 4_000_000
}

fn back_up(host: Str) -> Sketch<Text> {
  var sketch = Sketch<Text>.new(capacity)
  for night in 0..nights {
    for folder in Folder.all {
      // Every host has the same system files.
      owner = if folder is :system { "everyone" } else { host }
      for block in 0..folder.first_blocks + night * folder.nightly_blocks {
        contents = "{owner}/{folder.name}/{block}"
        sketch.add(xxh.xxh64(contents), folder.block_size, folder.name)
      }
    }
  }

  sketch
}

fn in_megabytes(total: Total) -> Text {
  size = (total.value() / 1e6).to_fixed(0)
  match total {
    :exact(_) => "{size} MB, counted exactly"
    :estimated(estimate) => "{size} ± {(estimate.standard_error / 1e6).to_fixed(0)} MB"
  }
}

fn main() {
  sketches = hosts.map(back_up)
  var store = Sketch<Text>.new(capacity)
  for at, sketch in sketches {
    Console.print("{hosts[at]}: {in_megabytes(sketch.total())}")
    store.merge(sketch)
  }

  Console.print("all hosts: {in_megabytes(store.total())}")
  for folder, total in store.totals_by(label => label) {
    Console.print("  {folder}: {in_megabytes(total)}")
  }

  Console.print("without photos: {in_megabytes(store.total_where(label => label != "photos"))}")
  for at, freed in freed_by_each(sketches) {
    Console.print("deleting {hosts[at]} frees {in_megabytes(freed.total())}")
  }
}
