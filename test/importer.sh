#!/bin/sh
# Releases and runs a separate program whose labels are records and tuples. A `must` line or a
# `proved require` in the package once made such a program redo the proofs, and fail.
set -eu

package=$PWD
folder=$(mktemp -d)
trap 'rm -rf "$folder"' EXIT

cd "$folder"
stet new app tool empty
cd app
stet add "$package" local/uniqueweight

cat > src/main.stet <<'END'
must only panic explicitly

import bytes { Bytes }
import json { Json }
import local/uniqueweight { SavedSketch, Sketch, compare, freed_by_each }

data Source is Json, Bytes { host: Text, folder: Text }
Source is Ordered

data Usage { sketch: SavedSketch<Source> }
Usage is Json, Bytes { is_saved = true }

fn main() {
  var oak = Sketch<Source>.new(10), elm = Sketch<Source>.new(10)
  oak.add(1, 100, Source { host: "oak", folder: "mail" })
  elm.add(2, 20, Source { host: "elm", folder: "mail" })
  oak.merge(json.decode<Sketch<Source>>(json.encode(elm)))
  both = bytes.try_decode<Sketch<Source>>(bytes.encode(oak)) else panic("it should read back")
  Console.print("{both.total()}, {both.totals_by(source => source.host).into_list()}")

  var pairs = Sketch<(Text, Int)>.new(10)
  pairs.add(1, 5, ("oak", 1))
  pairs.add(2, 7, ("oak", 2))
  Console.print("{pairs.total_where(label => label.1 == 2)}")

  only_oak = compare([oak], [elm]).only_first
  Console.print("{only_oak.totals_by(source => source.host).into_list()}")
  for freed in freed_by_each([pairs]) {
    Console.print("{freed.total_where(label => label.1 == 1)}")
  }

  oak.set_capacity(20)
  pairs.set_capacity(1)
  pairs.set_capacity(2) catch error { Console.print("{error}") }
  Console.print("{oak.capacity}, {pairs.capacity}")

  var usage = json.decode_saved<Usage>(json.encode(Usage { sketch: oak.to_saved() }))
  Console.print("{usage.sketch.load_strict() == oak}, {only_oak.is_exact()}")
  usage.sketch.capacity = 21
  _ = usage.sketch.load() catch error { Console.print("{error}") }
}
END

stet accept
stet release
out/main > printed
diff - printed <<'END'
exactly 120, [("elm", exactly 20), ("oak", exactly 100)]
exactly 7
[("oak", exactly 100)]
exactly 5
can't raise the capacity of a sketch that has already overflowed
20, 1
true, true
the saved sketch is damaged
END
