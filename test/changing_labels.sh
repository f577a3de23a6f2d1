#!/bin/sh
# A separate program saves a sketch as the README shows, and its later versions change the label's
# type. Each has to give the right breakdown of the old file, or else not build.
#
# Each format has its own job, which sets $format to Json or Bytes for all the functions here.
set -eu

package=$PWD

# The program's declarations come from these pages, so that they're what is tested.
readme=$package/README.md
guide=$package/docs/saving.md

folder=$(mktemp -d)
trap 'rm -rf "$folder"' EXIT

fail() { echo "$format: $*" >&2; exit 1; }

# Starts a program that saves in just one format, so that the other can't be what stops a build.
start() {
  mkdir -p "$folder/$format"
  cd "$folder/$format"
  stet new "$1" tool empty > /dev/null
  cd "$1"
  stet add "$package" local/uniqueweight > /dev/null 2>&1
}

# Writes the program for $format. It loads the file in its argument or makes a new sketch, prints a
# breakdown, and prints the file that it saves.
#   $1  How it reads and saves: `record` for a Usage, `direct` for a Sketch by itself, or `moving` to
#       read a Sketch and save a Usage.
#   $2  The label's declarations.
#   $3  The label's field that holds the age.
write() {
  local way="$1" label="$2" field="$3" module read_usage read_sketch declared reads writes

  case $format in
    Json)
      module=json
      read_usage='json.decode_saved<Usage>(file)'
      read_sketch='json.decode<Sketch<Source>>(file)' ;;
    Bytes)
      module=bytes
      read_usage='bytes.try_decode<Usage>(file) else panic("refused")'
      read_sketch='bytes.try_decode<Sketch<Source>>(file) else panic("refused")' ;;
  esac

  declared=$(grep -A 1 '^data Usage ' "$readme")
  reads="($read_usage).sketch.load_strict()"
  writes='Usage { sketch: sketch.to_saved() }'
  case $way in
    record) ;;
    moving) reads=$read_sketch ;;
    direct) declared='' reads=$read_sketch writes=sketch ;;
  esac

  sed "s/Json, Bytes/$format/" > src/main.stet <<END
import codec
import $module { $format }
import local/uniqueweight { SavedSketch, Sketch }

$label
Source is Ordered

$declared

fn main() {
  var sketch = Sketch<Source>.new(10)
  if Env.args() is [hex] {
    file = codec.from_hex(hex) else panic("it should be hex")
    sketch = $reads
  } else {
    sketch.add(1, 100, Source { host: "oak", $field: 2 })
  }

  for age, total in sketch.totals_by(source => source.$field) { Console.print("{age}: {total}") }
  Console.print(codec.hex($module.encode($writes)))
}
END
}

# Records the saved types, and confirms just the words that are given.
accept() {
  stet accept src/main.stet "$@" > log 2>&1 || fail "it wasn't accepted: $(cat log)"
}

# Stet takes anything with a line for Bytes to be saved. So unless a label's own line says
# `is_saved`, some questions only come up there.
accept_in_bytes() {
  if [ "$format" = Bytes ]; then accept "$1"; else accept; fi
}

# Runs the program on a file, if one is given, and leaves what it saves in $saved.
expect_breakdown() {
  expected=$1
  shift
  stet run src/main.stet -- "$@" > printed
  [ "$(sed '$d' printed)" = "$expected" ] || fail "expected $expected, but got $(sed '$d' printed)"
  saved=$(tail -n 1 printed)
}

expect_no_build() {
  if stet build > log 2>&1; then fail "it built, though $1"; fi
  grep -q old-bytes log || fail "the build stopped for another reason: $(cat log)"
}

# These are three versions of the label.
first=$(grep '^data Source .*u32' "$readme")
second=$(sed -n '/^data Source .*Int/,/^data SourceV1/p' "$guide" | grep -v 'is Ordered')

third='data Source { host: Text, days: Int }
Source is Json, Bytes {
  version = 3
  fn upgrade(take old: SourceV2) -> Source { Source { host: old.host, days: old.age / 2 } }
}

'$(echo "$second" | sed 's/Source /SourceV2 /g')

try_changes() {
  start changes
  write record "$first" age
  accept
  expect_breakdown '2: exactly 100'
  first_file=$saved

  write record 'data Source { host: Text, weeks: u32 = 0 }' weeks
  expect_no_build 'a field was renamed'
  write record 'data Source { host: Text, age: u8 }' age
  expect_no_build 'a field was narrowed'
  write record 'data Source { host: Text, age: u32 } where age != 3' age
  expect_no_build 'some labels were ruled out'

  write record 'data Source { host: Text, weeks: u32 = 0 }
Source is Json, Bytes { weeks as "age" }' weeks
  expect_breakdown '2: exactly 100' "$first_file"
  write record 'data Source { host: Text, age: u32, disk: u8 = 0 }' age
  expect_breakdown '2: exactly 100' "$first_file"

  write record "$second" age
  accept
  expect_breakdown '14: exactly 100' "$first_file"
  expect_breakdown '14: exactly 100' "$saved"
  second_file=$saved

  write record "$third" days
  accept_in_bytes src/main.Source:same
  expect_breakdown '7: exactly 100' "$first_file"
  expect_breakdown '7: exactly 100' "$second_file"
  expect_breakdown '7: exactly 100' "$saved"
}

sketch_lost=from_deps/local_uniqueweight/uniqueweight.Sketch:lost

# This program began by saving a Sketch directly, and follows the guide's steps to move its file.
try_moving() {
  start moving
  write direct "$first" age
  accept
  expect_breakdown '2: exactly 100'
  direct_file=$saved

  write moving "$first" age
  accept
  expect_breakdown '2: exactly 100' "$direct_file"
  moved_file=$saved

  write record "$first" age
  accept_in_bytes "$sketch_lost"

  write record "$second" age
  accept
  expect_breakdown '14: exactly 100' "$moved_file"
  expect_breakdown '14: exactly 100' "$saved"
  if stet run src/main.stet -- "$direct_file" > log 2>&1; then fail 'an unmoved file was read'; fi
}

# A label whose own line says `is_saved` brings up the question about `Sketch:lost` in JSON too.
try_moving_saved_label() {
  local label="$first
Source is Json, Bytes { is_saved = true }"

  start saved_label
  write direct "$label" age
  accept
  expect_breakdown '2: exactly 100'

  write moving "$label" age
  accept
  expect_breakdown '2: exactly 100' "$saved"

  write record "$label" age
  expect_no_build 'it no longer reads a Sketch'
  accept "$sketch_lost"
  expect_breakdown '2: exactly 100' "$saved"
}

try_format() {
  format=$1
  try_changes
  try_moving
  try_moving_saved_label
}

try_format Json &
json_job=$!
try_format Bytes &
bytes_job=$!

status=0
wait $json_job || status=1
wait $bytes_job || status=1
exit $status
