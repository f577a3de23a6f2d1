#!/bin/sh
# Runs each program in README.md and docs/ as a new user would. It has to print just what's in the
# `text` block that follows it.
set -eu

package=$PWD
folder=$(mktemp -d)
trap 'rm -rf "$folder"' EXIT

# This writes each `stet` block to N.stet, and a `text` block to the N.printed of the one before it.
awk -v folder="$folder" '
  /^```stet/ { count += 1; file = folder "/" count ".stet"; next }
  /^```text/ { file = folder "/" count ".printed"; next }
  /^```/ { file = ""; next }
  file != "" { print > file }
' README.md docs/*.md

programs=$(grep -l '^fn main' "$folder"/*.stet)

cd "$folder"
stet new app tool empty
cd app
stet add "$package" local/uniqueweight

for program in $programs; do
  cp "$program" src/main.stet
  stet run src/main.stet > printed
  diff "${program%.stet}.printed" printed
done
