#!/bin/sh
# Runs each example in README.md, which has to print just what's shown after it.
set -eu

. test/importer_setup

awk '
  /^```stet/ { file = "example" ++count ".source"; next }
  /^```text/ { file = "example" count ".expected"; next }
  /^```/ { file = "" }
  file { print > file }
' "$package/README.md"

for example in example*.source; do
  cp "$example" src/main.stet
  stet run src/main.stet > printed
  diff "${example%.source}.expected" printed
done
