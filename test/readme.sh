#!/bin/sh
# Fails unless each program in README.md prints the text that's shown after it.
set -e

rm -rf tmp/readme
mkdir -p tmp/readme
awk '
  /^```stet$/ { count++; file = "tmp/readme/example" count ".stet"; next }
  /^```text$/ { file = "tmp/readme/example" count ".txt"; next }
  /^```/ { file = ""; next }
  file != "" { sub(/^import local\/missions/, "import missions"); print > file }
' README.md

for program in tmp/readme/*.stet; do
  example=${program%.stet}
  stet build "$program" --dev -o "$example"
  "$example" > "$example.out"
  diff "$example.txt" "$example.out"
done
