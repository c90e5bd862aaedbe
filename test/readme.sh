#!/bin/sh
# Runs each program in README.md, and compares what it prints with the block that follows it.
set -eu

mkdir -p tmp
folder=$(mktemp -d tmp/readme.XXXXXX)
trap 'rm -rf "$folder"' EXIT

awk -v folder="$folder" '
  /^```/ && file { file = ""; next }
  /^```stet$/ { file = folder "/example" ++count ".stet"; next }
  /^```$/ { file = folder "/example" count ".shown"; next }
  file { sub("^import parks/", "import "); print > file }
' README.md

for example in "$folder"/*.stet; do
  stet run "$example" > "$folder/printed"
  diff "${example%.stet}.shown" "$folder/printed"
done
