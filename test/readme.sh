#!/bin/sh
# Runs README.md's first example, and compares what it prints with the lines shown below it. Given a
# built example, it runs that. Otherwise it imports the package in place, since `stet add` is slow.
set -eu

mkdir -p tmp
folder=$(mktemp -d tmp/readme_XXXXXX)
trap 'rm -r "$folder"' EXIT

awk '/^That prints:$/ { below = 1; next }
  below && /^    / { print substr($0, 5); next }
  below && NF { exit }' README.md > "$folder/shown"
test -s "$folder/shown"

if [ $# -gt 0 ]; then
  "$1" > "$folder/printed"
else
  sed -n '/^```$/q; /^```stet$/,$p' README.md | sed 1d > "$folder/example"
  grep -qx 'import video/chapters' "$folder/example"
  sed 's|^import video/chapters$|import chapters|' "$folder/example" > "$folder/main.stet"
  stet run "$folder/main.stet" > "$folder/printed"
fi

diff "$folder/shown" "$folder/printed"
