#!/bin/sh
# Adds the package to a new program, as a user would, and runs README.md's example there.
# It's slow because `stet add` proves that the package can't panic. Run it from the project's top.
set -e

package=$PWD
program=$(mktemp -d)
trap 'rm -r "$program"' EXIT

cd "$program"
cp "$package/package.stet" .
sed -n '/^```stet$/,/^```$/p' "$package/README.md" | grep -v '^```' > main.stet
report=$(stet add "$package" video/chapters)
if echo "$report" | grep -E 'panic|unproved|terminate'; then exit 1; fi
stet build main.stet -o example
cd "$package"
sh test/readme.sh "$program/example"
