#!/bin/sh
# Adds the package to a new program, as a user would, and runs README.md's example there.
set -e

package=$PWD
program=$(mktemp -d)
trap 'rm -r "$program"' EXIT

cd "$program"
cp "$package/package.stet" .
sed -n '/^```stet$/,/^```$/p' "$package/README.md" | grep -v '^```' > main.stet
stet add "$package" video/chapters
stet build main.stet -o example
test "$(./example)" = "0 to 90: Intro
90 to 250: Soup
250 to 600: Pie"
