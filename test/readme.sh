#!/bin/sh
# README.md's first example, as the main file of another project, prints what README.md shows.
set -eu

package=$PWD
project=$(mktemp -d)
trap 'rm -rf "$project"' EXIT

# Prints README.md's first block of code in the given language.
first_block() {
  awk -v fence='```'"$1" '$0 == fence { inside = 1; next } inside && /^```/ { exit } inside' \
    "$package/README.md"
}

stet new "$project/example" tool empty >&2
cd "$project/example"
rm -f src/*.tests
stet add "$package" local/routes >&2
first_block stet > src/main.stet
first_block text > "$project/expected"
test -s "$project/expected"

stet run > "$project/printed"
diff "$project/expected" "$project/printed"
