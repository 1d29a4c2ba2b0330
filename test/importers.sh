#!/bin/sh
# A project that adds this package checks it afresh, for its own types. Nothing inside this project
# shows whether that passes, so this makes one.
set -e
package=$PWD
scratch=$(mktemp -d)
trap 'rm -rf "$scratch"' EXIT
cd "$scratch"
stet new app tool
cd app
stet add "$package" local/shadow
rm -r src/* test

# Prints README's first or second example.
example() {
  awk -v wanted="$1" '/^```/ { is_in = $0 == "```stet" && ++count == wanted; next } is_in' \
    "$package/README.md"
}

# Releases the program, and expects it to print these lines.
release_prints() {
  stet release
  out/main > "$scratch/printed"
  printf '%s\n' "$@" | diff - "$scratch/printed"
}

example 1 > src/main.stet
release_prints '  initialize' line arc '  set(pen(3))' '  set(speed(10))' circle \
  '  set(speed(10))' square

example 2 > src/main.stet
release_prints 'bank(0)' 'register(0, 0)' 'register(2, 0)' \
  'bank(1)' 'register(1, 0)' 'register(3, 0)'

example 1 | awk '1; /^fn draw/ { print "  claim if succeeds { plotter.is_ready([:pen, :speed]) }\n" }' \
  > src/main.stet
grep -q claim src/main.stet
stet prove

for file in "$package"/demo/*; do
  sed 's|^import shadow|import local/shadow|' "$file" > "src/${file##*/}"
done
stet release
