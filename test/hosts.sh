#!/bin/sh
# Builds the library for C, and runs the C programs against it. It runs in the package's folder.
set -eu

stet build --lib c nozzles.stet -o dist/c
compile() {
  cc -O2 -Wall -Wextra -Werror -iquote dist/c "$1" dist/c/libnozzles.a -pthread -lm -o "dist/$(basename "$1" .c)"
}

# README.md's example is its first block of C, and prints just what its first block of text has.
first_block() { sed -n "/^\`\`\`$1\$/,/^\`\`\`\$/p" README.md | sed '1d; /^```$/,$d'; }
first_block c > dist/example.c
compile dist/example.c
dist/example > dist/example.txt
first_block text | diff - dist/example.txt

# The demo's printer has one fault that can't be hidden: the middle of six dead nozzles in a row.
compile hosts/c/demo.c
dist/demo dist/tile.ppm > dist/demo.txt
cat dist/demo.txt
test "$(grep stripe dist/demo.txt)" = "stripe in ochre: columns 542-543, rows 38-562 (nozzle)"

# Blue and ochre stand in for the 33 rows of the stem, whose brown nozzle is dead.
test "$(grep hue dist/demo.txt)" = "check the hue of brown: columns 300-300, rows 530-562 (1973400 fL)"

compile hosts/c/test.c
dist/test
