#!/bin/sh
# Builds the library for C, and runs the C programs against it. It runs in the package's folder.
set -eu

stet build --lib c nozzles.stet -o dist/c
compile() {
  cc -O2 -Wall -Wextra -Werror -iquote dist/c "hosts/c/$1.c" dist/c/libnozzles.a -pthread -lm -o "dist/$1"
}

# The demo's printer has one fault that can't be hidden: the middle of six dead nozzles in a row.
compile demo
dist/demo dist/tile.ppm > dist/demo.txt
cat dist/demo.txt
test "$(grep stripe dist/demo.txt)" = "stripe in ochre: columns 542-543, rows 38-562 (nozzle)"

# Blue and ochre stand in for the 33 rows of the stem, whose brown nozzle is dead.
test "$(grep hue dist/demo.txt)" = "check the hue of brown: columns 300-300, rows 530-562 (1973400 fL)"

compile test
dist/test
