#!/bin/sh
# Tests the built program, $PROGRAM, on real files. It runs in an empty folder.
set -eu

mkdir brews
printf 'grain: 5.00\nbatch: 20.0\nog: ?\nog = 1 + 0.2 * grain / batch\n' > brews/ale.recipe
test "$("$PROGRAM" brews)" = 'ale.recipe: og ? -> 1.050'
