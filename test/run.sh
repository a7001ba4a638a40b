#!/bin/sh
# Runs the built program, $PROGRAM, on the README's example. It starts in an empty folder.
set -eu

examples=$(dirname "$0")/../examples

# By Burnside's lemma, there are (3^8 + 3 * 3^4) / 4.
"$PROGRAM" list "$examples/anthraquinone.family" > list 2> summary
echo '1701 distinct of 6561 arrangements' | diff - summary
test "$(awk '{ sum += $2 } END { print NR, sum }' list)" = '1701 6561'
