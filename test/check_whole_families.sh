#!/bin/sh
# Lists and writes the example, and writes a large family.
. "$(dirname "$0")/common.sh"

# By Burnside's lemma, there are (3^8 + 3 * 3^4) / 4.
example_is_listed() {
  "$PROGRAM" list "$anthraquinone" > list 2> summary
  echo '1701 distinct of 6561 arrangements' | diff - summary
  test "$(awk '{ sum += $2 } END { print NR, sum }' list)" = '1701 6561'
}

example_is_written() {
  write_family "$anthraquinone" dyes > summary
  grep -qx '1701 written, 0 set aside as too crowded' summary

  # All 2,268 hydroxyls beside a carbonyl, at sites 1, 4, 5 and 8, point at it.
  test "$(awk -F, 'NR > 1 {
    split($14, twists, " ")
    for (site = 1; site <= 8; site++)
      if (site % 4 < 2 && $(site + 1) == "OH") { all++; pointing += twists[site] == "0" }
  } END { print all, pointing }' dyes/catalog.csv)" = '2268 2268'
}

large_family_fills_an_empty_folder() {
  large_family > large.family
  mkdir large
  write_family large.family large > summary
  grep -qx '98125 distinct of 390625 arrangements' summary
  test "$(awk -F, 'NR > 1 { sum += $10 } END { print NR - 1, sum }' large/catalog.csv)" = '98125 390625'
  test "$(ls large/inputs | wc -l)" -eq 98125
}

run_checks example_is_listed example_is_written large_family_fills_an_empty_folder
