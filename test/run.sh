#!/bin/sh
# Runs the built program, $PROGRAM, on the example and a large family. It starts in an empty folder.
set -eu

examples=$(dirname "$0")/../examples

# By Burnside's lemma, there are (3^8 + 3 * 3^4) / 4.
"$PROGRAM" list "$examples/anthraquinone.family" > list 2> summary
echo '1701 distinct of 6561 arrangements' | diff - summary
test "$(awk '{ sum += $2 } END { print NR, sum }' list)" = '1701 6561'

"$PROGRAM" write "$examples/anthraquinone.family" -t "$examples/gaussian.gjf" -o dyes > summary
grep -qx '1701 written, 0 set aside as too crowded' summary

# All 2,268 hydroxyls beside a carbonyl, at sites 1, 4, 5 and 8, point at it.
test "$(awk -F, 'NR > 1 {
  split($14, twists, " ")
  for (site = 1; site <= 8; site++)
    if (site % 4 < 2 && $(site + 1) == "OH") { all++; pointing += twists[site] == "0" }
} END { print all, pointing }' dyes/catalog.csv)" = '2268 2268'

# This is README.md's example of limits.
"$PROGRAM" list "$examples/phenols.family" > list 2>&1
sed -n '/list examples.phenols/,/distinct of/s/^    //p' "$examples/../README.md" | tail -n +2 | diff - list

# And this is its example of `also` lines.
sed -n 's/^    also /also /p' "$examples/../README.md" | cat "$examples/phenols.family" - > also.family
"$PROGRAM" list also.family 2>&1 | tail -n 3 > list
sed -n '/that list would end/,/distinct of/s/^    //p' "$examples/../README.md" | diff - list

# A large family: five groups on all eight sites, written to a folder that exists but is empty.
cat "$examples/anthraquinone.family" - > large.family <<END
group F
  X 0 0 0
  F 0 0 1.35
group I
  X 0 0 0
  I 0 0 2.10
END
mkdir large
"$PROGRAM" write large.family -t "$examples/gaussian.gjf" -o large > summary
grep -qx '98125 distinct of 390625 arrangements' summary
test "$(awk -F, 'NR > 1 { sum += $10 } END { print NR - 1, sum }' large/catalog.csv)" = '98125 390625'
test "$(ls large/inputs | wc -l)" -eq 98125

# Crowded groups with many twists take seconds of CPU time, and not minutes.
(ulimit -t 60; "$PROGRAM" write "$(dirname "$0")/naphthalene.family" -t "$examples/gaussian.gjf" -o crowded > summary)
grep -qx '939 written, 762 set aside as too crowded' summary

# A small part of a huge family is quick, whether it's limited from below, from above or by site.
seventeen=$(dirname "$0")/seventeen.family
list_quickly() { (ulimit -t 3; "$PROGRAM" list "$@" 2> summary); }
list_quickly "$seventeen" > below
echo '1873 distinct of 7297 arrangements' | diff - summary
substituents=$(awk '$1 == "group" && $2 != "H" { printf " %s", $2 }' "$seventeen")
sed "s/^count .*/count 0 to 2 of$substituents/" "$seventeen" > above.family
list_quickly above.family | diff below -
sed '/^count/d; s/^site .*/& takes H OH NO2/' "$seventeen" > takes.family
list_quickly takes.family > list
echo '1701 distinct of 6561 arrangements' | diff - summary

"$PROGRAM" write "$seventeen" -t "$examples/gaussian.gjf" -o part > summary
printf '1873 distinct of 7297 arrangements\n1750 written, 123 set aside as too crowded\n' | diff - summary

# So are many `also` lines. These ask for the 98,125 above, of which the 133 that have at most two
# substituents are already chosen.
awk -F, 'NR > 1 { print "also", $1 }' large/catalog.csv | cat "$seventeen" - > also.family
(ulimit -t 20; "$PROGRAM" list also.family > list 2> summary)
test "$(tail -n 1 summary)" = '99865 distinct of 105289 arrangements'
test "$(grep -c 'already listed as' summary)" -eq 133
head -n 1873 list | diff below -

# A swap is checked quickly on a tube of 2,400 atoms, whose sites are on its axis. Turning its last
# ring by half a step spoils the swap, and changes no distance to a site.
tube() {
  awk -v turn="$1" 'BEGIN {
    print "skeleton\nH 0 0 -3.1\nH 0 0 255\nC 0 0 -2\nC 0 0 253.9"
    for (ring = 0; ring < 120; ring++)
      for (step = 0; step < 20; step++) {
        angle = (step + (ring == 119) * turn) * atan2(0, -1) / 10
        printf "C %.3f %.3f %.3f\n", 4.5 * cos(angle), 4.5 * sin(angle), 1 + 2.1 * ring
      }
    print "site a replaces 1\nsite b replaces 2\nswap (a b)\ngroup F\nX 0 0 0\nF 0 0 1.4"
  }' > tube.family
  list_quickly tube.family > list
}
tube 0
echo '1 distinct of 1 arrangements' | diff - summary
tube 0.5
grep -q "tube.family:2408: this swap isn't a symmetry" summary

# Output that's lost has the same exit code for both commands.
if [ -e /dev/full ]; then
  exit_code() { "$PROGRAM" "$@" > /dev/full 2> errors && echo 0 || echo $?; }
  test "$(exit_code list "$examples/anthraquinone.family")" = 3
  test "$(exit_code write "$examples/anthraquinone.family" -t "$examples/gaussian.gjf" -o saved)" = 3
  grep -q '^molfam: saved is complete, but its totals were lost' errors
  diff -r dyes saved
fi
