#!/bin/sh
# Hard families take seconds of CPU time, and not minutes.
. "$(dirname "$0")/common.sh"

seventeen=$here/seventeen.family

list_quickly() { (ulimit -t 3; "$PROGRAM" list "$1"); }

crowded_groups_with_many_twists() {
  (ulimit -t 60; write_family "$here/naphthalene.family" crowded > summary)
  grep -qx '939 written, 762 set aside as too crowded' summary
}

# It may be limited from below, from above or by site.
small_part_of_a_huge_family() {
  list_quickly "$seventeen" > below 2> summary
  echo '1873 distinct of 7297 arrangements' | diff - summary
  substituents=$(awk '$1 == "group" && $2 != "H" { printf " %s", $2 }' "$seventeen")
  sed "s/^count .*/count 0 to 2 of$substituents/" "$seventeen" > above.family
  list_quickly above.family 2> summary | diff below -
  sed '/^count/d; s/^site .*/& takes H OH NO2/' "$seventeen" > takes.family
  list_quickly takes.family > list 2> summary
  echo '1701 distinct of 6561 arrangements' | diff - summary

  write_family "$seventeen" part > summary
  printf '1873 distinct of 7297 arrangements\n1750 written, 123 set aside as too crowded\n' | diff - summary
}

# These ask for the whole large family, of which the 133 that have at most two substituents are
# already chosen.
many_also_lines() {
  large_family > large.family
  "$PROGRAM" list large.family > asked 2> summary
  awk '{ print "also", $1 }' asked | cat "$seventeen" - > also.family
  (ulimit -t 20; "$PROGRAM" list also.family > list 2> summary)
  test "$(tail -n 1 summary)" = '99865 distinct of 105289 arrangements'
  test "$(grep -c 'already listed as' summary)" -eq 133

  list_quickly "$seventeen" > chosen 2> summary
  head -n 1873 list | diff chosen -
}

# Prints a tube of 2,400 atoms, whose sites are on its axis. Its last ring is turned by $1 steps.
tube() {
  awk -v turn="$1" 'BEGIN {
    print "skeleton\nH 0 0 -3.1\nH 0 0 255\nC 0 0 -2\nC 0 0 253.9"
    for (ring = 0; ring < 120; ring++)
      for (step = 0; step < 20; step++) {
        angle = (step + (ring == 119) * turn) * atan2(0, -1) / 10
        printf "C %.3f %.3f %.3f\n", 4.5 * cos(angle), 4.5 * sin(angle), 1 + 2.1 * ring
      }
    print "site a replaces 1\nsite b replaces 2\nswap (a b)\ngroup F\nX 0 0 0\nF 0 0 1.4"
  }'
}

swap_on_a_large_skeleton() {
  tube 0 > tube.family
  list_quickly tube.family > list 2> summary
  echo '1 distinct of 1 arrangements' | diff - summary

  # Half a step spoils the swap, and changes no distance to a site.
  tube 0.5 > turned.family
  list_quickly turned.family > list 2> summary
  grep -q "turned.family:2408: this swap isn't a symmetry" summary
}

run_checks crowded_groups_with_many_twists small_part_of_a_huge_family many_also_lines \
  swap_on_a_large_skeleton
