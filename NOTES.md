# Notes

## Open questions about the spec
None.

## Rules that must always hold
1. We never get the same molecule twice: no two outputs are related by the declared swaps, alone or
   in any combination. That includes those that `also` lines add.
2. No molecule is missing. Every chosen arrangement is stood for by exactly one output. Every
   molecule that an `also` line asks for is an output under that name, unless an earlier output is
   the same molecule. The numbers that the outputs stand for add up to the number chosen, plus one
   for each that's added.
3. Every output meets every `takes` and `count` limit, unless an `also` line added it.
4. Limits and `also` lines never change a molecule: the same name has the same file and twists, with
   or without them, and whether it's chosen or added. Nor do `also` lines change the names, order or
   counts of the molecules that the limits choose.
5. A swap that doesn't fit always gets a warning, and no warning changes the list.
6. Each file has exactly the expected atoms: the skeleton's, less the replaced ones, and each
   chosen group's.
7. A group keeps its shape and its hand, and points along its site's bond.
8. No calculation input has atoms that are too close. Such a molecule is set aside with the pair
   named, but only if no combination of the twists makes room.
9. Room comes first, and then README.md's three counts of flat groups and hydrogen bonds. Those
   never cost room at the tightest spot, or set a molecule aside. If a molecule gets an input, no
   combination of twists beats its own by them while leaving at least as much room between every two
   groups, and between each group and the skeleton, whatever the order of the sites.
10. Where a hydrogen on N or O has a limit against another atom, that limit is the same whether the
    hydrogen stayed in the skeleton, came with its N or O in a group, or was put on a site.
11. A site on a metal keeps every rule that other sites do.
12. A catalog row describes its own molecule and file, and no two molecules share a file.
13. A run never damages earlier results, and never leaves half a family that looks whole.
14. Writing to a folder never opens it to anyone who couldn't open it before.

## Other rules
- Of several mistakes in a family file, just one is reported. Its layout and atoms' lines are checked
  first, then the skeleton, sites, swaps, groups, `twists` and `clearance`, and then that it has a
  site and a group. The skeleton's charge, `takes`, `count` and `also` come last, in the file's order.
- A limit has to spell a name as its `group` or `site` line does, in the same case. `at` starts a
  list of sites only before a `(`, so a group may be called `at`.
- An `also` line has to spell its groups in the same case too. If it has both an unknown group and
  the wrong number of groups, the message names the unknown one.
- LEAST and MOST are digits, as many as you like, and may have a `+`. A LEAST above the number of
  sites isn't a mistake in its line, but nothing is chosen.
- The warnings are about the whole family, even a group that no chosen arrangement has. A family
  with nothing chosen is refused before any warning.
- The refusal of long names gives the size of the longest file name, chosen or added, and the line
  of the longest group in it.
- A file lists the skeleton's remaining atoms in their order, and then each site's group. A crowded
  pair is numbered as in that file, and is the pair that's furthest inside its limit.
- Molecules that are set aside count toward both totals.
- Two atoms are bonded if they're nearer than 0.6 times the sum of their van der Waals radii. A
  hydrogen is bonded only to the nearest such atom: one of the skeleton's if it's in the skeleton,
  and otherwise one of its group's, or its site's atom.
- At and Ts count as halogens, and Og as a noble gas, so none of them is a metal.
- A ligand that stays in the skeleton, too far from a site's metal to count as bonded, gets no
  quarter off for being on that metal.
- To move a site as a swap says, a pairing has to move both the atom that's replaced and the one
  that holds it, even if that one is a hydrogen.
- A group is bonded by its atom nearest to X, which has to be 0.5 to 3.5 Å away. That atom counts as
  bonded to the site's, even if it's a hydrogen that's also on one of its group's atoms.
- A group's other atoms don't count as bonded to the site's atom, however near they are, except for
  hydrogens on a site's N or O. So if a group puts both an H and a C on a site's N, the C has the
  full limit against that N's other neighbors.
- A message about a group numbers its atoms from 1, leaving out X. Of several pairs that are too
  near, the warning names the one whose later atom is listed first.
- At a twist of 0, the atom that a group is measured by is opposite the first neighbor of the site's
  atom that's more than 0.3 Å from the bond's line. If no neighbor is, as on an alkyne or a metal
  that has only long bonds, it's opposite the skeleton's first atom that is.
- A group is linear if all its atoms are within 0.01 Å of its bond's line. It isn't twisted, so it
  counts as flat.
- Elements outside the main groups, or past radium, have a van der Waals radius of 2 Å.
- A group's name has only ASCII letters, digits and `_`, and names can't differ only by case.
- The folder that replaces an empty one gets its permissions less the umask, so its group can lose
  the right to write.
- An empty folder is also refused if it would gain an ACL from the folder above it, if it has a kind
  of ACL other than POSIX's, such as NFSv4's, or if the rights of the folder above can't be read.
  ACLs on macOS aren't seen, and nor is a disk's `grpid` option.
- An empty folder is refused if its mode, group or ACL changes while the files are written. A change
  after that, while they're synced, isn't seen.
- A run that's killed leaves the hidden folder `.partial-tree-of-NAME`, until the next run to NAME.
- If `write` can't print its totals, it exits with 3, and says that the folder is complete.
- Crowding is judged before coordinates are rounded to six places. So in a file, a pair can be up to
  0.000002 Å inside its limit.
- A template with no extension gives `.inp` files. Its line endings and encoding are kept.
- A family with charges gets a warning if the template has no `{{charge}}`.
- A family is refused if groups ^ sites doesn't fit in 63 bits, however few are chosen. So is a
  coordinate beyond 10^8.
