# Reviews

Both bugs below have since been fixed. So have the first review's item 3, and the second's 1 and 7.

## 2027-01-08, at 6d743ee

One bug was found. The program wasn't changed.

### Bug: a swap that isn't a symmetry can drop an isomer with no warning

This is 3,5'-dichloro-2,2'-difluorobiphenyl, with its two para hydrogens as sites. Cl is beside F on
one ring, and across from it on the other, so the swap is a mistake. It would be right for the
3,3' isomer.

    skeleton
      C   0.74  0     0
      C   1.44  1.21  0
      C   2.83  1.21  0
      C   3.53  0     0
      C   2.83 -1.21  0
      C   1.44 -1.21  0
      C  -0.74  0     0
      C  -1.44  0.86  0.86
      C  -2.83  0.86  0.86
      C  -3.53  0     0
      C  -2.83 -0.86 -0.86
      C  -1.44 -0.86 -0.86
      H   4.61  0     0
      H  -4.61  0     0
      F   0.77  2.38  0
      Cl  3.70  2.72  0
      H   3.37 -2.15  0
      H   0.90 -2.15  0
      F  -0.77  1.68  1.68
      H  -3.37  1.52  1.52
      Cl -3.70 -1.92 -1.92
      H  -0.90 -1.52 -1.52
    site a replaces 13
    site b replaces 14
    swap (a b)
    group H
      X 0 0 0
      H 0 0 1.08
    group Br
      X 0 0 0
      Br 0 0 1.9

**The right answer** is the list, with a warning about the swap on line 26. README.md says that a
swap "that doesn't fit the coordinates is obeyed, with a warning". No rotation, mirror or turn of a
ring exchanges these sites: H-Br and Br-H are different constitutional isomers.

**What it did:** `list` and `write` exit with 0 and give no warning, and Br-H gets no line or file:

    H-H	1
    H-Br	2
    Br-Br	1
    3 distinct of 4 arrangements

It also happens with sites that aren't in line: on a flat 2-bromo-1,3-dichloroindane with its
chlorines trans, swapping positions 4 and 7 merges two diastereomers with no warning. Both skeletons
pass the check as NOTES.md words it, so that line promises less than README.md does.

### For the owner to decide

Each of these was seen, and README.md or NOTES.md allows it, but it could cost a user a calculation.

1. **A mirror drops diastereomers with no warning.** README.md says to declare only rotations with
   chiral groups, but the example declares mirrors. With H and a chiral CHFCl as its groups, it
   merges mirrored arrangements without a word.
2. **"Flat" depends on the order of the skeleton's atoms.** In ferrocene with Fe listed first, OH and
   NH2 stand at right angles to their ring, and the catalog says twist 0. With Fe listed last, they
   lie in the ring's plane.
3. **Rounding can set a group's twist.** Phenylethynyl was given to two decimal places, in ten random
   orientations, and put on anthraquinone's site 2. Six came out tilted, with atoms up to 2.07 Å out
   of the plane, and all ten were reported as twist 0. With three places, all were flat.
4. **A group has one bond length for every site.** The phenols' Cl, put on a platinum, gives Pt-Cl
   at 1.74 Å beside three at 2.32 Å, and the input is written with no warning.
5. **A radical gets no warning if the template has no `{{multiplicity}}`.** With `0 1` typed into the
   template, the catalog says 2 for a neutral O group, and its input says 1. Charges do get a warning.
6. **Some typos in coordinates pass.** An anthraquinone with 2.07 for 2.7, so that C=O is 0.6 Å, is
   written with no warning, since only groups are checked for short bonds. So is a hydroxyl at 180°.
7. **An `also` line may give no file of that name,** if the molecule is listed under a related one.
   The warning says so, but the catalog doesn't. This is the open question in NOTES.md.

### What else was tried, with no bug found

- 2,500 random families against a separate brute-force list, with overlapping limits, swaps, `also`
  lines, statements in any order, and names such as `at`, `takes` and `a,b`. For about a tenth of
  them, the catalog's names, counts and files were checked too.
- Files with CRLF, CR alone or UTF-16, cut short, doubled or piped in; odd numbers such as `nan`; an
  output used as a family or a template; and 16 odd names for the template.
- Output folders that are empty, full, linked, nested or filled during the run; two runs at once; a
  killed run and then another; and a limit on file size. Nothing was lost or left half written.
- Speed, on four cores. With a limit for each of 100 groups, 349,236 molecules are listed in 4 s, and
  98,125 are written in 16 s. The slowest had bulky groups at `twists 36`: 43 s for 16,576 molecules,
  and 35 s for 1,701 with octyl and dodecyl chains.

## 2027-01-08, at 6f5900f

A second review of the same code, looking where the first didn't. One small bug was found, and no
wrong molecule. The program wasn't changed, so the bug above is still open.

### Bug: an empty output folder's rights pass to another group

Make a folder that only you and your lab can open, and write into it. Here the lab is `users`, the
user's own group is `root`, and the umask is 022.

    mkdir lab && chgrp users lab && chmod 750 lab
    tmp/main write examples/phenols.family -t examples/gaussian.gjf -o lab
    ls -ld lab

**The right answer** is a folder that nobody can open who couldn't before, or else a refusal.
README.md accepts an empty folder, and NOTES.md says only that it "can lose its group's right to
write". Neither lets another group gain a right, or the lab lose its right to read.

**What it did:** it exits with 0 and no warning, and the folder changes hands:

    drwxr-x--- root users lab    before
    drwxr-x--- root root  lab    after

So the lab is shut out, and the user's own group, which on a cluster may be everyone, can read the
files. With mode 2770 and umask 002, that group can change them too. A folder of mode 700 that an ACL
shared with one colleague came out as 750, with no ACL. This was seen in the folders' modes and
groups, and not by logging in as someone else.

### For the owner to decide

Each of these was seen, and the docs allow it or are silent. The first matters most.

1. **One tight spot can turn hydroxyls elsewhere away from their carbonyls.** In
   examples/anthraquinone.family, exchange the lines of atoms 6 and 23, which leaves the same
   skeleton, and add the phenols' Cl group. In H-H-H-H-OH-H-H-Cl, the hydroxyl's H is then 3.39 Å from
   the carbonyl's O, and not 1.58 Å. So it is for 2,142 of the 16,576 hydroxyls beside a carbonyl,
   against none in the example's order. A Cl beside a carbonyl never has 20% to spare, and then
   README.md's rule ignores hydrogen bonds in the whole molecule. Nothing in the catalog says so.
2. **With an odd `twists`, the order of the atoms matters too,** since there's no 180. With that same
   exchange and no Cl, `twists 3` or `twists 9` points 657 of 2,268 such hydroxyls away. At `twists 3`,
   1-methylanthraquinone is written if its methyl is on site 5, but set aside on site 1, 4 or 8.
3. **A ligand that binds side-on is turned end-on,** since a group is bonded by its atom nearest to X.
   Ethylene on a platinum's site is tilted by 19°, with one carbon on the bond's line, and no warning.
4. **A `#` inside a word starts a comment.** `group C#C charge -1` gives a neutral group called C, and
   a radical, with no warning.
5. **Some real bonds are too long to be sites.** PBr3 (2.22 Å), PI3 and AsCl3 are refused, with the
   misleading hint that "coordinates have to be in angstroms".
6. **An indented `{{coordinates}}` indents only the first atom,** which spoils a YAML input.
7. **Rounding can set a site's twist,** as it can a group's (3 above). With acetylene given to two
   places in ten orientations, two phenyls at twist 0 weren't coplanar in six. With three, all were.
8. **`--out "$PWD"` is accepted in an empty folder,** though `.` isn't. The shell is left in the old
   folder, where `ls` shows nothing.

### What else was tried, with no bug found

- Geometry, against a separate model written for this review, which tries every combination of
  twists: 49,755 molecules of 14,325 random families. They had up to four sites, on C, N, O, S and Ru,
  shuffled atoms, tumbled and noisy coordinates, 1 to 12 twists and four clearances. The positions,
  the rank of the twists, setting aside, the pair named, formulas and multiplicities all agreed.
- The search for twists where every group meets many others, as on cubane and on metals with six or
  eight ligands, at up to 36 twists. The slowest of 184 families took 14 s, for 256 molecules.
- Speed otherwise: 10,181 random sets of limits on up to 200 groups each ended, or gave 2,000 lines,
  within 0.3 s. A skeleton of 2,424 atoms took 3 ms a molecule. Only declaring all 40,320 swaps of
  eight sites was slow: 16 s to list with eight groups, and over a minute with ten.
- Every non-ASCII byte at the end of a comment, and commas and quotes in sites' names.
- Pipes that stall for 70 s, closed output, INT, TERM and HUP, few file descriptors, a small stack,
  one core against four, a 250-byte folder name, and a link or folder at `.partial-tree-of-NAME`.
