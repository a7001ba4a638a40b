# molfam

molfam writes the input files for calculations on a family of related molecules, such as the dyes
that share one skeleton. You give it the skeleton, up to eight sites on it, and the groups to put
there. It attaches the groups in every distinct way, skipping mirrored and rotated duplicates, and
twists them to avoid crowding. Each molecule gets an input, made from your template, and a row in a
catalog.

## A first example

Build the program in the project's top folder. The build warns of a path that it can't trace, which
is [expected](#the-output-folder).

    stet build && cp tmp/main tmp/molfam

This puts H, OH or NO2 on each of anthraquinone's eight sites, and writes a Gaussian input for each
distinct molecule:

    $ tmp/molfam write examples/anthraquinone.family --template examples/gaussian.gjf --out tmp/dyes
    1701 distinct of 6561 arrangements
    1701 written, 0 set aside as too crowded
    $ head -n 4 tmp/dyes/catalog.csv
    name,site_1,site_2,site_3,site_4,site_5,site_6,site_7,site_8,stands_for,formula,charge,multiplicity,twists,file,too_close
    H-H-H-H-H-H-H-H,H,H,H,H,H,H,H,H,1,C14H8O2,0,1,0 0 0 0 0 0 0 0,inputs/H-H-H-H-H-H-H-H.gjf,
    H-H-H-H-H-H-H-OH,H,H,H,H,H,H,H,OH,4,C14H8O3,0,1,0 0 0 0 0 0 0 0,inputs/H-H-H-H-H-H-H-OH.gjf,
    H-H-H-H-H-H-H-NO2,H,H,H,H,H,H,H,NO2,4,C14H7NO4,0,1,0 0 0 0 0 0 0 90,inputs/H-H-H-H-H-H-H-NO2.gjf,

A molecule is named by its groups, in the order of the sites. The last row above is
1-nitroanthraquinone. It stands for 4 of the 6,561 arrangements, since four of the sites are alike,
and its nitro group is twisted by 90° to keep clear of a carbonyl.

The output folder has to be new or empty. `write` puts these files in it:

| File | What it holds |
|-|-|
| `inputs/NAME.gjf` | A calculation input, with its template's extension |
| `set-aside/NAME.xyz` | A molecule that stayed too crowded, with the pair of atoms named on its title line |
| `catalog.csv` | Every molecule's groups, count, formula, charge, multiplicity, twists, file and any crowded pair |

It's proved that no molecule is missing or repeated under the symmetry that you declare, that each
file has just the expected atoms, and that a molecule that's found to be crowded gets no input.
Reading your files, and placing and measuring the atoms, are only tested.
[A later section](#whats-proved-and-whats-only-tested) has the details.

## The family file

A family file gives the skeleton, its sites, the swaps of sites that leave it unchanged, and the
groups. Here is a small one:

    $ cat examples/water.family
    skeleton              # or: skeleton charge 1
      O  0     0  0       # an element or atomic number, and x, y, z in angstroms
      H  0.75  0  0.6
      H -0.75  0  0.6
    site a replaces 2     # up to eight; atoms count from 1
    site b replaces 3
    swap (a b)            # one symmetry per line, such as (1 4)(2 3) or (1 2 3)
    group H               # list H too, if a site may stay as it is
      X 0    0 0          # X is where the skeleton's atom would be,
      H 0    0 0.96       # so it sets the bond's direction and length
    group OH              # or: group O charge -1
      X 0    0 0
      O 0    0 1.43
      H 0.95 0 1.62
    twists 12             # optional: even steps around each bond, from 1 to 36
    clearance 0.65        # optional, and 0.65 if it's left out

`list` shows what you'd get, and creates no files. It prints each distinct molecule, and how many
arrangements it stands for:

    $ tmp/molfam list examples/water.family
    H-H	1
    H-OH	2
    OH-OH	1
    3 distinct of 4 arrangements

Combinations of the swaps are found for you. A swap never changes a group's hand. **If you have
chiral groups, declare only rotations,** since a mirror would count diastereomers as duplicates.

A site replaces an atom with one bond, or a ligand on a metal: if the atom has no bond, and its
nearest atom is a metal at most 3.0 Å away, that metal is the site's atom. Of equally near atoms, the
first listed is taken. A metal is any element but H, B, C, N, O, Si, P, S, As, Se, Te, the halogens
and the noble gases. This only finds the site's atom, and makes no bond for any other rule.

## The template

A template is an input for your calculation program, with `{{coordinates}}` on a line of its own. It
can also have `{{name}}`, `{{formula}}`, `{{charge}}`, `{{multiplicity}}` (the lowest that's
possible) and `{{atom_count}}`. Each of these is filled in for each molecule.

## Choosing part of a family

Two kinds of limit go in the family file. An arrangement is *chosen* if it meets all of them.

- `takes GROUP ...`, at the end of a `site` line, lists the only groups that the site may have.
  Without it, a site takes every group.
- `count LEAST to MOST of GROUP ...` limits how many sites have any of those groups, both ends
  included. If it ends with `at (SITE ...)`, only those sites are counted. MOST may exceed the
  number of sites. There can be any number of these lines, in any place, and they may overlap.

H is an ordinary group, and the order of the names in a limit doesn't matter.
examples/phenols.family is benzene with the groups H, OH and Cl, and these limits:

    site 1 replaces 7 takes OH
    count 1 to 1 of OH
    count 2 to 2 of Cl
    count 1 to 2 of H at (2 6)

That gives the dichlorophenols other than 2,6-dichlorophenol:

    $ tmp/molfam list examples/phenols.family
    OH-H-H-H-Cl-Cl	2
    OH-H-H-Cl-H-Cl	2
    OH-H-H-Cl-Cl-H	2
    OH-H-Cl-H-H-Cl	2
    OH-H-Cl-H-Cl-H	1
    5 distinct of 9 arrangements

Limits needn't be symmetric, so keep the skeleton's swaps as they are. Of each set of related
arrangements, you get the first that's chosen, going by the order of the `site` and `group` lines.
It stands for just the chosen ones in its set, and those counts add up to the number chosen, which
is the 9 above. A molecule has the same file and twists as it would with no limits.

The arrangements that aren't chosen are skipped, so a small part of a huge family is quick: 7,297 of
seven billion are listed in well under a second. Each chosen one is still tried against every
combination of the swaps.

## Adding reference molecules

An `also` line adds one molecule, whatever `takes` and `count` say. It gives the name as `list`
spells it: a group for each site, in the order of the sites. There can be any number of these lines,
in any place. The added molecules come last, in the order of their lines. Each stands for 1, and
adds one to both totals. This adds phenol and chlorobenzene to the dichlorophenols:

    $ cp examples/phenols.family tmp/references.family
    $ echo 'also OH-H-H-H-H-H' >> tmp/references.family
    $ echo 'also Cl-H-H-H-H-H' >> tmp/references.family
    $ tmp/molfam list tmp/references.family
    OH-H-H-H-Cl-Cl	2
    OH-H-H-Cl-H-Cl	2
    OH-H-H-Cl-Cl-H	2
    OH-H-Cl-H-H-Cl	2
    OH-H-Cl-H-Cl-H	1
    OH-H-H-H-H-H	1
    Cl-H-H-H-H-H	1
    7 distinct of 11 arrangements

Each has the file and twists that its name would get if the limits chose it, and is set aside if
it's crowded.

**You never get the same molecule twice.** If the limits or an earlier `also` line already give it,
under that name or one that the swaps relate to it, the line adds nothing. A warning then gives the
name that the molecule is listed under.

## Crowding

Two atoms are too close if they're nearer than `clearance` times the sum of their van der Waals
radii. The limit is a quarter less for two atoms bonded to the same site's atom, and between N or O
and a hydrogen on N or O, whether that hydrogen is in the skeleton, comes with its N or O in a
group, or is put on a site. The quarter comes off only once. A group's atom nearest to X counts as
bonded to the site's atom, and so does every hydrogen that the group puts on a site's N or O.

Distances within the skeleton, or within a group and the atom that it's attached to, are yours: they
have no such limit, and only have to be 0.5 Å.

## Twists

Groups are twisted to leave 20% to spare beyond each pair's limit. A *polar* hydrogen, which is one
on N or O, needs that only against another hydrogen. Against any other atom, it counts as having the
full 20% if it's at or beyond the limit.

If any combination of twists leaves 20% to spare everywhere, the molecule gets one of those, going
by these in order:

1. The most flat groups. A group is flat if its twist is 0 or 180.
2. The most hydrogens in a hydrogen bond.
3. The most groups' hydrogens in a hydrogen bond to the skeleton.

A polar hydrogen is in a hydrogen bond if an N or O is at most 2.5 Å from it, each of the two is in
the skeleton or in a flat group, and the pair has a limit. It counts once, however many partners it
has. Any remaining tie is settled the same way on every run.

If no combination leaves 20%, the groups take the twists that leave the most room at the tightest
spot. The three counts still apply wherever they cost no room: unless the molecule is set aside, no
other combination beats its twists by them while leaving at least as much room between every two
groups, and between each group and the skeleton. Room is in whole percents, up to the 20%.

A twist is measured by the group's first atom that's more than 0.3 Å from the bond's line, so that
rounded coordinates don't tilt it. **So list an atom that should lie in the plane first,** such as a
methoxy group's C before its hydrogens. The skeleton's atom that it's measured from has the same
limit. If a group or the skeleton has no atom that far out, its first that's over 0.01 Å out is used.

This is a rule of thumb, which doesn't promise the lowest conformer. No bond bends and no energy is
computed, so these are starting geometries.

## What's proved, and what's only tested

The proofs hold for every family and template, once the program has read them. Reading them, and the
command line, is only tested. The proofs don't promise that a run succeeds: some indexes, sums and
other conditions are checked as it runs, and a check that fails stops it.

### Which molecules there are

An *output* is a molecule that `list` prints and `write` makes a file for.

Two arrangements are *related* if your swaps, alone or combined, turn one into the other. **The
proofs take your swaps on trust.** A wrong swap can drop real isomers, so heed the warning about
it. In any pairing that the search finds, every two atoms are proved to pass the test of distance.
That test itself, which atoms may be paired, and that a swap is warned of just if it has no pairing
are only tested, against a model that tries them all.

These things are proved:
- The program uses your swaps and every combination of them, and no other swap.
- Of each set of related arrangements, the limits give exactly one output if any is chosen, and
  otherwise none. It's the first chosen one, so it meets every limit.
- A `count` line counts just its own groups at its own sites.
- Each of those outputs stands for the number of chosen arrangements in its set. These add up to the
  number chosen, which with no limits is groups ^ sites.
- `also` lines leave those outputs as they are. Each line in turn adds its molecule at the end, with
  a count of 1, unless an earlier output is related to it. So every molecule that you ask for is
  there, perhaps under a related name.
- No two outputs are related. Nor do two share a name or a file, even on a disk that ignores case.
- `list` prints just the outputs, each once and in order, with its name and its count.
- `write` makes one file for each output, and a catalog with a row for each, in order.
- The totals are worked out rightly: the number of outputs, the number chosen plus the number added,
  and the numbers written and set aside.
- `write` refuses a family for long names just if a file's name would be over 255 bytes, with either
  extension. It never starts to save such a family.

These things are only tested:
- Turning `takes` and `count` into limits, and an `also` line's name into its groups.
- Every warning and message, including the lines that print the totals, and the refusal when nothing
  is chosen.
- That a small part of a huge family is quick.
- That limits and `also` lines never change a molecule. test/check_geometry.py compares the files
  and rows of part of a family, with and without added molecules, with the whole one's.

### What's in a file

These things are proved:
- A molecule has exactly the elements of the skeleton's remaining atoms and of its groups, in order.
- Its file has one entry for each of those atoms, which begins with that element's symbol. Around
  them, an input has only the rest of its template, filled in for that molecule, and a set-aside
  file has only its count and its title.
- A catalog row has its own molecule's name, groups, count, formula, charge, multiplicity and file,
  under the right headings. It gives a reason just if the molecule was set aside.
- The charge is the skeleton's plus the groups', and the multiplicity is the lowest that the number
  of electrons allows.

These things are only tested:
- That `{{coordinates}}` has its line to itself.
- Where the atoms are: that a group keeps its shape and its hand, and points along its bond.
- That a file's coordinates are the ones that were checked for crowding, rounded to six places.
- The elements' symbols, working out a formula, and refusing an impossible charge.
- That the catalog gives the twists that were used, and that a reason for setting a molecule aside
  gives the right atoms and distances.

test/check_geometry.py rechecks every file and row of five families, with none of the program's
code. They have chiral groups, charges, bent skeletons, and sites on C, N, O and Pt.

### Crowding and twists

Measuring a molecule, and finding its bonds and flat twists, is only tested. Taking those as right,
this is proved of the molecule before its coordinates are rounded:
- A molecule is set aside just when some pair is inside its limit, and the pair that's picked is one
  of those. Only the other molecules get a calculation input.
- It's set aside only if every combination of the family's twists leaves some group too close to the
  skeleton or to another group. A linear group isn't twisted.
- Every pair has a limit, unless it's within the skeleton, or within a group and the atom that it's
  attached to.
- The limit is a quarter less for a polar hydrogen against N or O, and for two atoms bonded to the
  same site's atom. The quarter comes off only once, and every other pair has the full limit.
- The search for twists finds a combination with the most room at its tightest spot, in whole
  percents and up to the 20% to spare. So it never gives up that room for flatness or a hydrogen
  bond.
- Unless the molecule is set aside, no combination beats that one by the three counts under "Twists"
  while leaving at least as much room between every two groups, and between each group and the
  skeleton. So none with 20% to spare beats it.

These things are only tested:
- The radii, the twists' angles, turning a group, telling whether it's linear, measuring a distance,
  and how much room a pair has to spare or lacks.
- That the pair that's picked is the furthest inside its limit.
- That a molecule gets the very combination that the search finds, and how long the search takes.
- Finding each site's atom, what's bonded to it, and the hydrogens on N or O. A slow model works out
  every limit again, and another test moves a hydrogen from a group to the skeleton and to a site,
  and compares its limits.
- Finding the flat twists and the hydrogen bonds, and that the three counts are the ones above. The
  slow model tries every combination for 400 molecules, with up to four sites in any order, and for
  98 more with sites on a dye's N or O.

### Saving

It's proved that the program changes files only by having Stet's library save a new folder, and
never lets it replace a folder that has anything in it, or skip syncing.

It's only tested that the contents described above reach the disk unchanged, and that the folder
appears whole or not at all, under crashes, disk faults and two runs at once.

That an empty folder keeps its group and ACL, or is refused, is only tested too.
test/check_rights.py tries 800 mixes of groups, modes and ACLs on a real Linux disk.

## Warnings

A swap that doesn't fit the coordinates is obeyed, with a warning. A swap fits only if one pairing
of the skeleton's atoms moves the sites as it says, and keeps every distance between two atoms to
within 0.15 Å. The pairing is one to one, between atoms of one element that are bonded to the same
elements. Hydrogens that aren't sites are left out.

`list` and `write` warn of a group, by its name and line, if either holds:

- Two of its atoms are nearer than 0.3 times the sum of their van der Waals radii. Under 0.5 Å, the
  group is refused.
- One of its atoms isn't joined to X by a chain of bonds. A bond is shorter than 0.6 times that sum,
  and X is taken for a carbon, which is always bonded to the atom nearest to it.

A group gets one warning, which names the pair if both hold. It's still used, since a counter-ion may
be meant. **This won't catch every typo,** such as one that leaves a bond at a wrong angle.

## Refusals

The program exits with 0 even if molecules were set aside. It exits with 1 for a mistake in a file,
2 for a wrong option or a file that can't be read, and 3 if the output can't be written.

Both commands exit with 1, and create nothing, in these cases among others:

- The limits choose no arrangement, even if there are `also` lines.
- A limit has an unknown name, a name that's twice in one list, an empty list, a bound that isn't a
  whole number from 0 up, or LEAST above MOST.
- An `also` line hasn't exactly one name, or the name has an unknown group, or too few or too many
  groups.
- A group's charge is above the sum of its atomic numbers, or the skeleton's is above that sum for
  the atoms that no site replaces. The message gives the line. An equal charge is allowed, as for a
  proton.

`write` also exits with 1 if a chosen or added molecule's file name would be over 255 bytes, with
the input's extension or with `.xyz`. It does so before it builds or creates anything. Shorten the
groups' names.

## The output folder

The folder can't be `.` or a link. An empty one is replaced by a new one. If that would change its
group or its ACL, `write` exits with 3 and leaves it as it was. Name a new folder inside it instead.

A new folder's group and ACL depend on the folder above it. That's why package.stet lets the program
read the folder above the output, where it reads only that folder's own rights. Stet can't trace
this path, so the build's warning about it is expected.

## Known limits

- A `#` starts a comment even inside a word, so `group C#C charge -1` is a neutral group called C.
- An odd `twists` has no 180, so the order of the skeleton's atoms can decide which way a hydroxyl
  points. With any `twists`, that order also decides what's flat on a skeleton such as ferrocene.
- A group has one bond length at every site. A ligand that binds side-on, such as ethylene, is
  turned end-on.
- Some long bonds, such as P-Br, aren't taken for bonds, and so can't be sites.
- Nothing warns of a short bond in the skeleton, or of a radical when the template lacks
  `{{multiplicity}}`.
- An indented `{{coordinates}}` indents only the first atom.
- `--out "$PWD"` leaves your shell in the old folder, which looks empty. Run `cd "$PWD"` to see the
  files.
