# Notes

## Open questions about the spec
- **Should a group H on a site's N or O get the shorter limit of a hydrogen bond?** It's a polar
  hydrogen for choosing twists, but has the full limit against N and O, unlike the same hydrogen
  left in the skeleton. We kept that, since the owner asked that no limit change. Shortening it
  would save some molecules that are set aside.

## Rules that must always hold
1. We never get the same molecule twice: no two outputs are related by the declared swaps, alone or
   in any combination.
2. No molecule is missing: every arrangement is stood for by an output, and the numbers that the
   outputs stand for add up to the full count.
3. Each file has exactly the expected atoms: the skeleton's, less the replaced ones, and each
   chosen group's.
4. A group keeps its shape and its hand, and points along its site's bond.
5. No calculation input has atoms that are too close. Such a molecule is set aside with the pair
   named, but only if no combination of the twists makes room.
6. A run never damages earlier results, and never leaves half a family that looks whole.
7. When a molecule can have 20% to spare, no such combination of twists beats the chosen one by
   README.md's three counts, whatever the order of the sites.
8. Neither flatness nor a hydrogen bond ever breaks rule 5.

## Other rules
- Every group is tried at every site.
- Of related arrangements, the first is kept, going by the order of the sites and groups in the file.
- A file lists the skeleton's remaining atoms in their order, and then each site's group. A crowded
  pair is numbered as in that file, and is the pair that's furthest inside its limit.
- Molecules that are set aside stay in the catalog, and count toward the full count.
- A site replaces an atom with one bond. A hydrogen belongs to the nearest atom that it's bonded to.
- A group is bonded by its atom nearest to X, which has to be 0.5 to 3.5 Å away. That length is the
  same at every site.
- At a twist of 0, the group's first atom off the bond's line is opposite the first neighbor of the
  site's atom. A linear group isn't twisted, so it counts as flat.
- Elements outside the main groups, or past radium, have a van der Waals radius of 2 Å.
- A group's name has only ASCII letters, digits and `_`, and names can't differ only by case.
- A template with no extension gives `.inp` files. Its line endings and encoding are kept.
- A family with charges gets a warning if the template has no `{{charge}}`.
- A family whose full count doesn't fit in 63 bits is refused, and so is a coordinate beyond 10^8.
