# Notes

## Open questions about the spec
- **How close is too close?** The spec gives no distance. We use 0.65 of the sum of the two atoms'
  van der Waals radii, and a family file can set another fraction.
- **What if a declared swap isn't a symmetry of the coordinates?** It may be a typing mistake, or a
  ring that turns freely. We obey the swap, and warn.
- **What about a chiral group under a mirror?** A swap moves groups and never changes their hand.
  So with chiral groups, declare only the rotations, or diastereomers count as duplicates.

## Rules that must always hold
1. We never get the same molecule twice: no two outputs are related by the declared swaps, alone or
   in any combination.
2. No molecule is missing: every arrangement is stood for by an output, and the numbers that the
   outputs stand for add up to the full count.
3. Each file has exactly the expected atoms: the skeleton's, less the replaced ones, and each
   chosen group's.
4. A group keeps its shape and its hand, and points along its site's bond.
5. No calculation input has atoms that are too close. Such a molecule is set aside with the pair
   named, but only if no combination of the twists makes room.
6. A run never damages earlier results, and never leaves half a family that looks whole.
