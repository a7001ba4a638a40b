// Input that's allowed, but that would quietly spoil a family if it weren't meant.
import ./atoms { Atom }
import ./families { Family }
import ./mistakes { Mistake }
import ./templates { Template }

// How much a distance may differ from its image's, in a skeleton that's only roughly symmetric.
const tolerance = 0.15

// A mistyped swap would drop real isomers as duplicates.
pub fn about_swaps(family: Family) -> List<Mistake> {
  family.swaps.filter(declared => not fits_skeleton(family, declared.swap)).map(declared => {
    Mistake("this swap isn't a symmetry of the skeleton's coordinates, so it may hide isomers")
      .on_line(declared.line)
  })
}

// A rotation or a mirror takes each atom to one of its own element, at the same distances from the
// swapped sites. Hydrogens that aren't sites are left out, since a methyl group turns freely.
fn fits_skeleton(family: Family, swap: [Int]) -> Bool {
  for index, atom in family.skeleton {
    if atom.is_hydrogen() and not family.sites.any(site => site.replaced == index) { continue }
    if not family.skeleton.any(other => is_image(family, swap, atom, other)) { return false }
  }

  true
}

fn is_image(family: Family, swap: [Int], atom: Atom, image: Atom) -> Bool {
  if atom.element != image.element { return false }
  for index, to in family.sites {
    from = family.sites[swap[index]]
    for (before, after) in [(from.anchor, to.anchor), (from.replaced, to.replaced)] {
      change = image.distance(family.skeleton[after]) - atom.distance(family.skeleton[before])
      if change.abs() > tolerance { return false }
    }
  }

  true
}

pub fn about_template(family: Family, template: Template) -> List<Mistake> {
  has_charges = family.charge != 0 or family.groups.any(group => group.charge != 0)
  if not has_charges or template.has_charge() { return [] }
  [Mistake(`the family has charges, but there's no {{charge}} to fill in`)]
}
