// Input that's allowed, but that would quietly spoil a family if it weren't meant.
import ./atoms { Atom, Element }
import ./families { Family }
import ./mistakes { Mistake }
import ./templates { Template }

// How much a distance may differ from its image's, in a skeleton that's only roughly symmetric.
const tolerance = 0.15

pub fn about_family(family: Family) -> List<Mistake> { about_swaps(family) }

// A mistyped swap would drop real isomers as duplicates.
fn about_swaps(family: Family) -> List<Mistake> {
  family.swaps.filter(declared => not fits_skeleton(family, declared.swap)).map(declared => {
    Mistake("this swap isn't a symmetry of the skeleton's coordinates, so it may hide isomers")
      .on_line(declared.line)
  })
}

// A rotation or a mirror takes each atom to one of its own kind, at the same distances from the
// swapped sites. Where a hydrogen is matters only if it's a site, since a methyl group turns
// freely.
fn fits_skeleton(family: Family, swap: [Int]) -> Bool {
  skeleton = family.skeleton
  kinds = List.filled_by(skeleton.size, index => kind_of(skeleton, index))
  for index, atom in skeleton {
    if atom.is_hydrogen() and not family.sites.any(site => site.replaced == index) { continue }
    var has_image = false
    for at, other in skeleton {
      if kinds[at] == kinds[index] and is_image(family, swap, atom, other) { has_image = true }
    }

    if not has_image { return false }
  }

  true
}

data Kind { element: Element, bonded_to: List<Element> }

fn kind_of(skeleton: [Atom], index: Int) -> Kind {
  bonded_to = atoms.neighbors(skeleton, index).map(other => skeleton[other].element).sorted()
  Kind { element: skeleton[index].element, bonded_to }
}

fn is_image(family: Family, swap: [Int], atom: Atom, image: Atom) -> Bool {
  for index, to in family.sites {
    from = family.sites[swap[index]]
    for (before, after) in [(from.anchor, to.anchor), (from.replaced, to.replaced)] {
      change = image.distance(family.skeleton[after]) - atom.distance(family.skeleton[before])
      if change.abs() > tolerance { return false }
    }
  }

  true
}

pub fn about_template(family: Family, template: Template) -> List<Mistake> {
  has_charges = family.charge != 0 or family.groups.any(group => group.charge != 0)
  if not has_charges or template.has_charge() { return [] }
  [Mistake(`the family has charges, but there's no {{charge}} to fill in`)]
}
