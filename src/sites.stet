// A site: an atom of the skeleton that a group replaces, and the bond that held it.
import ./atoms { Atom, label, neighbors }
import ./frames { Frame }
import ./mistakes { Mistake }

const longest_bond_to_metal = 3.0

// Atoms are given by their positions in the skeleton's list.
pub type Site {
  pub readonly name: Text,
  pub readonly replaced: Int,
  pub readonly anchor: Int,  // the atom that the group is bonded to
  pub readonly bond: Frame,
}

pub fn Site.new(name: Str, skeleton: [Atom], replaced: Int) -> Site {
  require 0 <= replaced < skeleton.size

  bonded = neighbors(skeleton, replaced)
  anchor = bonded.first()
    else holding_metal(skeleton, replaced)
    else fail Mistake(
      "{label(skeleton, replaced)} isn't bonded to any atom; coordinates have to be in angstroms"
    )

  if bonded.size > 1 {
    fail Mistake(
      "{label(skeleton, replaced)} has {bonded.size} bonds; a site replaces an atom with one, such as a hydrogen"
    )
  }

  // The anchor's neighbors set the zero of the twist, unless they're all in line with the bond.
  landmarks = neighbors(skeleton, anchor).map(index => skeleton[index].position)
    + skeleton.map(atom => atom.position)
  bond = Frame(skeleton[anchor].position, skeleton[replaced].position, landmarks)
  Site { name, replaced, anchor, bond }
}

// A metal can hold a ligand from too far away to count as a bond. It has to be the ligand's nearest
// atom, or the first of the nearest.
fn holding_metal(skeleton: [Atom], ligand: Int) -> Int? {
  var distances = skeleton.map(atom => atom.distance(skeleton[ligand]))
  distances[ligand] = F64.infinity()
  reach = min(try distances.min(), longest_bond_to_metal) + atoms.rounding
  nearest = try distances.find_where(distance => distance <= reach)
  if skeleton[nearest].is_metal() { nearest } else { none }
}
