// A site: an atom of the skeleton that a group replaces, and the bond that held it.
import ./atoms { Atom, label, neighbors }
import ./frames { Frame }
import ./mistakes { Mistake }

// Atoms are given by their positions in the skeleton's list.
pub type Site {
  pub readonly name: Text,
  pub readonly replaced: Int,
  pub readonly anchor: Int,  // the atom that the group is bonded to
  pub readonly bond: Frame,
}

pub fn Site.new(name: Str, skeleton: [Atom], replaced: Int) -> Site {
  require 0 <= replaced < skeleton.size

  bonded = neighbors(skeleton, replaced)
  anchor = bonded.first() else fail Mistake(
    "{label(skeleton, replaced)} isn't bonded to any atom; coordinates have to be in angstroms"
  )

  if bonded.size > 1 {
    fail Mistake(
      "{label(skeleton, replaced)} has {bonded.size} bonds; a site replaces an atom with one, such as a hydrogen"
    )
  }

  // The anchor's neighbors set the zero of the twist, unless they're all in line with the bond.
  landmarks = neighbors(skeleton, anchor).map(index => skeleton[index].position)
    + skeleton.map(atom => atom.position)
  bond = Frame(skeleton[anchor].position, skeleton[replaced].position, landmarks)
  Site { name, replaced, anchor, bond }
}
