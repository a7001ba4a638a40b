// A site: an atom of the skeleton that a group replaces, and the bond that held it.
import ./atoms { Atom, label }
import ./frames { Frame }
import ./mistakes { Mistake }

// Atoms are given by their positions in the skeleton's list.
pub type Site {
  pub readonly name: Text,
  pub readonly replaced: Int,
  pub readonly anchor: Int,  // the atom that the group is bonded to
  pub readonly bond: Frame,
}

pub fn Site.new(name: Str, skeleton: [Atom], replaced: Int) -> Site {
  require 0 <= replaced < skeleton.size

  bonded = neighbors(skeleton, replaced)
  anchor = bonded.min_by(index => skeleton[index].distance(skeleton[replaced])) else fail Mistake(
    "{label(skeleton, replaced)} isn't bonded to any atom; coordinates have to be in angstroms"
  )

  // A hydrogen's second neighbor is only a short hydrogen bond.
  if bonded.size > 1 and not skeleton[replaced].is_hydrogen() {
    fail Mistake(
      "{label(skeleton, replaced)} has {bonded.size} bonds; a site replaces an atom with one, such as a hydrogen"
    )
  }

  // The anchor's neighbors set the zero of the twist, unless they're all in line with the bond.
  landmarks = neighbors(skeleton, anchor).map(index => skeleton[index].position)
    + skeleton.map(atom => atom.position)
  bond = Frame(skeleton[anchor].position, skeleton[replaced].position, landmarks)
  Site { name, replaced, anchor, bond }
}

fn neighbors(skeleton: [Atom], center: Int) -> List<Int> {
  var found = List<Int>()
  for index, atom in skeleton {
    if index != center and atom.is_bonded_to(skeleton[center]) { found.push(index) }
  }

  found
}
