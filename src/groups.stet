// A group of atoms that can be attached at a site.
import vectors
import ./atoms { Atom, Point }
import ./frames { Frame }
import ./mistakes { Mistake }

const longest_bond = 3.5

pub type Group {
  pub readonly name: Text,
  pub readonly line: Int,  // in the family file
  pub readonly charge: Int,
  pub readonly atoms: List<Atom>,  // in the frame of the group's bond
  pub readonly root: Int,          // the atom that's bonded to the skeleton
}

// `anchor` is where the skeleton's atom would be, among the members' coordinates.
pub fn Group.new(name: Str, line: Int, charge: Int, anchor: Point, members: [Atom]) -> Group {
  claim if succeeds { atoms.elements(result.atoms) == atoms.elements(members) }

  root = members.find_min_by(atom => (atom.position - anchor).length())
    else fail Mistake("group {name} has no atoms")
  bond = (members[root].position - anchor).length()
  if not (atoms.overlap_distance <= bond <= longest_bond) {
    fail Mistake(
      "X is {bond.to_fixed(2)} Å from the nearest atom of group {name}, which isn't a bond's length"
    )
  }

  atoms.refuse_overlap(members)
  protons = members.sum(atom => Int(atom.element))
  if charge > protons {
    fail Mistake("group {name}'s charge can be at most {protons}, which leaves it no electrons")
  }

  frame = Frame(anchor, members[root].position, members.map(atom => atom.position))
  local = members.map(atom => Atom { ..atom, position: frame.to_local(atom.position) })
  Group { name, line, charge, atoms: local, root }
}

// Whether all the atoms lie along the bond, so that a twist changes nothing.
pub fn Group.is_linear(self) -> Bool {
  @atoms.all(atom => atom.position.xy().length() <= frames.axis_tolerance)
}

// The group's atoms on a site's bond. With no twist, its landmark is opposite the site's, which
// lays a flat group in a ring's plane, and staggers a group on a tetrahedral atom.
pub fn Group.placed(self, bond: Frame, twist_degrees: F64) -> List<Atom> {
  claim atoms.elements(result) == atoms.elements(@atoms)

  frame = bond.turned(180.0 + twist_degrees)
  @atoms.map(atom => Atom { ..atom, position: frame.to_world(atom.position) })
}
