// When two atoms of a molecule are too close, and when they're in a hydrogen bond.
import ./atoms { Atom }
import ./twists { Room, SiteIndex, ample, enough }

// The shortest distance that's allowed, as a fraction of two atoms' van der Waals radii together.
pub type Clearance = F64 where 0.0 < it <= 1.0

// Atoms that share an anchor or a hydrogen bond sit closer by nature, so they need less clearance.
const close_contact_factor = 0.75

const longest_hydrogen_bond = 2.5

// An atom, and its place in a molecule. A set of sites has a bit for each.
pub data Member {
  atom: Atom,
  site: SiteIndex?,   // none for an atom of the skeleton
  anchor_of: u8 = 0,  // the sites whose groups are attached to it
  beside: u8 = 0,     // the sites whose anchors it's bonded to
  is_polar_hydrogen: Bool = false,
}

// Two members that are too close, by their positions in the molecule.
pub data Clash { first: Int, second: Int, distance: F64, limit: F64 }

fn Member.holds(self, other: Member) -> Bool {
  other.site is some(site) and (@anchor_of >> site) & 1 == 1
}

fn is_nitrogen_or_oxygen(atom: Atom) -> Bool { atom.element is 7 | 8 }

// Whether an atom of a skeleton, or of a group with its anchor, is a hydrogen on N or O.
pub fn is_polar_hydrogen(part: [Atom], index: Int) -> Bool {
  if not part[index].is_hydrogen() { return false }
  for at, other in part {
    if is_nitrogen_or_oxygen(other) and atoms.are_bonded(part, index, at) { return true }
  }

  false
}

fn Member.donates_to(self, other: Member) -> Bool {
  @is_polar_hydrogen and is_nitrogen_or_oxygen(other.atom)
}

spec fn is_polar_against(hydrogen: Member, other: Member) -> Bool {
  hydrogen.is_polar_hydrogen and other.atom.element is 7 | 8
}

pub spec fn is_anchor_of(anchor: Member, other: Member) -> Bool {
  other.site is some(site) and has_site(anchor.anchor_of, site)
}

pub spec fn has_site(sites: u8, site: SiteIndex) -> Bool { (sites >> site) & 1 == 1 }

pub spec fn full_limit(a: Atom, b: Atom, clearance: Clearance) -> F64 {
  clearance * (a.radius() + b.radius())
}

// Returns none for a distance that the family file itself gives: one within the skeleton, or within
// a group and its anchor.
pub fn limit(a: Member, b: Member, clearance: Clearance) -> F64? {
  claim (result is none) == (a.site == b.site or is_anchor_of(a, b) or is_anchor_of(b, a))

  // Any other pair has the full limit, unless it has one of the two reasons for a quarter less.
  claim if result is some(shortest) and not (is_polar_against(a, b) or is_polar_against(b, a)) {
    shortest
      == if a.beside & b.beside == 0 {
        full_limit(a.atom, b.atom, clearance)
      } else {
        0.75 * full_limit(a.atom, b.atom, clearance)
      }
  }

  // A polar hydrogen and an N or O get just one quarter off, however each came into the molecule.
  claim if result is some(shortest) and (is_polar_against(a, b) or is_polar_against(b, a)) {
    shortest == 0.75 * (clearance * (a.atom.radius() + b.atom.radius()))
  }

  if a.site == b.site or a.holds(b) or b.holds(a) { return none }
  full = clearance * (a.atom.radius() + b.atom.radius())
  is_close_contact = a.beside & b.beside != 0 or a.donates_to(b) or b.donates_to(a)
  if is_close_contact { close_contact_factor * full } else { full }
}

pub fn is_hydrogen_bond(donor: Member, acceptor: Member, clearance: Clearance) -> Bool {
  donor.donates_to(acceptor)
    and donor.atom.distance(acceptor.atom) <= longest_hydrogen_bond
    and limit(donor, acceptor, clearance) is not none
}

pub spec fn are_too_close(a: Member, b: Member, clearance: Clearance) -> Bool {
  limit(a, b, clearance) is some(shortest) and not (a.atom.distance(b.atom) >= shortest)
}

pub spec fn is_clear(members: [Member], clearance: Clearance) -> Bool {
  every second in 0..members.size {
    every first in 0..second {
      not are_too_close(members[first], members[second], clearance)
    }
  }
}

pub spec fn Clash.is_in(self, members: [Member], clearance: Clearance) -> Bool {
  0 <= @first < @second < members.size
    and are_too_close(members[@first], members[@second], clearance)
}

// Finds the pair that's furthest inside its limit.
pub fn worst_clash(members: [Member], clearance: Clearance) -> Clash? {
  claim if result is some(clash) {
    clash.is_in(members, clearance)
  } else {
    is_clear(members, clearance)
  }

  var worst: Clash? = none
  for second in 0..members.size {
    for first in 0..second {
      shortest = limit(members[first], members[second], clearance) else continue
      distance = members[first].atom.distance(members[second].atom)
      if distance >= shortest { continue }
      if worst is some(known) and known.distance / known.limit <= distance / shortest { continue }
      worst = Clash { first, second, distance, limit: shortest }
    }
  }

  worst
}

// A polar hydrogen needs it only against another hydrogen.
fn needs_room_to_spare(a: Member, b: Member) -> Bool {
  not (a.is_polar_hydrogen or b.is_polar_hydrogen)
    or (a.atom.is_hydrogen() and b.atom.is_hydrogen())
}

// Whether no atom of this part of a molecule is too close to one of an earlier part.
pub spec fn clears(part: [Member], earlier: [Member], clearance: Clearance) -> Bool {
  opaque
  every second in part {
    every first in earlier { not are_too_close(first, second, clearance) }
  }
}

// The room at the tightest spot between a part of a molecule and an earlier one, rounded down.
pub fn room(part: [Member], earlier: [Member], clearance: Clearance) -> Room {
  claim (result >= enough) == clears(part, earlier, clearance)

  // Each pair is measured just as `worst_clash` does it, so no rounding can make the two disagree.
  var least = F64.infinity(), is_crowded = false
  for second in part {
    for first in earlier {
      shortest = limit(first, second, clearance) else continue
      distance = first.atom.distance(second.atom)
      if not (distance >= shortest) {
        is_crowded = true
      } else if not needs_room_to_spare(first, second) {
        continue
      }

      ratio = distance / shortest
      if ratio < least { least = ratio }
    }
  }

  percent = (100.0 * least).floor()
  Room(
    if is_crowded {
      percent.to_int_clamped(0, enough - 1)
    } else {
      percent.to_int_clamped(enough, ample)
    }
  )
}
