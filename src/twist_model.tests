// README.md's rules for limits and twists, the slow way: every combination is built and measured
// whole. It shares only the placing of a group and the radii with the program.
import ./atoms { Atom }
import ./crowding { Member }
import ./families { Family }
import ./molecules { Molecule }

pub data Verdict {
  rooms: List<Int>,   // between every two parts, as percentages up to 120
  counts: List<Int>,  // the three counts, in order
}

pub fn Verdict.room(self) -> Int { @rooms.min() else panic("a molecule has two parts") }

pub fn Verdict.is_as_roomy_as(self, other: Verdict) -> Bool {
  for pair, room in @rooms {
    if room < other.rooms[pair] { return false }
  }

  true
}

pub fn judge(family: Family, members: [Member], twist_degrees: [F64]) -> Verdict {
  skeleton = family.sites.size  // Its number as a part comes after the groups'.
  var rooms = List.filled((skeleton + 1).pow(2), 120)
  var bonded = Set<Int>(), bonded_to_skeleton = Set<Int>()
  roles = members.map(member => Role(family, members, member))
  may_bond = members.map(member => member.site is not some(site) or is_flat(twist_degrees[site]))
  for a, first in roles {
    for b, second in roles {
      limit = limit_between(family, first, second) else continue
      distance = first.atom.distance(second.atom)
      needs_no_spare = (first.is_polar and second.atom.element != 1)
        or (second.is_polar and first.atom.element != 1)
      if distance < limit or not needs_no_spare {
        pair = (first.site else skeleton) * (skeleton + 1) + (second.site else skeleton)
        rooms[pair] = min(
          rooms[pair],
          (100.0 * (distance / limit)).floor().to_int() else panic("a distance is finite"),
        )
      }

      if first.is_polar
          and second.atom.element is 7 | 8
          and distance <= 2.5
          and may_bond[a]
          and may_bond[b] {
        bonded.add(a)
        if second.site is none { bonded_to_skeleton.add(a) }
      }
    }
  }

  Verdict { rooms, counts: [twist_degrees.count(is_flat), bonded.size, bonded_to_skeleton.size] }
}

// What an atom's limits depend on.
data Role {
  atom: Atom,
  site: Int?,
  anchor: Atom?,            // the atom that its group is attached to
  bonded_sites: List<Int>,  // the sites whose atoms it's bonded to
  is_polar: Bool,
}

fn Role.new(family: Family, members: [Member], member: Member) -> Role {
  anchors = family.sites.map(site => family.skeleton[site.anchor])
  holder = polar_holder(family, members, member)
  var bonded_sites = List<Int>()
  for site, anchor in anchors {
    is_bonded = if member.site is some(own) {
      group = members.filter(other => other.site == own)
      is_root = group.min_by(other => other.atom.distance(anchor)) == member
      anchors[own] == anchor and (is_root or holder == anchor)
    } else if member.atom.element == 1 {
      others = family.skeleton.filter(atom => atom != member.atom)
      others.min_by(atom => atom.distance(member.atom)) == anchor
    } else {
      member.atom.distance(anchor) < 0.6 * (member.atom.radius() + anchor.radius())
    }

    if is_bonded { bonded_sites.push(site) }
  }

  Role {
    atom: member.atom,
    site: member.site,
    anchor: member.site.map(own => anchors[own]),
    bonded_sites,
    is_polar: holder is not none,
  }
}

fn limit_between(family: Family, a: Role, b: Role) -> F64? {
  if a.site == b.site or a.anchor == b.atom or b.anchor == a.atom { return none }
  is_quarter_less = a.bonded_sites.any(site => b.bonded_sites.has(site))
    or (a.is_polar and b.atom.element is 7 | 8)
    or (b.is_polar and a.atom.element is 7 | 8)
  family.clearance * (a.atom.radius() + b.atom.radius()) * if is_quarter_less { 0.75 } else { 1.0 }
}

// Each pair's limit, as `limits[first][second]`.
pub fn limits(family: Family, members: [Member]) -> List<List<F64?>> {
  roles = members.map(member => Role(family, members, member))
  roles.map(first => roles.map(second => limit_between(family, first, second)))
}

// A hydrogen's nearest atom, in its own part or at its anchor, if that's N or O.
fn polar_holder(family: Family, members: [Member], member: Member) -> Atom? {
  if member.atom.element != 1 { return none }
  var around =
    members.filter(other => other.site == member.site and other != member).map(other => other.atom)
  if member.site is some(site) { around.push(family.skeleton[family.sites[site].anchor]) }
  nearest = try around.min_by(atom => atom.distance(member.atom))
  if nearest.element is 7 | 8 { nearest } else { none }
}

fn is_flat(degrees: F64) -> Bool { degrees == 0.0 or degrees == 180.0 }

// The verdicts on this molecule at every combination of twists.
pub fn judge_all(family: Family, chosen: [Int], molecule: Molecule) -> List<Verdict> {
  combinations(family, chosen).map(twist_degrees => {
    var atoms = molecule.members.filter(member => member.site is none).map(member => member.atom)
    for site, group in chosen {
      atoms += family.groups[group].placed(family.sites[site].bond, twist_degrees[site])
    }

    members = List.filled_by(atoms.size, at => Member { ..molecule.members[at], atom: atoms[at] })
    judge(family, members, twist_degrees)
  })
}

fn combinations(family: Family, chosen: [Int]) -> List<List<F64>> {
  var all: List<List<F64>> = [[]]
  for group in chosen {
    count = if family.groups[group].is_linear() { 1 } else { family.twist_count }
    all = all.flat_map(
      start => List.filled_by(count, step => start + [360.0 * F64(step) / F64(count)])
    )
  }

  all
}
