// Builds a family's molecules: the skeleton with a group on each site, twisted to avoid crowding.
part proofs/molecules

import ./atoms { Atom, Element, elements }
import ./crowding { Clash, Clearance, Member }
import ./families { Family }
import ./groups { Group }
import ./preferences { Bond, FlatCount, Part, Preferences }
import ./sites { Site }
import ./symmetry { max_sites }
import ./twists { Choice, RoomTable, Rooms, SiteIndex, Twist, TwistCount, enough }

pub data Molecule {
  members: List<Member>,  // the skeleton's that remain, and then each site's group
  twist_degrees: List<F64>,
  charge: Int,
  clash: Clash?,
}

pub fn Molecule.atoms(self) -> List<Atom> { @members.map(member => member.atom) }

// The atoms as a file lists them.
pub fn Molecule.lines(self) -> List<Text> {
  claim result.size == @members.size
  claim every at, member in @members { result[at] == member.atom.line() }

  @members.map(member => member.atom.line())
}

pub fn Molecule.formula(self) -> Text { atoms.formula(@atoms()) }

// The lowest that the number of electrons allows.
pub fn Molecule.multiplicity(self) -> Int {
  claim result is 1 | 2

  // The other electrons pair up.
  claim (elements_of(@members).sum() - @charge - (result - 1)) % 2 == 0

  electrons = @members.sum(member => Int(member.atom.element)) - @charge
  1 + electrons.floor_mod(2)
}

// A group on a site, at one twist.
data Pose { degrees: F64, members: List<Member> }

fn Pose.is_flat(self) -> Bool { @degrees == 0.0 or @degrees == 180.0 }

pub spec fn elements_of(members: [Member]) -> [Int] {
  members.map(member => Int(member.atom.element))
}

// The elements of those of the skeleton's first `size` atoms that no site replaces.
pub spec fn remaining_elements(family: Family, size: Int) -> [Int] {
  decreases size

  atom = family.skeleton.get(size - 1) else return []
  earlier = remaining_elements(family, size - 1)
  if any site in family.sites { site.replaced == size - 1 } {
    earlier
  } else {
    earlier + [Int(atom.element)]
  }
}

pub spec fn expected_elements(family: Family, chosen: [Int]) -> [Int] {
  last = chosen.last() else return remaining_elements(family, family.skeleton.size)
  group = family.groups.get(last) else return []
  expected_elements(family, chosen[..chosen.size - 1]) + elements(group.atoms)
}

// A file has a line for each expected atom, in order, which begins with its element's symbol.
pub proof fn lines_are_the_expected_atoms(family: Family, chosen: [Int]) {
  require chosen.size == family.sites.size

  spec expected = expected_elements(family, chosen)
  claim if build(family, chosen) returns molecule and molecule.lines() returns lines {
    lines.size == expected.size and every at, line in lines {
      Element.of(expected[at]) is some(element)
        and line.word_list().first() == atoms.symbol(element).bytes
    }
  }
}

// A site's group, turned by this many of the family's even steps. A linear group isn't turned.
spec fn turned(family: Family, chosen: [Int], site: SiteIndex, steps: Twist) -> [Member] {
  if site >= chosen.size { return [] }
  group = family.groups.get(chosen[site]) else return []
  count = if group.is_linear() { 1 } else { family.twist_count }
  Pose(family, site, group, step_degrees(steps % count, count)).members
}

// The skeleton, and the groups of as many sites as there are twists.
spec fn assembled(family: Family, chosen: [Int], twist_degrees: [F64]) -> [Member] {
  degrees = twist_degrees.last() else return remaining_skeleton(family)
  site = SiteIndex.of(twist_degrees.size - 1) else return []
  group = family.groups.get(chosen.get(site) else -1) else return []
  assembled(family, chosen, twist_degrees[..site]) + Pose(family, site, group, degrees).members
}

// Whether these twists keep every group clear of the skeleton and of each other.
spec fn makes_room(family: Family, chosen: [Int], steps: Choice) -> Bool {
  chosen.size <= max_sites and every site in 0..chosen.size {
    crowding.clears(
      turned(family, chosen, site, steps[site]),
      remaining_skeleton(family),
      family.clearance,
    )
      and every earlier in 0..site {
        crowding.clears(
          turned(family, chosen, site, steps[site]),
          turned(family, chosen, earlier, steps[earlier]),
          family.clearance,
        )
      }
  }
}

// Whether this member's atom is the one that the other's group is attached to.
spec fn is_attachment(family: Family, member: Member, other: Member) -> Bool {
  member.site is none
    and other.site is some(index)
    and family.sites.get(index) is some(site)
    and identical(family.skeleton.get(site.anchor), some(member.atom))
}

// The harm that mustn't happen, said without `limit`: atoms of different parts that aren't attached
// to each other, and are nearer than even the shorter limit.
spec fn collide(family: Family, a: Member, b: Member) -> Bool {
  full = crowding.full_limit(a.atom, b.atom, family.clearance)
  distance = a.atom.distance(b.atom)
  a.site != b.site
    and not is_attachment(family, a, b)
    and not is_attachment(family, b, a)
    and not (distance >= full or distance >= 0.75 * full)
}

// `chosen` has the group for each site.
pub fn build(family: Family, chosen: [Int]) -> Molecule {
  require chosen.size == family.sites.size
  claim elements_of(result.members) == expected_elements(family, chosen)
  claim result.charge
    == family.charge + chosen.sum(group => family.groups.get(group)?.charge else 0)
  claim if result.clash is some(clash) {
    clash.is_in(result.members, family.clearance)
  } else {
    crowding.is_clear(result.members, family.clearance)
  }

  claim if result.clash is none {
    every second in 0..result.members.size {
      every first in 0..second {
        not collide(family, result.members[first], result.members[second])
      }
    }
  }

  // It's the skeleton, and then each site's group at the twist that's reported for it.
  claim result.twist_degrees.size == chosen.size
  claim identical(result.members, assembled(family, chosen, result.twist_degrees))

  // A molecule is crowded only if no combination of the twists makes room.
  claim if result.clash is not none {
    every steps: Choice { not makes_room(family, chosen, steps) }
  }

  var members = remaining_skeleton(family), twist_degrees = List<F64>()
  spec skeleton = members
  options = List.filled_by(chosen.size, site => poses(family, site, family.groups[chosen[site]]))
  prove has_every_twist(family, chosen, options)
  rooms = measure(family, members, options)
  choice = preferences_among(family, members, options).choose(rooms)
  for site in 0..chosen.size {
    invariant elements_of(members) == expected_elements(family, chosen[..site])
    invariant identical(members, joined(skeleton, options, choice, site))
    invariant twist_degrees.size == site
      and identical(members, assembled(family, chosen, twist_degrees))
    invariant every member in members { has_true_anchors(family, member) }

    pose = options[site][choice[site]]
    members.extend(pose.members)
    twist_degrees.push(pose.degrees)
  }

  charge = family.charge + chosen.sum(group => family.groups[group].charge)
  clash = crowding.worst_clash(members, family.clearance)
  proof room_everywhere_is_clear(rooms, skeleton, options, choice, chosen.size, family.clearance)
  prove every steps: Choice {
    if makes_room(family, chosen, steps) { rooms.leaves(choice, chosen.size, enough) }
  } by {
    room_is_found(rooms, family, chosen, options, steps)
  }

  Molecule { members, twist_degrees, charge, clash }
}

fn sites_where(family: Family, is_wanted: fn(Site) -> Bool) -> u8 {
  claim every index in 0..max_sites {
    crowding.has_site(result, index) == (family.sites.get(index) is some(site) and is_wanted(site))
  }

  var bits: u8 = 0
  for index, site in family.sites {
    if is_wanted(site) { bits |= u8(1) << index }
  }

  bits
}

fn remaining_skeleton(family: Family) -> List<Member> {
  claim elements_of(result) == remaining_elements(family, family.skeleton.size)
  claim every member in result { member.site is none and has_true_anchors(family, member) }

  var members = List<Member>()
  for index, atom in family.skeleton {
    if family.is_replaced(index) { continue }
    anchor_of = sites_where(family, site => site.anchor == index)
    beside = sites_where(family, site => atoms.are_bonded(family.skeleton, index, site.anchor))
    is_polar_hydrogen = crowding.is_polar_hydrogen(family.skeleton, index)
    members.push(Member { atom, site: none, anchor_of, beside, is_polar_hydrogen })
  }

  members
}

fn poses(family: Family, site: SiteIndex, group: Group) -> List<Pose> {
  claim every pose in result { elements_of(pose.members) == elements(group.atoms) }
  claim every pose in result {
    every member in pose.members { member.site == site and member.anchor_of == 0 }
  }

  claim every pose in result {
    identical(pose.members, Pose(family, site, group, pose.degrees).members)
  }

  // Every one of the even steps is tried.
  spec step_count = if group.is_linear() { 1 } else { family.twist_count }
  claim result.size == step_count
  claim every step in 0..step_count {
    any pose in result {
      identical(pose.members, Pose(family, site, group, step_degrees(step, step_count)).members)
    }
  }

  count = if group.is_linear() { 1 } else { family.twist_count }
  twist_angles(count).map(degrees => Pose(family, site, group, degrees))
}

fn Pose.new(family: Family, site: SiteIndex, group: Group, degrees: F64) -> Pose {
  claim elements_of(result.members) == elements(group.atoms)
  claim every member in result.members { member.site == site and member.anchor_of == 0 }

  var with_anchor = group.placed(family.sites[site].bond, degrees)
  with_anchor.push(family.skeleton[family.sites[site].anchor])
  anchor_sites = sites_where(family, other => other.anchor == family.sites[site].anchor)
  members = List.filled_by(group.atoms.size, index => {
    is_polar_hydrogen = crowding.is_polar_hydrogen(with_anchor, index)

    // A hydrogen has only one bond, so a polar one can be on the anchor only if that's N or O.
    is_on_anchor = index == group.root
      or (is_polar_hydrogen and atoms.are_bonded(with_anchor, index, group.atoms.size))
    beside: u8 = if is_on_anchor { anchor_sites } else { 0 }
    Member { atom: with_anchor[index], site, beside, is_polar_hydrogen }
  })

  Pose { degrees, members }
}

// Even steps around the bond. The flattest come first, which Preferences relies on.
fn twist_angles(count: TwistCount) -> List<F64> {
  claim result.size == count
  claim every step in 0..count {
    any degrees in result { identical(degrees, step_degrees(step, count)) }
  }

  var steps = List.filled_by(count, step => Int(step))
  steps.sort_by(step => min(2 * step % count, count - 2 * step % count))
  steps.map(step => step_degrees(step, count))
}

fn step_degrees(step: Int, count: TwistCount) -> F64 { 360.0 * F64(step) / F64(count) }

fn measure(family: Family, skeleton: [Member], options: [List<Pose>]) -> Rooms {
  claim are_measured(result, skeleton, options, options.size, family.clearance)

  var rooms = Rooms { site_count: options.size }
  for site, own_poses in options {
    rooms.twist_counts[site] = own_poses.size
    measure_site(edit rooms.between[site], skeleton, options, site, family.clearance)
  }

  rooms
}

fn measure_site(
  edit between: [RoomTable; max_sites],
  skeleton: [Member],
  options: [List<Pose>],
  site: SiteIndex,
  clearance: Clearance,
) {
  claim is_measured(between, skeleton, options, site, clearance)

  for earlier in 0..site {
    measure_pair(edit between[earlier], options[site], options[earlier], clearance)
  }

  for twist, pose in options[site] {
    between[site][twist][twist] = crowding.room(pose.members, skeleton, clearance)
  }
}

fn measure_pair(edit rooms: RoomTable, own: [Pose], earlier: [Pose], clearance: Clearance) {
  claim is_table_for(rooms, own, earlier, clearance)

  for twist, pose in own {
    for earlier_twist, other in earlier {
      rooms[twist][earlier_twist] = crowding.room(pose.members, other.members, clearance)
    }
  }
}

fn preferences_among(family: Family, skeleton: [Member], options: [List<Pose>]) -> Preferences {
  flat_counts = options.map(own_poses => FlatCount(own_poses.count(pose => pose.is_flat())))
  var parts: List<(Part, [Member])> = [(:skeleton, skeleton)]
  for site, count in flat_counts {
    for twist in 0..count {
      parts.push((:flat_group(site, twist), options[site][twist].members[..]))
    }
  }

  // A group's hydrogen is the same one at either flat twist, so it's known by its site and index.
  var bonds = Map<(SiteIndex?, Int), List<Bond>>()
  for (donor, members) in parts {
    for index, member in members {
      if not member.is_polar_hydrogen { continue }
      for (acceptor, others) in parts {
        if others.any(other => crowding.is_hydrogen_bond(member, other, family.clearance)) {
          bonds.get_or_insert((member.site, index), []).push(Bond { donor, acceptor })
        }
      }
    }
  }

  Preferences { flat_counts, hydrogens: bonds.values() }
}
