// README.md's rule for twists, the slow way: every combination is built and measured whole. It
// shares only the placing of a group and each pair's limit with the program.
import ./crowding { Member }
import ./families { Family }
import ./molecules { Molecule }

// `room` is a percentage, up to 120.
pub data Verdict { room: Int, flat_groups: Int, bonded: Int, bonded_to_skeleton: Int }

// Higher is better. Without 20% to spare, only the room counts.
pub fn Verdict.rank(self) -> List<Int> {
  if @room < 120 { [@room] } else { [@room, @flat_groups, @bonded, @bonded_to_skeleton] }
}

pub fn judge(family: Family, members: [Member], twist_degrees: [F64]) -> Verdict {
  var room = 120, bonded = Set<Int>(), bonded_to_skeleton = Set<Int>()
  is_polar = members.map(member => is_on_nitrogen_or_oxygen(family, members, member))
  may_bond = members.map(member => member.site is not some(site) or is_flat(twist_degrees[site]))
  for a, first in members {
    for b, second in members {
      limit = crowding.limit(first, second, family.clearance) else continue
      distance = first.atom.distance(second.atom)
      needs_no_spare =
        (is_polar[a] and second.atom.element != 1) or (is_polar[b] and first.atom.element != 1)
      if distance < limit or not needs_no_spare {
        room = min(
          room,
          (100.0 * (distance / limit)).floor().to_int() else panic("a distance is finite"),
        )
      }

      if is_polar[a]
          and second.atom.element is 7 | 8
          and distance <= 2.5
          and may_bond[a]
          and may_bond[b] {
        bonded.add(a)
        if second.site is none { bonded_to_skeleton.add(a) }
      }
    }
  }

  Verdict {
    room,
    flat_groups: twist_degrees.count(is_flat),
    bonded: bonded.size,
    bonded_to_skeleton: bonded_to_skeleton.size,
  }
}

// Whether this is a hydrogen whose nearest atom, in its own part or at its anchor, is N or O.
fn is_on_nitrogen_or_oxygen(family: Family, members: [Member], member: Member) -> Bool {
  if member.atom.element != 1 { return false }
  var around =
    members.filter(other => other.site == member.site and other != member).map(other => other.atom)
  if member.site is some(site) { around.push(family.skeleton[family.sites[site].anchor]) }
  around.min_by(atom => atom.distance(member.atom))?.element is some(7 | 8)
}

fn is_flat(degrees: F64) -> Bool { degrees == 0.0 or degrees == 180.0 }

// The verdicts on this molecule at every combination of twists.
pub fn judge_all(family: Family, chosen: [Int], molecule: Molecule) -> List<Verdict> {
  combinations(family, chosen).map(twist_degrees => {
    var atoms = molecule.members.filter(member => member.site is none).map(member => member.atom)
    for site, group in chosen {
      atoms += family.groups[group].placed(family.sites[site].bond, twist_degrees[site])
    }

    members = List.filled_by(atoms.size, at => Member { ..molecule.members[at], atom: atoms[at] })
    judge(family, members, twist_degrees)
  })
}

fn combinations(family: Family, chosen: [Int]) -> List<List<F64>> {
  var all: List<List<F64>> = [[]]
  for group in chosen {
    count = if family.groups[group].is_linear() { 1 } else { family.twist_count }
    all = all.flat_map(
      start => List.filled_by(count, step => start + [360.0 * F64(step) / F64(count)])
    )
  }

  all
}
