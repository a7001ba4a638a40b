// Input that's allowed, but that would quietly spoil a family if it weren't meant.
import vectors
import ./atoms { Atom, label }
import ./families { Family }
import ./groups { Group }
import ./mistakes { Mistake }
import ./rosters { Roster }
import ./swap_fit { fits_skeleton }
import ./templates { Template }

// As a fraction of two atoms' van der Waals radii together.
const shortest_likely_bond = 0.3

pub fn about_family(family: Family) -> List<Mistake> {
  about_swaps(family) + family.groups.filter_map(about_group)
}

// A mistyped swap would drop real isomers as duplicates.
fn about_swaps(family: Family) -> List<Mistake> {
  family.swaps.filter(declared => not fits_skeleton(family, declared.swap)).map(declared => {
    Mistake("this swap isn't a symmetry of the skeleton's coordinates, so it may hide isomers")
      .on_line(declared.line)
  })
}

// A mistyped coordinate would waste every job that has this group.
fn about_group(group: Group) -> Mistake? {
  doubt = try (close_pair(group.atoms) else stray_atom(group))
  Mistake("group {group.name} may be mistyped: {doubt}").on_line(group.line)
}

fn close_pair(members: [Atom]) -> Text? {
  for index, atom in members {
    for earlier, other in members[..index] {
      distance = atom.distance(other)
      if distance < shortest_likely_bond * (atom.radius() + other.radius()) {
        pair = "{label(members, earlier)} and {label(members, index)}"
        return "{pair} are only {distance.to_fixed(3)} Å apart"
      }
    }
  }

  none
}

fn stray_atom(group: Group) -> Text? {
  // X is at the origin of the group's frame. It's taken for a carbon that's bonded to the root.
  with_x = group.atoms + [Atom { element: 6, position: vectors.vec3(0.0, 0.0, 0.0) }]
  var is_joined = List.filled(with_x.size, false)
  var pending: List<Int> = [group.atoms.size, group.root]
  while pending.pop() is some(index) {
    if is_joined[index] { continue }
    is_joined[index] = true
    pending += atoms.neighbors(with_x, index)
  }

  "{label(with_x, try is_joined.find(false))} isn't joined to X by a chain of bonds"
}

// Whoever asked for a molecule by name will look for it under that name, and at the end.
pub fn about_repeats(family: Family, roster: Roster) -> List<Mistake> {
  roster.repeats.map(repeat => {
    name = family.molecule_name(repeat.reference.groups)
    Mistake(
      "{name} isn't added, since it's already listed as {family.molecule_name(repeat.listed_as)}"
    ).on_line(repeat.reference.line)
  })
}

pub fn about_template(family: Family, template: Template) -> List<Mistake> {
  has_charges = family.charge != 0 or family.groups.any(group => group.charge != 0)
  if not has_charges or template.has_charge() { return [] }
  [Mistake(`the family has charges, but there's no {{charge}} to fill in`)]
}
