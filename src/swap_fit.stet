// The rule for whether a declared swap fits the skeleton's coordinates.
part pairings

import ./atoms { Atom, Element, Point }
import ./families { Family }

// How much a distance may change, in a skeleton that's only roughly symmetric. No two atoms are
// this near, so a pairing that keeps the distances is one to one.
const tolerance = 0.15

// The places of an atom, and of the one that it's paired with.
data Move { from: Point, to: Point }

fn keep_distance(a: Move, b: Move) -> Bool {
  change = (a.to - b.to).length() - (a.from - b.from).length()
  change.abs() <= tolerance + atoms.rounding
}

// A rotation or a mirror takes each atom to one of its own kind, and keeps every distance. Where a
// hydrogen is matters only if it's a site, since a methyl group turns freely.
pub fn fits_skeleton(family: Family, swap: [Int]) -> Bool {
  skeleton = family.skeleton
  kinds = List.filled_by(skeleton.size, index => kind_of(skeleton, index))
  given = site_moves(family, swap)
  var possible = List<List<Move>>()
  for from, atom in skeleton {
    if atom.is_hydrogen() and not family.is_replaced(from) { continue }
    var moves = List<Move>()
    for to, other in skeleton {
      move = Move { from: atom.position, to: other.position }
      if kinds[to] == kinds[from] and given.all(each => keep_distance(move, each)) {
        moves.push(move)
      }
    }

    possible.push(moves)
  }

  find_pairing(possible) is not none
}

data Kind { element: Element, bonded_to: List<Element> }

fn kind_of(skeleton: [Atom], index: Int) -> Kind {
  bonded_to = atoms.neighbors(skeleton, index).map(other => skeleton[other].element).sorted()
  Kind { element: skeleton[index].element, bonded_to }
}

// A swap moves both ends of each site's bond.
fn site_moves(family: Family, swap: [Int]) -> List<Move> {
  var moves = List<Move>()
  for index, to in family.sites {
    from = family.sites[swap[index]]
    for (before, after) in [(from.anchor, to.anchor), (from.replaced, to.replaced)] {
      moves.push(Move {
        from: family.skeleton[before].position,
        to: family.skeleton[after].position,
      })
    }
  }

  moves
}
