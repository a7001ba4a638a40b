// The molecules that a family's `also` lines ask for by name.
import ./mistakes { Mistake }
import ./statements { Statement }
import ./symmetry

pub data Reference { line: Int, groups: List<Int> }

// `known` is the names of the family's groups.
pub fn parse(statement: Statement, site_count: Int, known: [Text]) -> Reference {
  claim if succeeds { symmetry.fits(result.groups, site_count, known.size) }

  [name] = statement.words else fail statement.misuse()
  var groups = List<Int>()
  for piece in name.split('-') {
    if piece.is_empty() { fail statement.misuse() }
    groups.push(
      known.find_where(each => each == piece) else fail Mistake("there's no group {piece}")
    )
  }

  if groups.size != site_count {
    fail Mistake(
      "{name} has {groups.size.with_noun("group", "groups")}, "
        + "but the family has {site_count.with_noun("site", "sites")}"
    )
  }

  Reference { line: statement.line, groups }
}
