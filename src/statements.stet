// The layout of a family file: lines that start with a keyword, and the atoms listed below them.
import vectors
import ./atoms { Atom, Point }
import ./mistakes { Mistake }

// Further out than this, a float would lose some of the decimal places that are written.
const max_coordinate = 1e8

pub table Keyword | has_atoms: Bool | repeats: Bool | usage: Str {
  skeleton        | true            | false         | "skeleton [charge NUMBER]"
  site            | false           | true          | "site NAME replaces ATOM_NUMBER [takes GROUP ...]"
  swap            | false           | true          | "swap (SITE SITE ...) ..."
  group           | true            | true          | "group NAME [charge NUMBER]"
  count           | false           | true          | "count LEAST to MOST of GROUP ... [at (SITE ...)]"
  also            | false           | true          | "also GROUP-GROUP-..."
  twists          | false           | false         | "twists COUNT"
  clearance       | false           | false         | "clearance FRACTION"
}

pub data Statement {
  line: Int,
  keyword: Keyword,
  words: List<Text>,  // those after the keyword
  atoms: List<Atom> = [],
  markers: List<Point> = [],  // from lines that have X in place of an element
}

pub fn Statement.misuse(self) -> Mistake { Mistake("expected `{@keyword.usage}`") }

pub fn parse(text: Str) -> List<Statement> {
  var found = List<Statement>()
  for index, line in text.trim_prefix("\u{feff}").lines() {
    (content, _) = line.cut('#')
    words = content.words().map(word => "{word}")
    if words.is_empty() { continue }
    add_line(edit found, index + 1, words) catch mistake { fail mistake.on_line(index + 1) }
  }

  found
}

fn add_line(edit found: List<Statement>, line: Int, words: [Text]) {
  if Keyword.from_name(words[0]) is some(keyword) {
    if not keyword.repeats and found.first_where(each => each.keyword == keyword) is some(first) {
      fail Mistake("`{keyword.name}` is already on line {first.line}")
    }

    found.push(Statement { line, keyword, words: words[1..] })
    return
  }

  named = atoms.parse_element(words[0])
  if named is none and not words[0].equals_no_case_ascii("X") {
    keywords = Keyword.all.map(keyword => keyword.name).join(", ")
    fail Mistake("{words[0]} isn't an element, or one of: {keywords}")
  }

  misplaced = Mistake("atoms belong right below a `skeleton` or `group` line")
  edit statement = found.last() else fail misplaced
  if not statement.keyword.has_atoms { fail misplaced }
  [_, x, y, z] = words else fail Mistake("expected an element and three coordinates")
  position = vectors.vec3(coordinate(x), coordinate(y), coordinate(z))
  if named is some(element) {
    statement.atoms.push(Atom { element, position })
  } else {
    statement.markers.push(position)
  }
}

fn coordinate(word: Str) -> F64 {
  value = decimal(word)
  if value.abs() > max_coordinate { fail Mistake("{word} is too large for a coordinate") }
  value
}

pub fn decimal(word: Str) -> F64 {
  hint = if word.has(',') { "; write a decimal point, not a comma" } else { "" }
  word.to_float() else fail Mistake("{word} isn't a number{hint}")
}
