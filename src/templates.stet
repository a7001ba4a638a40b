// A calculation input with blanks, such as {{charge}}, that are filled in for each molecule.
import ./mistakes { Mistake }
import ./molecules { Molecule }

const opening = `{{`
const closing = `}}`

type Blank = coordinates | name | formula | charge | multiplicity | atom_count

// The text between blanks is kept as bytes, so that its encoding doesn't matter.
type Piece = text(List<u8>) | blank(Blank)

pub type Template { pieces: List<Piece>, line_ending: Text }

pub fn parse(source: [u8]) -> Template {
  // Calculation programs don't expect the byte-order mark that some editors add.
  content = source.strip_prefix("\u{feff}") else source
  var pieces = List<Piece>()
  for index, line in content.split('\n').list() {
    if index > 0 { pieces.push(:text(['\n'])) }
    add_line(edit pieces, line) catch mistake { fail mistake.on_line(index + 1) }
  }

  if not pieces.has(:blank(:coordinates)) { fail Mistake(`there's no {{coordinates}} line`) }
  Template { pieces, line_ending: if content.contains("\r\n") { "\r\n" } else { "\n" } }
}

fn add_line(edit pieces: List<Piece>, line: [u8]) {
  var rest = line
  while rest.cut_bytes(opening) is (before, some(opened)) {
    (word, some(after)) = opened.cut_bytes(closing) else fail Mistake("{opening} has no {closing}")
    blank = parse_blank(word.trim().utf8_lossy())
    if blank is :coordinates {
      // Other text on the line could comment out or spoil an atom, and a repeat would double them.
      is_alone = line.trim() == concat([opening, word, closing])
      if not is_alone or pieces.has(:blank(:coordinates)) {
        fail Mistake(`{{coordinates}} has to appear once, on a line of its own`)
      }
    }

    pieces.push(:text(before))
    pieces.push(:blank(blank))
    rest = after
  }

  pieces.push(:text(rest))
}

fn parse_blank(word: Str) -> Blank {
  known = Blank.all.map(blank => blank.name).join(", ")
  Blank.from_name(word) else fail Mistake("{opening}{word}{closing} isn't one of: {known}")
}

pub fn Template.has_charge(self) -> Bool { @pieces.has(:blank(:charge)) }

pub fn Template.fill(self, name: Str, molecule: Molecule) -> List<u8> {
  var filled = List<u8>()
  for piece in @pieces {
    match piece {
      :text(text) => filled.extend(text)
      :blank(blank) => filled.extend(@value(blank, name, molecule))
    }
  }

  filled
}

fn Template.value(self, blank: Blank, name: Str, molecule: Molecule) -> Text {
  match blank {
    :coordinates => molecule.members.map(member => member.atom.line()).join(@line_ending)
    :name => name
    :formula => molecule.formula()
    :charge => "{molecule.charge}"
    :multiplicity => "{molecule.multiplicity()}"
    :atom_count => "{molecule.members.size}"
  }
}
