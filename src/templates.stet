// A calculation input with blanks, such as {{charge}}, that are filled in for each molecule.
import ./mistakes { Mistake }
import ./molecules { Molecule }

const opening = `{{`
const closing = `}}`

type Blank = coordinates | name | formula | charge | multiplicity | atom_count

// The text between blanks is kept as bytes, so that its encoding doesn't matter.
type Piece = text(List<u8>) | blank(Blank)

pub type Template { pieces: List<Piece>, pub readonly line_ending: Text }
  claim @pieces.count(piece => piece is :blank(:coordinates)) == 1
  claim @line_ending is "\n" | "\r\n"

pub fn parse(source: [u8]) -> Template {
  // Calculation programs don't expect the byte-order mark that some editors add.
  content = source.strip_prefix("\u{feff}") else source
  var pieces = List<Piece>()
  for index, line in content.split('\n').list() {
    if index > 0 { pieces.push(:text(['\n'])) }
    add_line(edit pieces, line) catch mistake { fail mistake.on_line(index + 1) }
  }

  if not pieces.has(:blank(:coordinates)) { fail Mistake(`there's no {{coordinates}} line`) }
  Template { pieces, line_ending: if content.contains("\r\n") { "\r\n" } else { "\n" } }
}

fn add_line(edit pieces: List<Piece>, line: [u8]) {
  proved require pieces.count(piece => piece is :blank(:coordinates)) <= 1
  claim pieces.count(piece => piece is :blank(:coordinates)) <= 1

  var rest = line
  while rest.cut_bytes(opening) is (before, some(opened)) {
    invariant pieces.count(piece => piece is :blank(:coordinates)) <= 1

    (word, some(after)) = opened.cut_bytes(closing) else fail Mistake("{opening} has no {closing}")
    blank = parse_blank(word.trim().utf8_lossy())
    if blank is :coordinates {
      // Other text on the line could comment out or spoil an atom, and a repeat would double them.
      is_alone = line.trim() == concat([opening, word, closing])
      if not is_alone or pieces.has(:blank(:coordinates)) {
        fail Mistake(`{{coordinates}} has to appear once, on a line of its own`)
      }
    }

    pieces.push(:text(before))
    pieces.push(:blank(blank))
    rest = after
  }

  pieces.push(:text(rest))
}

fn parse_blank(word: Str) -> Blank {
  known = Blank.all.map(blank => blank.name).join(", ")
  Blank.from_name(word) else fail Mistake("{opening}{word}{closing} isn't one of: {known}")
}

pub fn Template.has_charge(self) -> Bool { @pieces.has(:blank(:charge)) }

// Some of a template's pieces, with every blank filled in but the coordinates.
spec fn without_atoms(pieces: [Piece], name: [u8], formula: [u8], molecule: Molecule) -> [u8] {
  pieces.flat_map(piece => match piece {
    :text(text) => text
    :blank(:coordinates) => []
    :blank(:name) => name
    :blank(:formula) => formula
    :blank(:charge) => signed_decimal(molecule.charge)
    :blank(:multiplicity) => signed_decimal(molecule.multiplicity())
    :blank(:atom_count) => signed_decimal(molecule.members.size)
  })
}

// The molecule's lines, once, and around them nothing but the rest of the template.
pub spec fn Template.input_for(self, name: [u8], molecule: Molecule) -> [u8] {
  at = @pieces.find_where(piece => piece is :blank(:coordinates)) else return []
  without_atoms(@pieces[..at], name, molecule.formula(), molecule)
    + molecule.lines().join(@line_ending)
    + without_atoms(@pieces[at + 1..], name, molecule.formula(), molecule)
}

pub fn Template.fill(self, name: Str, molecule: Molecule) -> List<u8> {
  claim result == @input_for(name, molecule)

  var filled = List<u8>()
  spec formula = molecule.formula()
  spec atoms_at = @pieces.find_where(piece => piece is :blank(:coordinates)) else 0
  prove every at, piece in @pieces { (piece is :blank(:coordinates)) == (at == atoms_at) }
  for at, piece in @pieces {
    invariant filled
      == if at <= atoms_at {
        without_atoms(@pieces[..at], name, formula, molecule)
      } else {
        without_atoms(@pieces[..atoms_at], name, formula, molecule)
          + molecule.lines().join(@line_ending)
          + without_atoms(@pieces[atoms_at + 1..at], name, formula, molecule)
      }

    match piece {
      :text(text) => filled.extend(text)
      :blank(blank) => filled.extend(@value(blank, name, molecule))
    }
  }

  filled
}

fn Template.value(self, blank: Blank, name: Str, molecule: Molecule) -> Text {
  match blank {
    :coordinates => molecule.lines().join(@line_ending)
    :name => name
    :formula => molecule.formula()
    :charge => "{molecule.charge}"
    :multiplicity => "{molecule.multiplicity()}"
    :atom_count => "{molecule.members.size}"
  }
}
