import random
import vectors
import ./samples

// The first of the groups is on line 14.
fn doubts_about(groups: Str) -> List<Text> {
  about_family(families.parse("{samples.water}\n{groups}"))
    .map(doubt => "{doubt.line else 0}: {doubt.message}")
}

test "each doubtful group gets one warning, which names a close pair before a stray atom" {
  both = "group both\nX 0 0 0\nCl 9 0 0\nO 0 0 1.4\nH 0.6 0 1.4"
  salt = "group salt\nX 0 0 0\nO 0 0 1.4\nNa 0 0 4"
  expect doubts_about("{both}\n{salt}") == [
    "14: group both may be mistyped: O2 and H3 are only 0.600 Å apart",
    "19: group salt may be mistyped: Na2 isn't joined to X by a chain of bonds",
  ]
}

test "X is bonded to its nearest atom at any length, and to others as a carbon is" {
  expect doubts_about("group g\nX 0 0 0\n{each("H", "F")} 0 0 {each(0.5, 3.5)}") == []
  expect doubts_about("group g\nX 0 0 0\nF 0 0 1.4\nH 0 0 -1.73") == []
  expect doubts_about("group g\nX 0 0 0\nF 0 0 1.4\nH 0 0 -1.75")
    == ["14: group g may be mistyped: H2 isn't joined to X by a chain of bonds"]
}

// A carbon for X, and then a group's atoms in any order. Each was put near an earlier one.
fn random_group(edit rng: random.Rng) -> List<Atom> {
  var all: List<Atom> = [samples.atom("C", 3, -4, 5)]
  size = 2 + rng.below(5)
  while all.size < size {
    toward = vectors.vec3(rng.float() - 0.5, rng.float() - 0.5, rng.float() - 0.5).normalize()
      else continue
    at = all[rng.below(all.size)].position + toward * (0.7 + 1.5 * rng.float())
    next = samples.atom(["H", "H", "C", "O", "Br"][rng.below(5)], at.x, at.y, at.z)
    if all.all(other => other.distance(next) > 0.5) { all.push(next) }
  }

  rng.shuffle(edit all[1..])
  all
}

// README.md's rule, with none of the program's bonds. Each bond merges two pieces.
fn modeled_doubt(all: [Atom]) -> Text? {
  names = List.filled_by(all.size, at => "{atoms.symbol(all[at].element)}{at}")
  partners = all.map(atom => {
    reached = all
      .filter(
        other => other != atom and atom.distance(other) < 0.6 * (atom.radius() + other.radius())
      )
      .sorted_by(other => atom.distance(other))
    copy reached.first_items(if atom.element == 1 { 1 } else { all.size })
  })

  var pieces = List.filled_by(all.size, at => Int(at))
  for j, b in all {
    for i, a in all[..j] {
      if i > 0 and a.distance(b) < 0.3 * (a.radius() + b.radius()) {
        return "{names[i]} and {names[j]} are only {a.distance(b).to_fixed(3)} Å apart"
      }

      is_root = i == 0 and all[1..].all(other => a.distance(b) <= a.distance(other))
      if is_root or (partners[i].has(b) and partners[j].has(a)) {
        pieces = pieces.map(piece => if piece == pieces[j] { pieces[i] } else { piece })
      }
    }
  }

  stray = try pieces.find_where(piece => piece != pieces[0])
  "{names[stray]} isn't joined to X by a chain of bonds"
}

test "a group of any shape gets just the model's warning" {
  var rng = random.new(each(0..1000))
  all = random_group(edit rng)
  var text = "group g"
  for at, atom in all {
    symbol = if at == 0 { "X" } else { atoms.symbol(atom.element) }
    text += "\n{symbol} {atom.position.x} {atom.position.y} {atom.position.z}"
  }

  if modeled_doubt(all) is some(doubt) {
    expect doubts_about(text) == ["14: group g may be mistyped: {doubt}"]
  } else {
    expect doubts_about(text) == []
  }
}
