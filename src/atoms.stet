// Elements, and atoms in space. All lengths are in angstroms.
import vectors
import ./mistakes { Mistake }

pub type Point = vectors.Vec3<F64>

// Lengths that are equal as the file gives them can differ by this much as floats.
pub const rounding = 1e-9

// An atomic number.
pub type Element = Int where 1 <= it <= 118

pub data Atom { element: Element, position: Point }

pub spec fn elements(atoms: [Atom]) -> [Int] { atoms.map(atom => Int(atom.element)) }

const periodic_table = """
  H He
  Li Be B C N O F Ne
  Na Mg Al Si P S Cl Ar
  K Ca Sc Ti V Cr Mn Fe Co Ni Cu Zn Ga Ge As Se Br Kr
  Rb Sr Y Zr Nb Mo Tc Ru Rh Pd Ag Cd In Sn Sb Te I Xe
  Cs Ba La Ce Pr Nd Pm Sm Eu Gd Tb Dy Ho Er Tm Yb Lu Hf Ta W Re Os Ir Pt Au Hg Tl Pb Bi Po At Rn
  Fr Ra Ac Th Pa U Np Pu Am Cm Bk Cf Es Fm Md No Lr Rf Db Sg Bh Hs Mt Ds Rg Cn Nh Fl Mc Lv Ts Og
  """

const symbols: List<Text> = periodic_table.words().map(word => "{word}")

pub fn symbol(element: Element) -> Str { symbols[element - 1] }

// Reads a symbol in any case, or an atomic number.
pub fn parse_element(word: Str) -> Element? {
  if word.to_int() is some(number) { return Element.of(number) }
  index = try symbols.find_where(each => each.equals_no_case_ascii(word))
  Element.of(index + 1)
}

// Van der Waals radii of the main groups, from Bondi (1964) and Mantina et al. (2009). Other
// elements get the customary 2 angstroms.
const main_group_radii: List<(Text, F64)> = [
  ("H", 1.20),
  ("He", 1.40),
  ("Li", 1.82),
  ("Be", 1.53),
  ("B", 1.92),
  ("C", 1.70),
  ("N", 1.55),
  ("O", 1.52),
  ("F", 1.47),
  ("Ne", 1.54),
  ("Na", 2.27),
  ("Mg", 1.73),
  ("Al", 1.84),
  ("Si", 2.10),
  ("P", 1.80),
  ("S", 1.80),
  ("Cl", 1.75),
  ("Ar", 1.88),
  ("K", 2.75),
  ("Ca", 2.31),
  ("Ga", 1.87),
  ("Ge", 2.11),
  ("As", 1.85),
  ("Se", 1.90),
  ("Br", 1.85),
  ("Kr", 2.02),
  ("Rb", 3.03),
  ("Sr", 2.49),
  ("In", 1.93),
  ("Sn", 2.17),
  ("Sb", 2.06),
  ("Te", 2.06),
  ("I", 1.98),
  ("Xe", 2.16),
  ("Cs", 3.43),
  ("Ba", 2.68),
  ("Tl", 1.96),
  ("Pb", 2.02),
  ("Bi", 2.07),
  ("Po", 1.97),
  ("At", 2.02),
  ("Rn", 2.20),
  ("Fr", 3.48),
  ("Ra", 2.83),
]

const radii: List<F64> = symbols.map(each => listed_radius(each) else 2.0)

fn listed_radius(wanted: Str) -> F64? {
  for (listed, radius) in main_group_radii {
    if listed == wanted { return radius }
  }

  none
}

pub fn Atom.is_hydrogen(self) -> Bool { @element == 1 }

const nonmetals = "H B C N O Si P S As Se Te F Cl Br I At Ts He Ne Ar Kr Xe Rn Og"

pub fn Atom.is_metal(self) -> Bool { not nonmetals.words().has(symbol(@element)) }

pub fn Atom.radius(self) -> F64 { radii[@element - 1] }

pub fn Atom.distance(self, other: Atom) -> F64 { (@position - other.position).length() }

// This is the rule by which viewers such as VMD draw bonds. A short hydrogen bond meets it too.
fn Atom.reaches(self, other: Atom) -> Bool { @distance(other) < 0.6 * (@radius() + other.radius()) }

// Whether two of these atoms are bonded. A hydrogen is bonded only to the nearest that it reaches.
pub fn are_bonded(atoms: [Atom], a: Int, b: Int) -> Bool {
  a != b
    and atoms[a].reaches(atoms[b])
    and (not atoms[a].is_hydrogen() or nearest_reached(atoms, a) == b)
    and (not atoms[b].is_hydrogen() or nearest_reached(atoms, b) == a)
}

fn nearest_reached(atoms: [Atom], center: Int) -> Int? {
  var nearest: Int? = none
  for index, atom in atoms {
    if index == center or not atom.reaches(atoms[center]) { continue }
    distance = atom.distance(atoms[center])
    if nearest is some(known) and atoms[known].distance(atoms[center]) <= distance { continue }
    nearest = index
  }

  nearest
}

pub fn neighbors(atoms: [Atom], center: Int) -> List<Int> {
  var found = List<Int>()
  for index in 0..atoms.size {
    if are_bonded(atoms, index, center) { found.push(index) }
  }

  found
}

// No bond is this short, so atoms that are any closer come from a mistake in the input.
pub const overlap_distance = 0.5

pub fn refuse_overlap(atoms: [Atom]) {
  for index, atom in atoms {
    if atoms[..index].find_where(other => atom.distance(other) < overlap_distance)
        is some(earlier) {
      fail Mistake("{label(atoms, earlier)} and {label(atoms, index)} are on top of each other")
    }
  }
}

// An atom's name, as a viewer shows it: "C1" is the first atom, if that's a carbon.
pub fn label(atoms: [Atom], index: Int) -> Text { "{symbol(atoms[index].element)}{index + 1}" }

// The formula in Hill order: C and H first if there's carbon, and the rest by the alphabet.
pub fn formula(atoms: [Atom]) -> Text {
  var counts = Map<Text, Int>()
  for atom in atoms { counts.increment(symbol(atom.element)) }
  var entries = counts.entry_list()
  entries.sort_by(entry => (not (counts.has("C") and entry.key is "C" | "H"), entry.key[..]))
  entries
    .map(entry => if entry.value == 1 { entry.key } else { "{entry.key}{entry.value}" })
    .join("")
}

// The atom as a line of an XYZ file.
pub fn Atom.line(self) -> Text {
  claim result.word_list().first() == symbol(@element).bytes

  columns = [@position.x, @position.y, @position.z].map(
    value => value.round_to(6).to_fixed(6).pad_start(12)
  )
  "{symbol(@element).pad_end(2)} {columns.join(" ")}"
}
