// Atoms, groups and skeletons that several modules' tests use.
import vectors
import ./atoms { Atom }

pub fn atom(symbol: Str, x: F64, y: F64, z: F64) -> Atom {
  element = atoms.parse_element(symbol) else panic("a test names a real element")
  Atom { element, position: vectors.vec3(x, y, z) }
}

pub fn is_near(a: F64, b: F64) -> Bool { (a - b).abs() < 1e-9 }

// The volume that three atoms span around a fourth. A mirror changes its sign.
pub fn signed_volume(four: [Atom]) -> F64 {
  arms = four.map(each => each.position - four[0].position)
  arms[1].cross(arms[2]).dot(arms[3])
}

// The group is named after its element, unless it's given a name. Like the next two, it begins and
// ends with a line break, so that `+` joins it to any other lines.
pub fn one_atom_group(symbol: Str, length: F64, name: Str? = none) -> Text {
  "\ngroup {name else symbol}\nX 0 0 0\n{symbol} 0 0 {length}\n"
}

pub const hydroxyl = "\ngroup OH\nX 0 0 0\nO 0 0 1.36\nH 0.917 0 1.676\n"
pub const amino = "\ngroup NH2\nX 0 0 0\nN 0 0 1.36\nH 0.87 0 1.86\nH -0.87 0 1.86\n"

// A group that protonates its site's atom.
pub const two_hydrogens = "group H2 charge 1\nX 0 0 0\nH 0 0 1.01\nH 0.962 0 -0.34"

// A whole family file, of 13 lines.
pub const water = """
  skeleton
    O  0     0  0
    H  0.75  0  0.6
    H -0.75  0  0.6
  site a replaces 2
  site b replaces 3
  swap (a b)
  group H
    X 0 0 0
    H 0 0 0.96
  group Cl
    X 0 0 0
    Cl 0 0 1.7
  """

// It has seven lines, and no groups yet.
pub const methane = """
  skeleton
    C  0      0      0
    H  0.629  0.629  0.629
    H  0.629 -0.629 -0.629
    H -0.629  0.629 -0.629
    H -0.629 -0.629  0.629
  site a replaces 2
  """

// It has no sites or groups yet.
pub const bare_benzene = """
  skeleton
    C  1.395  0     0
    C  0.698  1.208 0
    C -0.698  1.208 0
    C -1.395  0     0
    C -0.698 -1.208 0
    C  0.698 -1.208 0
    H  2.48   0     0
    H  1.24   2.148 0
    H -1.24   2.148 0
    H -2.48   0     0
    H -1.24  -2.148 0
    H  1.24  -2.148 0
  """

// The first 11 atoms of a skeleton, whose next one belongs on the x axis.
pub const phenyl = bare_benzene.replace("  H  2.48   0     0\n", "")

// A whole family file, of 24 lines, whose only group is H.
pub const benzene = """
  {bare_benzene}
  site 1 replaces 7
  site 2 replaces 8
  site 3 replaces 9
  site 4 replaces 10
  site 5 replaces 11
  site 6 replaces 12
  swap (1 2 3 4 5 6)
  swap (2 6)(3 5)
  group H
    X 0 0 0
    H 0 0 1.085
  """

pub const chlorobenzenes = benzene + one_atom_group("Cl", 1.74)

// Adds `takes` to the sites that replace these atoms.
pub fn taking(family: Str, lists: [(Int, Text)]) -> Text {
  var text = "{family}\n"
  for (atom, groups) in lists {
    text = text.replace("replaces {atom}\n", "replaces {atom} takes {groups}\n")
  }

  text
}

pub const anthraquinone: Str = embed "../examples/anthraquinone.family"

// Quinizarin, with a site at the hydrogen of each hydroxyl. It has no groups yet.
pub const quinizarin = """
  skeleton
    C    2.4850   1.3960   0.0000
    C    3.6900   0.6990   0.0000
    C    3.6900  -0.6990   0.0000
    C    2.4850  -1.3960   0.0000
    C   -2.4850  -1.3960   0.0000
    C   -3.6900  -0.6990   0.0000
    C   -3.6900   0.6990   0.0000
    C   -2.4850   1.3960   0.0000
    C    0.0000   1.4750   0.0000
    C    0.0000  -1.4750   0.0000
    O    0.0000   2.7000   0.0000
    O    0.0000  -2.7000   0.0000
    C    1.2750   0.7040   0.0000
    C    1.2750  -0.7040   0.0000
    C   -1.2750  -0.7040   0.0000
    C   -1.2750   0.7040   0.0000
    H    2.4650   2.4808   0.0000
    H    4.6302   1.2405   0.0000
    H    4.6302  -1.2405   0.0000
    H    2.4650  -2.4808   0.0000
    O   -2.4599  -2.7558   0.0000
    H   -1.5370  -3.0546   0.0000
    H   -4.6302  -1.2405   0.0000
    H   -4.6302   1.2405   0.0000
    O   -2.4599   2.7558   0.0000
    H   -1.5370   3.0546   0.0000
  site a replaces 22
  site b replaces 26
  swap (a b)
  """

// 1-Aminoanthraquinone, with both amino hydrogens as sites. The inner one faces a carbonyl.
pub const aminoanthraquinone = """
  skeleton
    C    2.4850   1.3960   0.0000
    C    3.6900   0.6990   0.0000
    C    3.6900  -0.6990   0.0000
    C    2.4850  -1.3960   0.0000
    C   -2.4850  -1.3960   0.0000
    C   -3.6900  -0.6990   0.0000
    C   -3.6900   0.6990   0.0000
    C   -2.4850   1.3960   0.0000
    C    0.0000   1.4750   0.0000
    C    0.0000  -1.4750   0.0000
    C    1.2750   0.7040   0.0000
    C    1.2750  -0.7040   0.0000
    C   -1.2750  -0.7040   0.0000
    C   -1.2750   0.7040   0.0000
    O    0.0000   2.7000   0.0000
    O    0.0000  -2.7000   0.0000
    H    4.6310   1.2410   0.0000
    H    4.6310  -1.2410   0.0000
    H    2.4650  -2.4800   0.0000
    H   -2.4650  -2.4800   0.0000
    H   -4.6310  -1.2410   0.0000
    H   -4.6310   1.2410   0.0000
    H   -2.4650   2.4800   0.0000
    N    2.4595   2.7758   0.0000
    H    1.5757   3.2645   0.0000
    H    3.3248   3.2968   0.0000
  site inner replaces 25
  site outer replaces 26
  """
