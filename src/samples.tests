// Atoms and molecules that several modules' tests use.
import vectors
import ./atoms { Atom }

pub fn atom(symbol: Str, x: F64, y: F64, z: F64) -> Atom {
  element = atoms.parse_element(symbol) else panic("a test names a real element")
  Atom { element, position: vectors.vec3(x, y, z) }
}

pub fn is_near(a: F64, b: F64) -> Bool { (a - b).abs() < 1e-9 }

// The volume that three atoms span around a fourth. A mirror changes its sign.
pub fn signed_volume(four: [Atom]) -> F64 {
  arms = four.map(each => each.position - four[0].position)
  arms[1].cross(arms[2]).dot(arms[3])
}

// A whole family file, of 13 lines.
pub const water = """
  skeleton
    O  0     0  0
    H  0.75  0  0.6
    H -0.75  0  0.6
  site a replaces 2
  site b replaces 3
  swap (a b)
  group H
    X 0 0 0
    H 0 0 0.96
  group Cl
    X 0 0 0
    Cl 0 0 1.7
  """

pub const anthraquinone: Str = embed "../examples/anthraquinone.family"
