// Atoms and molecules that several modules' tests use.
import vectors
import ./atoms { Atom }

pub fn atom(symbol: Str, x: F64, y: F64, z: F64) -> Atom {
  element = atoms.parse_element(symbol) else panic("a test names a real element")
  Atom { element, position: vectors.vec3(x, y, z) }
}

pub fn is_near(a: F64, b: F64) -> Bool { (a - b).abs() < 1e-9 }

// The volume that three atoms span around a fourth. A mirror changes its sign.
pub fn signed_volume(four: [Atom]) -> F64 {
  arms = four.map(each => each.position - four[0].position)
  arms[1].cross(arms[2]).dot(arms[3])
}
