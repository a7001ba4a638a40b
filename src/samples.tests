// Atoms and molecules that several modules' tests use.
import vectors
import ./atoms { Atom }

pub fn atom(symbol: Str, x: F64, y: F64, z: F64) -> Atom {
  element = atoms.parse_element(symbol) else panic("a test names a real element")
  Atom { element, position: vectors.vec3(x, y, z) }
}
