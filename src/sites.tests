import random
import ./samples { atom }

test "a hydrogen in a short hydrogen bond belongs to the nearer atom" {
  bridge = [atom("O", -1.4, 0, 0), atom("H", 0, 0, 0), atom("O", 1.0, 0, 0)]
  expect Site("a", bridge, 1).anchor == 2
}

test "only an atom with one bond can be replaced" {
  skeleton = [
    atom("O", 0, 0, 0),
    atom("H", 0.96, 0, 0),
    atom("Cl", -0.4, 1.65, 0),
    atom("H", 9, 0, 0),
  ]
  expect Site("a", skeleton, 2).anchor == 0
  expect Site("a", skeleton, 0) fails Mistake {
    message: "O1 has 2 bonds; a site replaces an atom with one, such as a hydrogen",
    ..,
  }

  expect Site("a", skeleton, 3) fails Mistake {
    message: "H4 isn't bonded to any atom; coordinates have to be in angstroms",
    ..,
  }
}

const not_metals = "H B C N O Si P S As Se Te F Cl Br I At Ts He Ne Ar Kr Xe Rn Og"

test "beyond a bond's length, only a metal holds a site, and only up to 3 Å" {
  center = atoms.symbol(each(1..=118))
  length = each(2.3, 3.0, 3.001)
  pair = [atom(center, 0, 0, 0), atom(each("H", "Cl"), 0, length, 0)]
  is_bond = length < 0.6 * (pair[0].radius() + pair[1].radius())
  if is_bond or (length <= 3.0 and not not_metals.words().has(center)) {
    expect Site("a", pair, 1).anchor == 0
  } else {
    expect Site("a", pair, 1) fails Mistake { .. }
  }
}

test "an atom with no bond goes to the first of its nearest atoms, if that's a near metal" {
  var rng = random.new(each(0..500))

  // Lengths are in tenths of an angstrom, so that ties are exact wherever the fluorine is.
  center = List.filled_by(3, _ => rng.below(200) - 100)
  var around = List.filled_by(
    rng.below(4),
    axis => (["Pt", "In", "C"][rng.below(3)], axis, [24, 30, -30, 31][rng.below(4)]),
  )
  replaced = rng.below(around.size + 1)
  around.insert(replaced, ("F", 0, 0))
  skeleton = around.map(((symbol, axis, offset)) => {
    xyz = List.filled_by(3, at => F64(center[at] + if at == axis { offset } else { 0 }) / 10.0)
    atom(symbol, xyz[0], xyz[1], xyz[2])
  })

  lengths = around.map(((_, _, offset)) => offset.abs())
  if (lengths.find(24) else lengths.find(30)) is some(first) and around[first].0 != "C" {
    expect Site("a", skeleton, replaced).anchor == first
  } else {
    expect Site("a", skeleton, replaced) fails Mistake { .. }
  }
}

test "an atom with a bond keeps it, though a metal is nearer" {
  skeleton = [atom("Be", -2.12, 0, 0), atom("I", 0, 0, 0), atom("C", 2.14, 0, 0)]
  expect Site("a", skeleton, 1).anchor == 2
}
