import ./samples { atom, is_near, signed_volume }

const origin: Point = vectors.vec3(0.0, 0.0, 0.0)

// A chiral group, whose bonded atom isn't its first.
fn chiral_atoms() -> List<Atom> {
  [
    atom("H", 1.86, 1.03, 0),
    atom("C", 1.5, 0, 0),
    atom("F", 1.96, -0.65, 1.13),
    atom("Cl", 2.09, -0.84, -1.45),
  ]
}

// With so few steps, bonds often lie exactly along the group's own, or exactly against it.
type Step = Int where -2 <= it <= 2

test "a placed group keeps its shape and hand, and points along the bond" (
  x: Step,
  y: Step,
  z: Step,
  twist: i16,
) {
  direction = vectors.vec3(F64(x), F64(y), F64(z)).normalize() else return
  anchor = vectors.vec3(3.0, -7.0, 0.5)
  given = chiral_atoms()
  bond = Frame(anchor, anchor + direction * 1.09, [origin])
  placed = Group("CHFCl", 1, 0, origin, given).placed(bond, F64(twist))

  expect is_near((placed[1].position - (anchor + direction * 1.5)).length(), 0)
  expect is_near(signed_volume(placed), signed_volume(given))
  for i in 0..4 {
    expect is_near((placed[i].position - anchor).length(), given[i].position.length())
    for j in 0..i {
      expect is_near(placed[i].distance(placed[j]), given[i].distance(given[j]))
    }
  }
}

test "a twist starts opposite the site's landmark" {
  hydroxyl = Group("OH", 1, 0, origin, [atom("O", 1.4, 0, 0), atom("H", 1.7, 0.9, 0)])
  bond = Frame(origin, vectors.vec3(0.0, 0.0, 1.0), [vectors.vec3(1.2, 0.0, -0.7)])
  expect hydroxyl.placed(bond, 0)[1].line() == atom("H", -0.9, 0, 1.7).line()
  expect hydroxyl.placed(bond, 90)[1].line() == atom("H", 0, -0.9, 1.7).line()
  expect not hydroxyl.is_linear()
}

test "an atom within 0.3 Å of the bond's line sets the twist only if none is further out" {
  (first, second, landmark) = each((0.3, 0.9, 2), (0.301, 0.9, 1), (0.02, 0.3, 1), (0.005, 0.3, 2))
  given = [atom("C", 1.4, 1, 1), atom("C", 2.6, 1.0 + first, 1), atom("H", 3.7, 1, 1.0 + second)]
  group = Group("g", 1, 0, vectors.vec3(0.0, 1.0, 1.0), given)
  bond = Frame(origin, vectors.vec3(0.0, 0.0, 1.0), [vectors.vec3(each(0.02, 1.2), 0.0, -0.7)])
  at = group.placed(bond, 0)[landmark].position
  expect at.x < 0.0 and is_near(at.y, 0)
  expect not group.is_linear()
}

test "a linear group fits a linear skeleton" {
  cyano = Group("CN", 1, 0, origin, [atom("C", 1.4, 0, 0), atom("N", 2.6, 0, 0)])
  bond = Frame(origin, vectors.vec3(-1.0, 0.0, 0.0), [vectors.vec3(1.2, 0.0, 0.0)])
  expect cyano.placed(bond, 30)[1].line() == atom("N", -2.6, 0, 0).line()
  expect cyano.is_linear()
}

test "a group has to be a bond's length from its anchor" {
  expect Group("F", 1, 0, origin, [atom("F", each(0.0, 9.0), 0, 0)]) fails Mistake { .. }
}
