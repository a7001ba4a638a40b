import ./samples { atom }

test "a hydrogen in a short hydrogen bond belongs to the nearer atom" {
  bridge = [atom("O", -1.4, 0, 0), atom("H", 0, 0, 0), atom("O", 1.0, 0, 0)]
  expect Site("a", bridge, 1).anchor == 2
}

test "only an atom with one bond can be replaced" {
  skeleton = [
    atom("O", 0, 0, 0),
    atom("H", 0.96, 0, 0),
    atom("Cl", -0.4, 1.65, 0),
    atom("H", 9, 0, 0),
  ]
  expect Site("a", skeleton, 2).anchor == 0
  expect Site("a", skeleton, 0) fails Mistake {
    message: "O1 has 2 bonds; a site replaces an atom with one, such as a hydrogen",
    ..,
  }

  expect Site("a", skeleton, 3) fails Mistake {
    message: "H4 isn't bonded to any atom; coordinates have to be in angstroms",
    ..,
  }
}
