import ./samples { anthraquinone }

fn doubted(text: Str) -> Int { about_swaps(families.parse(text)).size }

test "true mirrors and rotations pass, even with rough coordinates" {
  expect doubted("{anthraquinone}\nswap (1 5)(2 6)(3 7)(4 8)") == 0
  expect doubted(anthraquinone.replace("-2.7000", "-2.7500")) == 0
}

test "a threefold rotation passes" {
  ammonia = "skeleton\nN 0 0 0.38\nH 0.94 0 0\nH -0.47 0.81 0\nH -0.47 -0.81 0\n"
  sites = "site a replaces 2\nsite b replaces 3\nsite c replaces 4\n"
  expect doubted("{ammonia}{sites}swap (a b c)\ngroup F\nX 0 0 0\nF 0 0 1.4") == 0
}

test "a mistyped swap is doubted" {
  expect doubted("{anthraquinone}\nswap {each("(1 4)(2 3)", "(1 2)(3 4)(5 6)(7 8)")}") == 1
}

test "a mirror is doubted if only an atom away from the sites breaks it" {
  expect doubted(anthraquinone.replace("O    0.0000  -2.7000", "S 0 -2.7")) == 1
}
