import ./samples { atom }

fn hydrogen(x: F64, site: SiteIndex?) -> Member { Member { atom: atom("H", x, 0, 0), site } }

test "a pair at its limit is allowed, and one just inside isn't" {
  (here, at_limit, inside) = (hydrogen(0, none), hydrogen(1.2, 0), hydrogen(1.1999999999999997, 0))
  expect worst_clash([here, at_limit], 0.5) is none and room([here], [at_limit], 0.5) == 100
  expect worst_clash([here, inside], 0.5) is not none and room([here], [inside], 0.5) == 99
  expect room([here], [hydrogen(50, 0)], 0.5) == twists.ample
}

test "the worst pair goes by the atoms' sizes" {
  iodines = [
    Member { atom: atom("I", 10, 0, 0), site: 2 },
    Member { atom: atom("I", 11.5, 0, 0), site: 3 },
  ]
  expect worst_clash([hydrogen(0, 0), hydrogen(1, 1), iodines[0], iodines[1]], 0.5)
    == Clash { first: 2, second: 3, distance: 1.5, limit: 1.98 }
}

test "an anchor may be close only to its own group" {
  anchor = Member { ..hydrogen(0, none), anchor_of: 0b10 }
  expect limit(anchor, hydrogen(1, 1), 0.5) is none and limit(hydrogen(1, 1), anchor, 0.5) is none
  expect limit(anchor, hydrogen(1, 0), 0.5) == 1.2
}

test "atoms on one anchor may be closer, but not on top of each other" {
  here = Member { ..hydrogen(0, 0), beside: 0b11 }
  expect worst_clash([here, Member { ..hydrogen(1, 1), beside: 0b11 }], 0.5) is none
  expect worst_clash([here, Member { ..hydrogen(0.8, 1), beside: 0b11 }], 0.5) is not none
  expect worst_clash([here, Member { ..hydrogen(1, 2), beside: 0b100 }], 0.5) is not none
}

test "only a hydrogen on N or O may come closer, and only to N or O" {
  bare = atom("H", 0, 0, 0)
  expect is_polar_hydrogen([bare, atom(each("N", "O"), 1, 0, 0)], 0)
  expect not is_polar_hydrogen([bare, atom("C", -1, 0, 0), atom("O", each(1.6, 2.0), 0, 0)], 0)

  donor = Member { atom: bare, site: 0, is_polar_hydrogen: true }
  expect worst_clash([donor, Member { atom: atom("O", 1.6, 0, 0), site: none }], 0.65) is none
  expect worst_clash([donor, Member { atom: atom("C", 1.6, 0, 0), site: none }], 0.65) is not none
}

test "a polar hydrogen needs room to spare only against another hydrogen" {
  donor = Member { ..hydrogen(0, 0), is_polar_hydrogen: true }
  other = Member { atom: atom(each("C", "O", "Cl"), 0, 0, 0), site: none }
  shortest = limit(donor, other, 0.65) else panic("the pair has a limit")
  at_limit = Member {
    ..other,
    atom: Atom { ..other.atom, position: hydrogen(shortest, none).atom.position },
  }

  expect room([donor], [at_limit], 0.65) == twists.ample
    and room([at_limit], [donor], 0.65) == twists.ample
  expect room([donor], [at_limit], 0.6501) == 99
  expect room([donor], [Member { ..hydrogen(1.2, 1), is_polar_hydrogen: each(true, false) }], 0.5)
    == 100
}

test "a hydrogen bond is to N or O, up to 2.5 Å away, in a pair that has a limit" {
  donor = Member { ..hydrogen(0, 0), is_polar_hydrogen: true }
  acceptor = Member { atom: atom(each("N", "O"), 2.5, 0, 0), site: none }
  expect is_hydrogen_bond(donor, acceptor, 0.65)
  expect not is_hydrogen_bond(hydrogen(0, 0), acceptor, 0.65)
  expect not is_hydrogen_bond(
    donor,
    each(
      Member { ..acceptor, atom: atom("O", 2.501, 0, 0) },
      Member { ..acceptor, atom: atom("F", 2, 0, 0) },
      Member { ..acceptor, site: 0 },
      Member { ..acceptor, anchor_of: 1 },
    ),
    0.65,
  )
}
