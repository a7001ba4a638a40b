// Which of a skeleton's atoms can be sites.
import server/scenarios { CommandResult }
import ../main { catalog_of, expect_write_refuses, outcomes, with_tool, write_result }
import ../samples { one_atom_group }

test "a carbonyl's O can be a site, though a hydroxyl's hydrogen is near it" with scenarios {
  carbonyls =
    samples.quinizarin.replace("replaces 22", "replaces 11").replace("replaces 26", "replaces 12")
  expect outcomes(carbonyls + one_atom_group("O", 1.225)) == ["inputs/O-O.gjf"]
}

test "the four chlorides on a platinum can be sites" with scenarios {
  skeleton = """
    skeleton charge -2
      Pt  0     0    0
      Cl  2.31  0    0
      Cl  0     2.31 0
      Cl -2.31  0    0
      Cl  0    -2.31 0
    site a replaces 2
    site b replaces 3
    site c replaces 4
    site d replaces 5
    swap (a b c d)
    swap (b d)
    """
  family = skeleton + one_atom_group("Cl", 2.31) + one_atom_group("Br", 2.45)
  with_tool(() => {
    expect write_result(family) == CommandResult {
      stdout: "6 distinct of 16 arrangements\n6 written, 0 set aside as too crowded\n",
    }
  })

  expect catalog_of(family, ["stands_for"]) == ["1", "4", "4", "2", "4", "1"]
}

test "an indium's axial chloride can be a site" with scenarios {
  skeleton = """
    skeleton
      In  0     0     0
      N   2.07  0    -0.61
      N   0     2.07 -0.61
      N  -2.07  0    -0.61
      N   0    -2.07 -0.61
      Cl  0     0     2.36
    site axial replaces 6
    """
  expect outcomes(skeleton + one_atom_group("Cl", 2.36) + one_atom_group("I", 2.7))
    == ["inputs/Cl.gjf", "inputs/I.gjf"]
}

test "a skeleton in bohrs is refused" with scenarios {
  skeleton = """
    skeleton
      C  0      0      0
      F  0      0      2.61
      H  1.95   0     -0.66
      H -0.975  1.689 -0.66
      H -0.975 -1.689 -0.66
    site a replaces 2
    """
  with_tool(() => {
    expect_write_refuses(
      skeleton + one_atom_group("F", 1.38),
      "dyes:7: F2 isn't bonded to any atom; coordinates have to be in angstroms",
    )
  })
}
