// Which molecules are set aside, and which pairs get a quarter off their limit.
import server/scenarios
import ../main { catalog_of, outcomes }
import ../samples { one_atom_group }

fn methyl_group(length: F64) -> Text {
  """
    group Me
      X  0       0     {-length}
      C  0       0     0
      H  1.0243  0     0.3728
      H -0.5121  0.887 0.3728
      H -0.5121 -0.887 0.3728
    """
}

// The first water's hydrogen is a site, and `gap` from the second one's oxygen.
fn two_waters(gap: F64) -> Text {
  """
    skeleton
      O 0     0     0
      H 0     0     0.97
      H 0.94  0    -0.24
      O 0     0     {0.97 + gap}
      H 0     0.76  {1.56 + gap}
      H 0    -0.76  {1.56 + gap}
    site a replaces 2
    clearance 0.8
    """
}

// The first water's hydrogen is 1.6 Å from the second one's oxygen, which has a site.
const water_dimer = """
  skeleton
    O  0     0     2.57
    H  0     0     1.6
    H  0    -0.94  2.81
    O  0     0     0
    H  0.87  0     0.406
    H  0     0.5  -0.82
  site a replaces 5
  """

test "quinizarin isn't set aside for its own hydrogen bonds" with scenarios {
  expect catalog_of(samples.quinizarin + one_atom_group("H", 0.97) + methyl_group(1.42), ["file"])
    == ["inputs/H-H.gjf", "set-aside/H-Me.xyz", "set-aside/Me-Me.xyz"]
}

test "1-aminoanthraquinone and Disperse Red 9 get their inputs" with scenarios {
  family = samples.aminoanthraquinone + one_atom_group("H", 1.01) + methyl_group(1.45)
  expect catalog_of(family, ["file"])
    == ["inputs/H-H.gjf", "inputs/H-Me.gjf", "set-aside/Me-H.xyz", "set-aside/Me-Me.xyz"]
}

test "a hydrogen that's put on a site's O needs a quarter less against O" with scenarios {
  (gap, outcome) = each(
    (1.64, "inputs/H.gjf"),
    (1.62, "set-aside/H.xyz O3 (skeleton) and H6 (site a) are 1.620 A apart but need 1.632"),
  )
  expect outcomes(two_waters(gap) + one_atom_group("H", 0.97)) == [outcome]
}

test "a nitro group lies flat beside a hydrogen that's put on a site's N" with scenarios {
  aniline = """
    {samples.phenyl}
      N  2.7750  0.0000 0
      H  3.2800 -0.8747 0
      H  3.2800  0.8747 0
    site ring replaces 7
    site amino replaces 14
    """
  nitro = "group NO2\nX 0 0 0\nN 0 0 1.47\nO 1.0822 0 2.0333\nO -1.0822 0 2.0333\n"
  family = aniline + one_atom_group("H", 1.01) + nitro
  expect catalog_of(family + "twists 1", ["file"])
    == ["inputs/H-H.gjf", "set-aside/H-NO2.xyz", "inputs/NO2-H.gjf", "set-aside/NO2-NO2.xyz"]
  expect catalog_of(family, ["name", "twists"])[2] is "NO2-H 0 0" | "NO2-H 180 0"
}

test "a hydrogen that's put on a site's carbon has the full limit" with scenarios {
  cyanide_and_water = """
    skeleton
      C  0    0  0
      H  0    0  1.07
      N  0    0 -1.16
      O  0    0  2.72
      H  0.76 0  3.31
      H -0.76 0  3.31
    site a replaces 2
    """
  expect outcomes(cyanide_and_water + one_atom_group("H", 1.07))
    == ["set-aside/H.xyz O3 (skeleton) and H6 (site a) are 1.650 A apart but need 1.768"]
}

test "a hydrogen that's put on a site's O has the full limit against Cl" with scenarios {
  water_and_chloride = """
    skeleton
      O  0    0  0
      H  0    0  0.97
      H  0.94 0 -0.24
      Cl 0    0  2.77
      H  1.28 0  2.90
    site a replaces 2
    """
  expect outcomes(water_and_chloride + one_atom_group("H", 0.97))
    == ["set-aside/H.xyz Cl3 (skeleton) and H5 (site a) are 1.800 A apart but need 1.918"]
}

test "the quarter comes off once, for a hydrogen and an O on the same site's N" with scenarios {
  nitroxyl = "skeleton\nN 0 0 0\nO 1.21 0 0\nH -0.338 1.005 0\nsite a replaces 3\nclearance 0.95"
  expect outcomes(nitroxyl + one_atom_group("H", 1.06))
    == ["set-aside/H.xyz O2 (skeleton) and H3 (site a) are 1.845 A apart but need 1.938"]
}

test "a hydrogen that's only near a site's O has the full limit against its group" with scenarios {
  expect outcomes(water_dimer + one_atom_group("Cl", 1.7))
    == ["set-aside/Cl.xyz H2 (skeleton) and Cl6 (site a) are 1.775 A apart but need 1.918"]
}

test "both hydrogens that a group puts on a site's N get the quarter off" with scenarios {
  ammonia = """
    skeleton
      N  0     0      0
      H  0     0      1.01
      H  0.952 0     -0.337
      H -0.476 0.825 -0.337
    site a replaces 2
    """
  family = ammonia + one_atom_group("H", 1.01) + samples.two_hydrogens
  expect outcomes("{family}\nclearance 0.75") == ["inputs/H.gjf", "inputs/H2.gjf"]
}

test "methylammonium is written, from one group with both an H and a C on a site's N"
    with scenarios {
  family = """
    skeleton
      N  0     0      0
      H  0     0      1.01
      H  0.952 0     -0.337
      H -0.476 0.825 -0.337
    site a replaces 2
    group HMe charge 1
      X  0      0      0
      H  0      0      1.01
      C  1.414  0     -0.5
      H  1.414  0     -1.59
      H  1.928  0.89  -0.137
      H  1.928 -0.89  -0.137
    """
  expect outcomes(family) == ["inputs/HMe.gjf"]
}
