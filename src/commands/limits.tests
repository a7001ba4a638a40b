// Choosing part of a family, by `takes` and `count`.
import server/scenarios { CommandResult }
import ../main { expect_both_refuse, list_result, with_tool, write_result }
import ../samples { benzene, hydroxyl, one_atom_group, taking }

test "133 anthraquinones have up to two of four substituents" with scenarios {
  family = """
    {samples.anthraquinone}
    count 0 to 2 of OH NH2 OMe NO2
    {samples.amino}
    group OMe
      X 0      0    0
      O 0      0    1.36
      C 1.254  0    2.027
      H 1.816  0.89 1.744
      H 1.093  0    3.105
      H 1.816 -0.89 1.744
    """
  with_tool(() => {
    expect write_result(family) == CommandResult {
      stdout: "133 distinct of 481 arrangements\n133 written, 0 set aside as too crowded\n",
    }
  })
}

test "with one hydroxyl fixed, the trihydroxybenzenes stand for 3, 6 and 1" with scenarios {
  with_tool(() => {
    expect list_result(taking(benzene, [(7, "OH")]) + hydroxyl + "count 3 to 3 of OH")
      == CommandResult {
        stdout: "OH-H-H-H-OH-OH\t3\nOH-H-H-OH-H-OH\t6\nOH-H-OH-H-OH-H\t1\n",
        stderr: "3 distinct of 10 arrangements\n",
      }
  })
}

test "with only rotations declared, both hands of CHFClBr are listed" with scenarios {
  var family = "{samples.methane}\nsite b replaces 3\nsite c replaces 4\nsite d replaces 5\n"
    + "swap (a b c)\nswap (b c d)"
  for (symbol, length) in [("H", 1.09), ("F", 1.38), ("Cl", 1.78), ("Br", 1.94)] {
    family += one_atom_group(symbol, length)
  }

  family += "count 1 to 1 of H\ncount 1 to 1 of F\ncount 1 to 1 of Cl"
  with_tool(() => {
    expect list_result(family) == CommandResult {
      stdout: "H-F-Cl-Br\t12\nH-F-Br-Cl\t12\n",
      stderr: "2 distinct of 24 arrangements\n",
    }
  })
}

test "limits may overlap, and count only some sites" with scenarios {
  family = taking(samples.anthraquinone, [(11, "OH H"), (14, "OH H"), (15, "OH H"), (18, "H")])
    + "count 1 to 1 of OH NO2 at (1 2 3 4)\ncount 1 to 1 of NO2 OH at (5 6 7 8)\ncount 1 to 9 of OH"
  with_tool(() => {
    expect list_result(family).stdout == """
      H-H-H-OH-H-H-OH-H\t3
      H-H-H-OH-H-H-NO2-H\t3
      H-H-H-OH-H-OH-H-H\t3
      H-H-H-OH-H-NO2-H-H\t3
      H-H-H-OH-OH-H-H-H\t1
      H-H-OH-H-H-H-OH-H\t2
      H-H-OH-H-H-H-NO2-H\t4
      H-H-OH-H-H-OH-H-H\t2
      H-H-OH-H-H-NO2-H-H\t4
      OH-H-H-H-OH-H-H-H\t1

      """
  })
}

test "the order goes by the group lines, and not by a limit's list" with scenarios {
  family = taking(benzene, [(7, "Cl F"), (10, "H")])
    + "count 4 to 4 of H"
    + one_atom_group("F", 1.35)
    + one_atom_group("Cl", 1.74)
  with_tool(() => {
    expect list_result(family).stdout == """
      F-H-H-H-H-F\t2
      F-H-H-H-H-Cl\t4
      F-H-H-H-F-H\t2
      F-H-H-H-Cl-H\t4
      Cl-H-H-H-H-Cl\t2
      Cl-H-H-H-Cl-H\t2

      """
  })
}

test "a limit with an unknown group is refused, and nothing is created" with scenarios {
  family = "{benzene}\ncount 0 to 2 of OH NH2{hydroxyl}"
  with_tool(() => expect_both_refuse(family, "dyes:25: there's no group NH2"))
}

test "limits that choose nothing are refused, and nothing is created" with scenarios {
  family = taking(benzene, [(7, "OH"), (10, "OH")]) + hydroxyl + "count 0 to 1 of OH"
  with_tool(() => expect_both_refuse(family, "dyes: no arrangement meets the limits"))
}
