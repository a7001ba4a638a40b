// Adding reference molecules, by `also` lines.
import server/scenarios { CommandResult, run_command }
import ../main { expect_both_refuse, list_result, outcomes, with_tool, write_result }
import ../samples { benzene, hydroxyl, one_atom_group, taking }

fn phenols(chlorines: Int, lines: Str) -> Text {
  taking(benzene, [(7, "OH")])
    + "count 1 to 1 of OH\ncount {chlorines} to {chlorines} of Cl\n{lines}"
    + hydroxyl
    + one_atom_group("Cl", 1.74)
}

test "phenol is listed after the dichlorophenols" with scenarios {
  with_tool(() => {
    expect list_result(phenols(2, "also OH-H-H-H-H-H")) == CommandResult {
      stdout: """
        OH-H-H-H-Cl-Cl\t2
        OH-H-H-Cl-H-Cl\t2
        OH-H-H-Cl-Cl-H\t2
        OH-H-Cl-H-H-Cl\t2
        OH-H-Cl-H-Cl-H\t1
        OH-Cl-H-H-H-Cl\t1
        OH-H-H-H-H-H\t1

        """,
      stderr: "7 distinct of 11 arrangements\n",
    }
  })
}

test "added molecules keep their names, and the order of their lines" with scenarios {
  family = "also OH-OH-H-OH-H-H-H-H  # purpurin\n"
    + samples.anthraquinone.cut_text("group H").0
    + "count 7 to 7 of H"
    + one_atom_group("H", 1.085)
    + hydroxyl
    + samples.amino
    + "also H-H-H-H-H-H-H-H\nalso NH2-H-H-NH2-H-H-H-H"
  with_tool(() => {
    expect list_result(family) == CommandResult {
      stdout: """
        H-H-H-H-H-H-H-OH\t4
        H-H-H-H-H-H-H-NH2\t4
        H-H-H-H-H-H-OH-H\t4
        H-H-H-H-H-H-NH2-H\t4
        OH-OH-H-OH-H-H-H-H\t1
        H-H-H-H-H-H-H-H\t1
        NH2-H-H-NH2-H-H-H-H\t1

        """,
      stderr: "7 distinct of 19 arrangements\n",
    }
  })
}

test "chlorobenzene ends the chlorophenols' catalog" with scenarios {
  with_tool(() => {
    expect write_result(phenols(1, "also Cl-H-H-H-H-H")) == CommandResult {
      stdout: "4 distinct of 6 arrangements\n4 written, 0 set aside as too crowded\n",
    }

    expect scenarios.read_file("out/catalog.csv")?.lines().last()
      == "Cl-H-H-H-H-H,Cl,H,H,H,H,H,1,C6H5Cl,0,1,0 0 0 0 0 0,inputs/Cl-H-H-H-H-H.gjf,"
    expect scenarios.read_file("out/inputs/Cl-H-H-H-H-H.gjf") is not none
  })
}

test "an added molecule that's crowded is set aside, with its pair named" with scenarios {
  family = """
    {benzene}
    count 1 to 1 of tBu
    also tBu-tBu-tBu-H-H-H
    also tBu-H-tBu-H-tBu-H
    group tBu
      X  0      0     0
      C  0      0     1.53
      C  1.447  0     2.057
      C -0.724  1.253 2.057
      C -0.724 -1.253 2.057
      H  1.965  0.89  1.698
      H  1.438  0     3.147
      H  1.965 -0.89  1.698
      H -1.753  1.257 1.698
      H -0.719  1.245 3.147
      H -0.211  2.147 1.698
      H -0.211 -2.147 1.698
      H -0.719 -1.245 3.147
      H -1.753 -1.257 1.698
    """
  with_tool(() => {
    expect write_result(family) == CommandResult {
      stdout: "3 distinct of 8 arrangements\n2 written, 1 set aside as too crowded\n",
    }
  })

  expect outcomes(family) == [
    "inputs/H-H-H-H-H-tBu.gjf",
    "set-aside/tBu-tBu-tBu-H-H-H.xyz H14 (site 1) and H27 (site 2) are 0.755 A apart but need 1.560",
    "inputs/tBu-H-tBu-H-tBu-H.gjf",
  ]
}

test "a molecule that's already an output isn't added again, and gets a warning" with scenarios {
  (name, listed_as) = each(
    ("OH-H-H-H-H-Cl", "OH-H-H-H-H-Cl"),  // the limits give this very name
    ("OH-Cl-H-H-H-H", "OH-H-H-H-H-Cl"),  // chosen, but not the first of its set
    ("H-H-Cl-OH-H-H", "OH-H-H-H-H-Cl"),  // outside the limits until it's turned
    ("Cl-H-H-H-H-H", "Cl-H-H-H-H-H"),    // the earlier line, repeated
    ("H-H-H-H-H-Cl", "Cl-H-H-H-H-H"),    // the earlier line, turned
  )
  warning =
    "molfam: warning: dyes:28: {name} isn't added, since it's already listed as {listed_as}\n"
  with_tool(() => {
    without = list_result(phenols(1, "also Cl-H-H-H-H-H"))
    expect list_result(phenols(1, "also Cl-H-H-H-H-H\nalso {name}"))
      == CommandResult { stdout: without.stdout, stderr: warning + without.stderr }
    expect run_command("write dyes -t job.gjf -o out") == CommandResult {
      stdout: "4 distinct of 6 arrangements\n4 written, 0 set aside as too crowded\n",
      stderr: warning,
    }
  })
}

test "a line that adds nothing doesn't stop the next from adding its molecule" with scenarios {
  family = samples.chlorobenzenes + "count 1 to 1 of Cl\nalso Cl-H-H-H-H-H\nalso H-H-H-H-H-H"
  with_tool(() => {
    expect list_result(family) == CommandResult {
      stdout: "H-H-H-H-H-Cl\t6\nH-H-H-H-H-H\t1\n",
      stderr: "molfam: warning: dyes:29: Cl-H-H-H-H-H isn't added, "
        + "since it's already listed as H-H-H-H-H-Cl\n2 distinct of 7 arrangements\n",
    }
  })
}

test "with no limits, an `also` line adds nothing" with scenarios {
  with_tool(() => {
    expect list_result("{samples.water}\nalso Cl-H").stdout == run_command("list water").stdout
  })
}

test "an `also` line with a mistake is refused, and nothing is created" with scenarios {
  (name, message) = each(
    ("NO2-H-H-H-H-H", "there's no group NO2"),
    ("Cl-Cl-H-H-H", "Cl-Cl-H-H-H has 5 groups, but the family has 6 sites"),
  )
  family = "{benzene}\ncount 1 to 1 of Cl\nalso {name}{one_atom_group("Cl", 1.74)}"
  with_tool(() => expect_both_refuse(family, "dyes:26: {message}"))
}

test "limits that choose nothing are refused, even with an `also` line" with scenarios {
  family = taking(benzene, [(7, "Cl")])
    + "count 0 to 0 of Cl\nalso H-H-H-H-H-H"
    + one_atom_group("Cl", 1.74)
  with_tool(() => expect_both_refuse(family, "dyes: no arrangement meets the limits"))
}
