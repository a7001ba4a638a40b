// Doubtful swaps, groups and templates, which are used with a warning.
import server/scenarios { CommandResult, run_command, write_file }
import ../main { list_result, template, with_tool, write_result }
import ../samples { methane, one_atom_group }

// 3,5'-Dichloro-2,2'-difluorobiphenyl. Its swap would suit the 3,3' isomer.
const biphenyl = """
  skeleton
    C   0.74  0     0
    C   1.44  1.21  0
    C   2.83  1.21  0
    C   3.53  0     0
    C   2.83 -1.21  0
    C   1.44 -1.21  0
    C  -0.74  0     0
    C  -1.44  0.86  0.86
    C  -2.83  0.86  0.86
    C  -3.53  0     0
    C  -2.83 -0.86 -0.86
    C  -1.44 -0.86 -0.86
    H   4.61  0     0
    H  -4.61  0     0
    F   0.77  2.38  0
    Cl  3.70  2.72  0
    H   3.37 -2.15  0
    H   0.90 -2.15  0
    F  -0.77  1.68  1.68
    H  -3.37  1.52  1.52
    Cl -3.70 -1.92 -1.92
    H  -0.90 -1.52 -1.52
  site a replaces 13
  site b replaces 14
  swap (a b)
  group H
    X 0 0 0
    H 0 0 1.08
  group Br
    X 0 0 0
    Br 0 0 1.9
  """

// 2-Bromo-1,3-dichloroindane. Its swap would suit the isomer with both chlorines on one face.
const indane = """
  skeleton
    C 0 0.7 0
    C 0 -0.7 0
    C -1.21 1.4 0
    C -1.21 -1.4 0
    C -2.42 0.7 0
    C -2.42 -0.7 0
    C 1.43 1.2 0
    C 1.43 -1.2 0
    C 2.39 0 0
    H -1.21 2.48 0
    H -1.21 -2.48 0
    H -3.36 1.24 0
    H -3.36 -1.24 0
    Cl 1.73 2.18 1.47
    H 1.61 1.8 -0.89
    Cl 1.73 -2.18 -1.47
    H 1.61 -1.8 0.89
    Br 3.51 0 1.6
    H 3.02 0 -0.89
  site 4 replaces 10
  site 7 replaces 11
  swap (4 7)
  group H
    X 0 0 0
    H 0 0 1.085
  group F
    X 0 0 0
    F 0 0 1.35
  """

fn swap_warning(line: Int) -> Text {
  "molfam: warning: dyes:{line}: this swap isn't a symmetry of the skeleton's coordinates, "
    + "so it may hide isomers\n"
}

test "a doubtful swap is obeyed, with a warning" with scenarios {
  with_tool(() => {
    expect list_result(samples.water.replace("H  0.75", "F  1.25")) == CommandResult {
      stdout: "H-H\t1\nH-Cl\t2\nCl-Cl\t1\n",
      stderr: swap_warning(7) + "3 distinct of 4 arrangements\n",
    }
  })
}

test "a swap that hides a constitutional isomer gets a warning, and the same list" with scenarios {
  symmetric = biphenyl
    .replace("H  -3.37  1.52  1.52", "H -3.37 -1.52 -1.52")
    .replace("Cl -3.70 -1.92 -1.92", "Cl -3.70 1.92 1.92")
  (stdout, stderr) = ("H-H\t1\nH-Br\t2\nBr-Br\t1\n", "3 distinct of 4 arrangements\n")
  with_tool(() => {
    expect list_result(symmetric) == CommandResult { stdout, stderr }
    expect list_result(biphenyl) == CommandResult { stdout, stderr: swap_warning(26) + stderr }
  })
}

test "a swap that hides a diastereomer gets a warning, and the same list" with scenarios {
  symmetric = indane.replace("-2.18 -1.47", "-2.18 1.47").replace("-1.8 0.89", "-1.8 -0.89")
  (stdout, stderr) = ("H-H\t1\nH-F\t2\nF-F\t1\n", "3 distinct of 4 arrangements\n")
  with_tool(() => {
    expect list_result(symmetric) == CommandResult { stdout, stderr }
    expect list_result(indane) == CommandResult { stdout, stderr: swap_warning(23) + stderr }
  })
}

test "a mistyped group is listed and written, with a warning" with scenarios {
  start = "molfam: warning: dyes:11: group hydroxyl may be mistyped:"
  (x, warning) = each(
    (0.917, ""),
    (9.17, "{start} H2 isn't joined to X by a chain of bonds\n"),
    (0.417, "{start} O1 and H2 are only 0.523 Å apart\n"),
  )
  family =
    methane + one_atom_group("H", 1.09) + "group hydroxyl\nX 0 0 0\nO 0 0 1.42\nH {x} 0 1.736"
  with_tool(() => {
    expect write_result(family) == CommandResult {
      stdout: "2 distinct of 2 arrangements\n2 written, 0 set aside as too crowded\n",
      stderr: warning,
    }

    expect run_command("list dyes") == CommandResult {
      stdout: "H\t1\nhydroxyl\t1\n",
      stderr: "{warning}2 distinct of 2 arrangements\n",
    }
  })
}

test "charges that a template would drop get a warning" with scenarios {
  with_tool(() => {
    write_file("ions", samples.water.replace("group Cl", "group Cl charge -1"))
    write_file("neutral", template.replace(`{{charge}}`, "0"))
    expect run_command("write ions -t job.gjf -o a").stderr == ""
    expect run_command("write ions -t neutral -o b").stderr
      .starts_with("molfam: warning: neutral: the family has charges")
    expect scenarios.read_file("a/catalog.csv")?.contains("\nH-Cl,H,Cl,2,ClHO,-1,2,") == true
  })
}

test "groups whose charges cancel get that warning too, and are written" with scenarios {
  family = samples.benzene.cut_text("site 2").0
    + one_atom_group("H", 1.085)
    + "group proton charge 1\nX 0 0 0\nH 0 0 1.085\ngroup O charge -1\nX 0 0 0\nO 0 0 1.27"
  with_tool(() => {
    write_file("job.gjf", template.replace(`{{charge}}`, "0"))
    expect write_result(family) == CommandResult {
      stdout: "3 distinct of 3 arrangements\n3 written, 0 set aside as too crowded\n",
      stderr: "molfam: warning: job.gjf: the family has charges, "
        + "but there's no \{\{charge}} to fill in\n",
    }
  })
}
