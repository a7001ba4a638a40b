// Runs the real main on a simulated machine. The tests here are of the command line and the files
// that it names. Those in commands/ use the same helpers, and have a file for each other topic.
import server/scenarios {
  CommandResult, check_all_or_nothing, check_concurrent, run_command, start_command, write_file,
}
import tasks
import ./samples { benzene, hydroxyl, methane, one_atom_group, taking }

pub const template = `{{charge}} {{multiplicity}}` + "\n" + `{{coordinates}}` + "\n"

pub fn with_tool(scene: fn()) {
  scenarios.run(
    main,
    autostart: false,
    files: [("water", samples.water), ("job.gjf", template)],
    scene,
  )
}

pub fn list_result(family: Str) -> CommandResult {
  write_file("dyes", family)
  run_command("list dyes")
}

pub fn write_result(family: Str) -> CommandResult {
  write_file("dyes", family)
  run_command("write dyes -t job.gjf -o out")
}

// `message` is all that follows the program's name.
pub fn expect_write_refuses(family: Str, message: Str) {
  expect write_result(family) == CommandResult { exit_code: 1, stderr: "molfam: {message}\n" }
  expect not io.exists("out")
}

pub fn expect_both_refuse(family: Str, message: Str) {
  expect_write_refuses(family, message)
  expect list_result(family) == CommandResult { exit_code: 1, stderr: "molfam: {message}\n" }
}

// Writes a family, and returns these columns of each molecule's row in the catalog.
pub fn catalog_of(family: Str, columns: [Text]) -> List<Text> {
  var rows = List<Text>()
  with_tool(() => {
    write_file("dyes", family)
    expect run_command("write dyes -t job.gjf -o out").exit_code == 0
    catalog = scenarios.read_file("out/catalog.csv") else panic("a catalog is written")
    lines = catalog.lines().map(line => line.split(',').map(cell => "{cell}"))
    places = columns.map(column => lines[0].find(column) else panic("there's such a column"))
    rows = lines[1..].map(cells => "{places.map(at => cells[at]).join(" ").trim()}")
  })

  rows
}

pub fn outcomes(family: Str) -> List<Text> { catalog_of(family, ["file", "too_close"]) }

test "lists the distinct arrangements" with scenarios {
  with_tool(() => {
    expect run_command("list water") == CommandResult {
      stdout: "H-H\t1\nH-Cl\t2\nCl-Cl\t1\n",
      stderr: "3 distinct of 4 arrangements\n",
    }
  })
}

test "a comment may be in Windows-1250" with scenarios {
  with_tool(() => {
    write_file("old", concat(["# cz", [0xb9], "steczka\n", samples.water]))
    expect run_command("list old") == run_command("list water")
  })
}

test "a mistake and a missing file each have their exit code" with scenarios {
  with_tool(() => {
    write_file("typo", samples.water.replace("(a b)", "(a c)"))
    expect run_command("list typo")
      == CommandResult { exit_code: 1, stderr: "molfam: typo:7: there's no site c\n" }
    expect run_command("list x")
      == CommandResult { exit_code: 2, stderr: "molfam: x: no such file or folder\n" }
    expect run_command("--help").stdout.contains("usage")
  })
}

test "a reader that goes away ends the tool with 141" with scenarios {
  with_tool(() => {
    process = start_command("list water")
    process.close_output()
    expect process.wait_for_exit(1m) == 141
  })
}

expect ["a.b.com", "../orca", "job", "job."].map(input_extension) == ["com", "inp", "inp", "inp"]

test "a mistake in the template writes nothing" with scenarios {
  with_tool(() => {
    expect run_command("write water -t water -o out") == CommandResult {
      exit_code: 1,
      stderr: `molfam: water: there's no {{coordinates}} line` + "\n",
    }

    expect scenarios.read_file("out/catalog.csv") is none
  })
}

// Its longest molecule has a name of twice this many letters, and a dash.
fn long_named(letters: Int) -> Text {
  "{methane}\nsite b replaces 3\nswap (a b)"
    + one_atom_group("H", 1.09)
    + one_atom_group("F", 1.38, name: "F".repeat(letters))
}

fn too_long(line: Int, place: Str, bytes: Int) -> Text {
  "dyes:{line}: with this group on {place}, a file's name would be {bytes} bytes, "
    + "and the limit is 255; shorten the groups' names"
}

test "a family with too long a file name is listed, but refused by write" with scenarios {
  with_tool(() => {
    expect_write_refuses(long_named(126), too_long(14, "every site", 257))
    listed = run_command("list dyes")
    expect listed.exit_code == 0 and listed.stdout.lines().size == 3
  })
}

test "a file's name can be exactly 255 bytes" with scenarios {
  expect outcomes(long_named(125)).map(path => path.trim_prefix("inputs/").size) == [7, 131, 255]
}

test "a file name's length is in bytes, with the longer of its two extensions" with scenarios {
  (extension, most_letters) = each(("in", 251), ("gjf", 251), ("input", 249), ("wejść", 247))
  extra = each(0, 1)
  with_tool(() => {
    write_file("job.{extension}", template)
    write_file("dyes", methane + one_atom_group("F", 1.38, name: "F".repeat(most_letters + extra)))
    expect run_command("write dyes -t job.{extension} -o out").exit_code == extra
  })
}

test "an impossible charge is refused, and nothing is created" with scenarios {
  one_site = benzene.cut_text("site 2").0
  (family, message): (Text, Str) = each(
    (
      "# A typo for charge 1\n" + one_site.replace("skeleton", "skeleton charge 100") + hydroxyl,
      "2: the skeleton's charge can be at most 41, which leaves no electrons on the atoms that stay",
    ),
    (
      "{one_site}group proton charge 1\nX 0 0 0\nH 0 0 1.085"
        + hydroxyl.replace("OH", "OH charge 10"),
      "18: group OH's charge can be at most 9, which leaves it no electrons",
    ),
  )
  with_tool(() => expect_both_refuse(family, "dyes:{message}"))
}

test "133 anthraquinones have up to two of four substituents" with scenarios {
  family = """
    {samples.anthraquinone}
    count 0 to 2 of OH NH2 OMe NO2
    {samples.amino}
    group OMe
      X 0      0    0
      O 0      0    1.36
      C 1.254  0    2.027
      H 1.816  0.89 1.744
      H 1.093  0    3.105
      H 1.816 -0.89 1.744
    """
  with_tool(() => {
    expect write_result(family) == CommandResult {
      stdout: "133 distinct of 481 arrangements\n133 written, 0 set aside as too crowded\n",
    }
  })
}

test "with one hydroxyl fixed, the trihydroxybenzenes stand for 3, 6 and 1" with scenarios {
  with_tool(() => {
    expect list_result(taking(benzene, [(7, "OH")]) + hydroxyl + "count 3 to 3 of OH")
      == CommandResult {
        stdout: "OH-H-H-H-OH-OH\t3\nOH-H-H-OH-H-OH\t6\nOH-H-OH-H-OH-H\t1\n",
        stderr: "3 distinct of 10 arrangements\n",
      }
  })
}

test "limits may overlap, and count only some sites" with scenarios {
  family = taking(samples.anthraquinone, [(11, "OH H"), (14, "OH H"), (15, "OH H"), (18, "H")])
    + "count 1 to 1 of OH NO2 at (1 2 3 4)\ncount 1 to 1 of NO2 OH at (5 6 7 8)\ncount 1 to 9 of OH"
  with_tool(() => {
    expect list_result(family).stdout == """
      H-H-H-OH-H-H-OH-H\t3
      H-H-H-OH-H-H-NO2-H\t3
      H-H-H-OH-H-OH-H-H\t3
      H-H-H-OH-H-NO2-H-H\t3
      H-H-H-OH-OH-H-H-H\t1
      H-H-OH-H-H-H-OH-H\t2
      H-H-OH-H-H-H-NO2-H\t4
      H-H-OH-H-H-OH-H-H\t2
      H-H-OH-H-H-NO2-H-H\t4
      OH-H-H-H-OH-H-H-H\t1

      """
  })
}

test "the order goes by the group lines, and not by a limit's list" with scenarios {
  family = taking(benzene, [(7, "Cl F"), (10, "H")])
    + "count 4 to 4 of H"
    + one_atom_group("F", 1.35)
    + one_atom_group("Cl", 1.74)
  with_tool(() => {
    expect list_result(family).stdout == """
      F-H-H-H-H-F\t2
      F-H-H-H-H-Cl\t4
      F-H-H-H-F-H\t2
      F-H-H-H-Cl-H\t4
      Cl-H-H-H-H-Cl\t2
      Cl-H-H-H-Cl-H\t2

      """
  })
}

test "a limit with an unknown group is refused, and nothing is created" with scenarios {
  family = "{benzene}\ncount 0 to 2 of OH NH2{hydroxyl}"
  with_tool(() => expect_both_refuse(family, "dyes:25: there's no group NH2"))
}

test "limits that choose nothing are refused, and nothing is created" with scenarios {
  family = taking(benzene, [(7, "OH"), (10, "OH")]) + hydroxyl + "count 0 to 1 of OH"
  with_tool(() => expect_both_refuse(family, "dyes: no arrangement meets the limits"))
}

test "a long name that isn't chosen doesn't stop a family from being written" with scenarios {
  with_tool(() => {
    expect write_result(long_named(126) + "\ncount 1 to 2 of H") == CommandResult {
      stdout: "2 distinct of 3 arrangements\n2 written, 0 set aside as too crowded\n",
    }
  })
}

test "the refusal of long names describes a molecule that's chosen" with scenarios {
  with_tool(() => {
    expect_write_refuses(long_named(250) + "\ncount 1 to 2 of H", too_long(14, "1 site", 256))
  })
}

test "an `also` line with a mistake is refused, and nothing is created" with scenarios {
  (name, message) = each(
    ("NO2-H-H-H-H-H", "there's no group NO2"),
    ("Cl-Cl-H-H-H", "Cl-Cl-H-H-H has 5 groups, but the family has 6 sites"),
  )
  family = "{benzene}\ncount 1 to 1 of Cl\nalso {name}{one_atom_group("Cl", 1.74)}"
  with_tool(() => expect_both_refuse(family, "dyes:26: {message}"))
}

test "limits that choose nothing are refused, even with an `also` line" with scenarios {
  family = taking(benzene, [(7, "Cl")])
    + "count 0 to 0 of Cl\nalso H-H-H-H-H-H"
    + one_atom_group("Cl", 1.74)
  with_tool(() => expect_both_refuse(family, "dyes: no arrangement meets the limits"))
}

fn phenols(chlorines: Int, lines: Str) -> Text {
  taking(benzene, [(7, "OH")])
    + "count 1 to 1 of OH\ncount {chlorines} to {chlorines} of Cl\n{lines}"
    + hydroxyl
    + one_atom_group("Cl", 1.74)
}

test "phenol is listed after the dichlorophenols" with scenarios {
  with_tool(() => {
    expect list_result(phenols(2, "also OH-H-H-H-H-H")) == CommandResult {
      stdout: """
        OH-H-H-H-Cl-Cl\t2
        OH-H-H-Cl-H-Cl\t2
        OH-H-H-Cl-Cl-H\t2
        OH-H-Cl-H-H-Cl\t2
        OH-H-Cl-H-Cl-H\t1
        OH-Cl-H-H-H-Cl\t1
        OH-H-H-H-H-H\t1

        """,
      stderr: "7 distinct of 11 arrangements\n",
    }
  })
}

test "added molecules keep their names, and the order of their lines" with scenarios {
  family = "also OH-OH-H-OH-H-H-H-H  # purpurin\n"
    + samples.anthraquinone.cut_text("group H").0
    + "count 7 to 7 of H"
    + one_atom_group("H", 1.085)
    + hydroxyl
    + samples.amino
    + "also H-H-H-H-H-H-H-H\nalso NH2-H-H-NH2-H-H-H-H"
  with_tool(() => {
    expect list_result(family) == CommandResult {
      stdout: """
        H-H-H-H-H-H-H-OH\t4
        H-H-H-H-H-H-H-NH2\t4
        H-H-H-H-H-H-OH-H\t4
        H-H-H-H-H-H-NH2-H\t4
        OH-OH-H-OH-H-H-H-H\t1
        H-H-H-H-H-H-H-H\t1
        NH2-H-H-NH2-H-H-H-H\t1

        """,
      stderr: "7 distinct of 19 arrangements\n",
    }
  })
}

test "chlorobenzene ends the chlorophenols' catalog" with scenarios {
  with_tool(() => {
    expect write_result(phenols(1, "also Cl-H-H-H-H-H")) == CommandResult {
      stdout: "4 distinct of 6 arrangements\n4 written, 0 set aside as too crowded\n",
    }

    expect scenarios.read_file("out/catalog.csv")?.lines().last()
      == "Cl-H-H-H-H-H,Cl,H,H,H,H,H,1,C6H5Cl,0,1,0 0 0 0 0 0,inputs/Cl-H-H-H-H-H.gjf,"
    expect scenarios.read_file("out/inputs/Cl-H-H-H-H-H.gjf") is not none
  })
}

test "an added molecule that's crowded is set aside, with its pair named" with scenarios {
  family = """
    {benzene}
    count 1 to 1 of tBu
    also tBu-tBu-tBu-H-H-H
    also tBu-H-tBu-H-tBu-H
    group tBu
      X  0      0     0
      C  0      0     1.53
      C  1.447  0     2.057
      C -0.724  1.253 2.057
      C -0.724 -1.253 2.057
      H  1.965  0.89  1.698
      H  1.438  0     3.147
      H  1.965 -0.89  1.698
      H -1.753  1.257 1.698
      H -0.719  1.245 3.147
      H -0.211  2.147 1.698
      H -0.211 -2.147 1.698
      H -0.719 -1.245 3.147
      H -1.753 -1.257 1.698
    """
  with_tool(() => {
    expect write_result(family) == CommandResult {
      stdout: "3 distinct of 8 arrangements\n2 written, 1 set aside as too crowded\n",
    }
  })

  expect outcomes(family) == [
    "inputs/H-H-H-H-H-tBu.gjf",
    "set-aside/tBu-tBu-tBu-H-H-H.xyz H14 (site 1) and H27 (site 2) are 0.755 A apart but need 1.560",
    "inputs/tBu-H-tBu-H-tBu-H.gjf",
  ]
}

test "a molecule that's already an output isn't added again, and gets a warning" with scenarios {
  (name, listed_as) = each(
    ("OH-H-H-H-H-Cl", "OH-H-H-H-H-Cl"),  // the limits give this very name
    ("OH-Cl-H-H-H-H", "OH-H-H-H-H-Cl"),  // chosen, but not the first of its set
    ("H-H-Cl-OH-H-H", "OH-H-H-H-H-Cl"),  // outside the limits until it's turned
    ("Cl-H-H-H-H-H", "Cl-H-H-H-H-H"),    // the earlier line, repeated
    ("H-H-H-H-H-Cl", "Cl-H-H-H-H-H"),    // the earlier line, turned
  )
  warning =
    "molfam: warning: dyes:28: {name} isn't added, since it's already listed as {listed_as}\n"
  with_tool(() => {
    without = list_result(phenols(1, "also Cl-H-H-H-H-H"))
    expect list_result(phenols(1, "also Cl-H-H-H-H-H\nalso {name}"))
      == CommandResult { stdout: without.stdout, stderr: warning + without.stderr }
    expect run_command("write dyes -t job.gjf -o out") == CommandResult {
      stdout: "4 distinct of 6 arrangements\n4 written, 0 set aside as too crowded\n",
      stderr: warning,
    }
  })
}

test "with no limits, an `also` line adds nothing" with scenarios {
  with_tool(() => {
    expect list_result("{samples.water}\nalso Cl-H").stdout == run_command("list water").stdout
  })
}

test "the limit on file names covers added molecules" with scenarios {
  long = "F".repeat(125)
  family = "{benzene}\ncount 6 to 6 of H"
    + one_atom_group("F", 1.35, name: long)
    + "also {long}-H-H-H-H-H\nalso {long}-{long}-H-H-H-H"
  with_tool(() => {
    expect_write_refuses(family, too_long(26, "2 sites", 263))
    listed = run_command("list dyes")
    expect listed.exit_code == 0 and listed.stdout.lines().size == 3
  })
}

test "an added molecule's file name can be exactly 255 bytes" with scenarios {
  extra = each(0, 1)
  letters = 249 + extra
  with_tool(() => {
    family = long_named(letters) + "\ncount 2 to 2 of H\nalso {"F".repeat(letters)}-H"
    expect write_result(family).exit_code == extra
  })
}
