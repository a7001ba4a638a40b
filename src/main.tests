// Runs the real main on a simulated machine. The tests here are of the command line and the files
// that it names. Those in commands/ use the same helpers, and have a file for each other topic.
import server/scenarios { CommandResult, run_command, start_command, write_file }
import ./samples { benzene, chlorobenzenes, hydroxyl }

pub const template = `{{charge}} {{multiplicity}}` + "\n" + `{{coordinates}}` + "\n"

pub fn with_tool(scene: fn()) {
  scenarios.run(
    main,
    autostart: false,
    files: [("water", samples.water), ("job.gjf", template)],
    scene,
  )
}

pub fn list_result(family: Str) -> CommandResult {
  write_file("dyes", family)
  run_command("list dyes")
}

pub fn write_result(family: Str) -> CommandResult {
  write_file("dyes", family)
  run_command("write dyes -t job.gjf -o out")
}

// `message` is all that follows the program's name.
pub fn expect_write_refuses(family: Str, message: Str) {
  expect write_result(family) == CommandResult { exit_code: 1, stderr: "molfam: {message}\n" }
  expect not io.exists("out")
}

pub fn expect_both_refuse(family: Str, message: Str) {
  expect_write_refuses(family, message)
  expect list_result(family) == CommandResult { exit_code: 1, stderr: "molfam: {message}\n" }
}

// Writes a family, and returns these columns of each molecule's row in the catalog.
pub fn catalog_of(family: Str, columns: [Text]) -> List<Text> {
  var rows = List<Text>()
  with_tool(() => {
    expect write_result(family).exit_code == 0
    catalog = scenarios.read_file("out/catalog.csv") else panic("a catalog is written")
    lines = catalog.lines().map(line => line.split(',').map(cell => "{cell}"))
    places = columns.map(column => lines[0].find(column) else panic("there's such a column"))
    rows = lines[1..].map(cells => "{places.map(at => cells[at]).join(" ").trim()}")
  })

  rows
}

pub fn outcomes(family: Str) -> List<Text> { catalog_of(family, ["file", "too_close"]) }

test "lists the distinct arrangements" with scenarios {
  with_tool(() => {
    expect run_command("list water") == CommandResult {
      stdout: "H-H\t1\nH-Cl\t2\nCl-Cl\t1\n",
      stderr: "3 distinct of 4 arrangements\n",
    }
  })
}

test "lists benzene and its twelve chlorobenzenes" with scenarios {
  with_tool(() => {
    expect list_result(chlorobenzenes) == CommandResult {
      stdout: """
        H-H-H-H-H-H\t1
        H-H-H-H-H-Cl\t6
        H-H-H-H-Cl-Cl\t6
        H-H-H-Cl-H-Cl\t6
        H-H-H-Cl-Cl-Cl\t6
        H-H-Cl-H-H-Cl\t3
        H-H-Cl-H-Cl-Cl\t12
        H-H-Cl-Cl-Cl-Cl\t6
        H-Cl-H-Cl-H-Cl\t2
        H-Cl-H-Cl-Cl-Cl\t6
        H-Cl-Cl-H-Cl-Cl\t3
        H-Cl-Cl-Cl-Cl-Cl\t6
        Cl-Cl-Cl-Cl-Cl-Cl\t1

        """,
      stderr: "13 distinct of 64 arrangements\n",
    }
  })
}

test "a comment may be in Windows-1250" with scenarios {
  with_tool(() => {
    write_file("old", concat(["# cz", [0xb9], "steczka\n", samples.water]))
    expect run_command("list old") == run_command("list water")
  })
}

test "a mistake and a missing file each have their exit code" with scenarios {
  with_tool(() => {
    write_file("typo", samples.water.replace("(a b)", "(a c)"))
    expect run_command("list typo")
      == CommandResult { exit_code: 1, stderr: "molfam: typo:7: there's no site c\n" }
    expect run_command("list x")
      == CommandResult { exit_code: 2, stderr: "molfam: x: no such file or folder\n" }
    expect run_command("--help").stdout.contains("usage")
  })
}

test "a reader that goes away ends the tool with 141" with scenarios {
  with_tool(() => {
    process = start_command("list water")
    process.close_output()
    expect process.wait_for_exit(1m) == 141
  })
}

expect ["a.b.com", "../orca", "job", "job."].map(input_extension) == ["com", "inp", "inp", "inp"]

test "a mistake in the template writes nothing" with scenarios {
  with_tool(() => {
    expect run_command("write water -t water -o out") == CommandResult {
      exit_code: 1,
      stderr: `molfam: water: there's no {{coordinates}} line` + "\n",
    }

    expect scenarios.read_file("out/catalog.csv") is none
  })
}

test "a misspelled blank or a missing template creates nothing" with scenarios {
  with_tool(() => {
    write_file("job.gjf", "\n".repeat(5) + template.replace("charge", "chrage"))
    expect_write_refuses(
      chlorobenzenes,
      `job.gjf:6: {{chrage}} isn't one of: `
        + "coordinates, name, formula, charge, multiplicity, atom_count",
    )

    io.remove("job.gjf")
    expect write_result(chlorobenzenes)
      == CommandResult { exit_code: 2, stderr: "molfam: job.gjf: no such file or folder\n" }
    expect not io.exists("out")
  })
}

test "of a family's four mistakes, just one is reported" with scenarios {
  family = "count 0 to 1 of Br\nalso H-H\n"
    + chlorobenzenes.replace("skeleton", "skeleton charge 100")
    + "twists 37"
  with_tool(() => expect_both_refuse(family, "dyes:30: there can be from 1 to 36 twists"))
}

test "an impossible charge is refused, and nothing is created" with scenarios {
  one_site = benzene.cut_text("site 2").0
  (family, message): (Text, Str) = each(
    (
      "# A typo for charge 1\n" + one_site.replace("skeleton", "skeleton charge 100") + hydroxyl,
      "2: the skeleton's charge can be at most 41, which leaves no electrons on the atoms that stay",
    ),
    (
      "{one_site}group proton charge 1\nX 0 0 0\nH 0 0 1.085"
        + hydroxyl.replace("OH", "OH charge 10"),
      "18: group OH's charge can be at most 9, which leaves it no electrons",
    ),
  )
  with_tool(() => expect_both_refuse(family, "dyes:{message}"))
}
