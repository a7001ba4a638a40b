// These tests run the real main on a simulated machine.
import server/scenarios {
  CommandResult, check_all_or_nothing, check_concurrent, run_command, start_command, write_file,
}
import ./samples

const template = `{{charge}} {{multiplicity}}` + "\n" + `{{coordinates}}` + "\n"

fn with_tool(scene: fn()) {
  scenarios.run(
    main,
    autostart: false,
    files: [("water", samples.water), ("job.gjf", template)],
    scene,
  )
}

test "lists the distinct arrangements" with scenarios {
  with_tool(() => {
    expect run_command("list water") == CommandResult {
      stdout: "H-H\t1\nH-Cl\t2\nCl-Cl\t1\n",
      stderr: "3 distinct of 4 arrangements\n",
    }
  })
}

test "a comment may be in Windows-1250" with scenarios {
  with_tool(() => {
    write_file("old", concat(["# cz", [0xb9], "steczka\n", samples.water]))
    expect run_command("list old") == run_command("list water")
  })
}

test "a mistake and a missing file each have their exit code" with scenarios {
  with_tool(() => {
    write_file("typo", samples.water.replace("(a b)", "(a c)"))
    expect run_command("list typo")
      == CommandResult { exit_code: 1, stderr: "molfam: typo:7: there's no site c\n" }
    expect run_command("list x")
      == CommandResult { exit_code: 2, stderr: "molfam: x: no such file or folder\n" }
    expect run_command("--help").stdout.contains("usage")
  })
}

test "a reader that goes away ends the tool with 141" with scenarios {
  with_tool(() => {
    process = start_command("list water")
    process.close_output()
    expect process.wait_for_exit(1m) == 141
  })
}

expect ["a.b.com", "../orca", "job", "job."].map(input_extension) == ["com", "inp", "inp", "inp"]

test "writes inputs and a catalog, and sets a crowded molecule aside" with scenarios {
  with_tool(() => {
    write_file("bulky", samples.water.replace("Cl", "Cs"))
    expect run_command("write bulky -t job.gjf -o out") == CommandResult {
      stdout: "3 distinct of 4 arrangements\n1 written, 2 set aside as too crowded\n",
    }

    expect scenarios.read_file("out/catalog.csv") == """
      name,site_a,site_b,stands_for,formula,charge,multiplicity,twists,file,too_close
      H-H,H,H,1,H2O,0,1,0 0,inputs/H-H.gjf,
      H-Cs,H,Cs,2,CsHO,0,1,0 0,set-aside/H-Cs.xyz,H2 (site a) and Cs3 (site b) are 2.128 A apart but need 2.257
      Cs-Cs,Cs,Cs,1,Cs2O,0,1,0 0,set-aside/Cs-Cs.xyz,Cs2 (site a) and Cs3 (site b) are 2.655 A apart but need 3.344

      """
    expect scenarios.read_file("out/inputs/H-H.gjf") == """
      0 1
      O      0.000000     0.000000     0.000000
      H      0.749634     0.000000     0.599707
      H     -0.749634     0.000000     0.599707

      """
    expect scenarios.read_file("out/set-aside/H-Cs.xyz") == """
      3
      H-Cs: H2 (site a) and Cs3 (site b) are 2.128 A apart but need 2.257
      O      0.000000     0.000000     0.000000
      H      0.749634     0.000000     0.599707
      Cs    -1.327477     0.000000     1.061982

      """
    expect scenarios.read_file("out/inputs/H-Cs.gjf") is none
  })
}

test "earlier results are left alone" with scenarios {
  with_tool(() => {
    expect run_command("write water -t job.gjf -o out").exit_code == 0
    write_file("out/inputs/H-H.gjf", "edited by hand")
    expect run_command("write water -t job.gjf -o out") == CommandResult {
      exit_code: 3,
      stderr: "molfam: out already exists; name a new or empty folder\n",
    }

    expect scenarios.read_file("out/inputs/H-H.gjf") == "edited by hand"
    expect run_command("write water -t job.gjf -o water").exit_code == 3
    expect scenarios.read_file("water") == samples.water
  })
}

test "a mistake in the template writes nothing" with scenarios {
  with_tool(() => {
    expect run_command("write water -t water -o out") == CommandResult {
      exit_code: 1,
      stderr: `molfam: water: there's no {{coordinates}} line` + "\n",
    }

    expect scenarios.read_file("out/catalog.csv") is none
  })
}

test "whatever fails, the folder is whole or absent" with scenarios {
  with_tool(() => check_all_or_nothing("write water -t job.gjf -o out"))
}

test "two runs at once never mix their families" with scenarios {
  with_tool(() => {
    write_file("other", samples.water.replace("Cl", "Br"))
    check_concurrent("write water -t job.gjf -o out", "write other -t job.gjf -o out", busy: [
      "busy",
    ])
  })
}

test "a doubtful swap is obeyed, with a warning" with scenarios {
  with_tool(() => {
    write_file("bent", samples.water.replace("H  0.75", "F  1.25"))
    expect run_command("list bent") == CommandResult {
      stdout: "H-H\t1\nH-Cl\t2\nCl-Cl\t1\n",
      stderr: "molfam: warning: bent:7: this swap isn't a symmetry of the skeleton's coordinates, "
        + "so it may hide isomers\n3 distinct of 4 arrangements\n",
    }
  })
}

test "charges that a template would drop get a warning" with scenarios {
  with_tool(() => {
    write_file("ions", samples.water.replace("group Cl", "group Cl charge -1"))
    write_file("neutral", template.replace(`{{charge}}`, "0"))
    expect run_command("write ions -t job.gjf -o a").stderr == ""
    expect run_command("write ions -t neutral -o b").stderr
      .starts_with("molfam: warning: neutral: the family has charges")
    expect scenarios.read_file("a/catalog.csv")?.contains("\nH-Cl,H,Cl,2,ClHO,-1,2,") == true
  })
}
