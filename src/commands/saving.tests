// What `write` leaves in its folder, and what it leaves alone.
import file_details
import io
import server/scenarios {
  CommandResult, check_all_or_nothing, check_concurrent, run_command, start_command, write_file,
}
import tasks
import ../main { with_tool, write_result }
import ../samples { chlorobenzenes }

test "writes inputs and a catalog, and sets a crowded molecule aside" with scenarios {
  with_tool(() => {
    write_file("bulky", samples.water.replace("Cl", "Cs"))
    expect run_command("write bulky -t job.gjf -o out") == CommandResult {
      stdout: "3 distinct of 4 arrangements\n1 written, 2 set aside as too crowded\n",
    }

    expect scenarios.read_file("out/catalog.csv") == """
      name,site_a,site_b,stands_for,formula,charge,multiplicity,twists,file,too_close
      H-H,H,H,1,H2O,0,1,0 0,inputs/H-H.gjf,
      H-Cs,H,Cs,2,CsHO,0,1,0 0,set-aside/H-Cs.xyz,H2 (site a) and Cs3 (site b) are 2.128 A apart but need 2.257
      Cs-Cs,Cs,Cs,1,Cs2O,0,1,0 0,set-aside/Cs-Cs.xyz,Cs2 (site a) and Cs3 (site b) are 2.655 A apart but need 3.344

      """
    expect scenarios.read_file("out/inputs/H-H.gjf") == """
      0 1
      O      0.000000     0.000000     0.000000
      H      0.749634     0.000000     0.599707
      H     -0.749634     0.000000     0.599707

      """
    expect scenarios.read_file("out/set-aside/H-Cs.xyz") == """
      3
      H-Cs: H2 (site a) and Cs3 (site b) are 2.128 A apart but need 2.257
      O      0.000000     0.000000     0.000000
      H      0.749634     0.000000     0.599707
      Cs    -1.327477     0.000000     1.061982

      """
    expect scenarios.read_file("out/inputs/H-Cs.gjf") is none
  })
}

test "earlier results are left alone" with scenarios {
  with_tool(() => {
    expect run_command("write water -t job.gjf -o out").exit_code == 0
    write_file("out/inputs/H-H.gjf", "edited by hand")
    expect run_command("write water -t job.gjf -o out") == CommandResult {
      exit_code: 3,
      stderr: "molfam: out already exists; name a new or empty folder\n",
    }

    expect scenarios.read_file("out/inputs/H-H.gjf") == "edited by hand"
    expect run_command("write water -t job.gjf -o water").exit_code == 3
    expect scenarios.read_file("water") == samples.water
  })
}

test "a folder with any file in it is left as it was" with scenarios {
  with_tool(() => {
    write_file("out/finished.log", "An earlier result\n")
    expect write_result(chlorobenzenes) == CommandResult {
      exit_code: 3,
      stderr: "molfam: out already exists; name a new or empty folder\n",
    }

    expect io.list_names("out") == ["finished.log"]
    expect scenarios.read_file("out/finished.log") == "An earlier result\n"
  })
}

test "an empty folder of another group is left as it was, and can hold a new one" with scenarios {
  with_tool(() => {
    file_details.make_folder("lab", 0o750)
    file_details.chown("lab", none, 100)
    expect run_command("write water -t job.gjf -o lab") == CommandResult {
      exit_code: 3,
      stderr: "molfam: lab wouldn't keep its group or ACL; name a new folder inside it\n",
    }

    expect file_details.metadata("lab", false).map(lab => (lab.mode, lab.group)) == (0o750, 100)
    expect io.list_names("lab") == []
    expect run_command("write water -t job.gjf -o lab/dyes").exit_code == 0
    expect run_command("write water -t job.gjf -o lab").stderr.contains("already exists")
  })
}

test "a folder that's closed to others during the run isn't opened again" with scenarios {
  with_tool(() => {
    write_file("dyes", chlorobenzenes)
    file_details.make_folder("out", 0o755)
    process = start_command("write dyes -t job.gjf -o out")
    while not scenarios.main_host()
        .edit_disk(disk => disk.files.keys().any(path => path.contains("/inputs/"))) {
      _ = tasks.sleep(100us)
    }

    file_details.chmod("out", 0o700)
    expect process.wait_for_exit(1m) == 3
    expect file_details.metadata("out", false)?.mode == 0o700 and io.list_names("out") == []
  })
}

test "whatever fails, the folder is whole or absent" with scenarios {
  with_tool(() => check_all_or_nothing("write water -t job.gjf -o out"))
}

test "whatever fails, an empty folder is filled or stays empty" with scenarios {
  with_tool(() => {
    io.make_folders("out")
    check_all_or_nothing("write water -t job.gjf -o out")
  })
}

test "two runs at once never mix their families" with scenarios {
  with_tool(() => {
    write_file("other", samples.water.replace("Cl", "Br"))
    check_concurrent("write water -t job.gjf -o out", "write other -t job.gjf -o out", busy: [
      "busy",
    ])
  })
}
