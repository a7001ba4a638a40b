// These tests run the real main on a simulated machine.
import server/scenarios { CommandResult, run_command, start_command, write_file }
import ./samples

fn with_tool(scene: fn()) {
  scenarios.run(main, autostart: false, files: [("water", samples.water)], scene)
}

test "lists the distinct arrangements" with scenarios {
  with_tool(() => {
    expect run_command("list water") == CommandResult {
      stdout: "H-H\t1\nH-Cl\t2\nCl-Cl\t1\n",
      stderr: "3 distinct of 4 arrangements\n",
    }
  })
}

test "a comment may be in Windows-1250" with scenarios {
  with_tool(() => {
    write_file("old", concat(["# cz", [0xb9], "steczka\n", samples.water]))
    expect run_command("list old") == run_command("list water")
  })
}

test "a mistake and a missing file each have their exit code" with scenarios {
  with_tool(() => {
    write_file("typo", samples.water.replace("(a b)", "(a c)"))
    expect run_command("list typo")
      == CommandResult { exit_code: 1, stderr: "molfam: typo:7: there's no site c\n" }
    expect run_command("list x")
      == CommandResult { exit_code: 2, stderr: "molfam: x: no such file or folder\n" }
    expect run_command("--help").stdout.contains("usage")
  })
}

test "a reader that goes away ends the tool with 141" with scenarios {
  with_tool(() => {
    process = start_command("list water")
    process.close_output()
    expect process.wait_for_exit(1m) == 141
  })
}
