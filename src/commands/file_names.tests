// The limit of 255 bytes on a file's name.
import server/scenarios { CommandResult, run_command, write_file }
import ../main { expect_write_refuses, outcomes, template, with_tool, write_result }
import ../samples { benzene, methane, one_atom_group }

// Its longest molecule has a name of twice this many letters, and a dash.
fn long_named(letters: Int) -> Text {
  "{methane}\nsite b replaces 3\nswap (a b)"
    + one_atom_group("H", 1.09)
    + one_atom_group("F", 1.38, name: "F".repeat(letters))
}

fn too_long(line: Int, place: Str, bytes: Int) -> Text {
  "dyes:{line}: with this group on {place}, a file's name would be {bytes} bytes, "
    + "and the limit is 255; shorten the groups' names"
}

test "a family with too long a file name is listed, but refused by write" with scenarios {
  with_tool(() => {
    expect_write_refuses(long_named(126), too_long(14, "every site", 257))
    listed = run_command("list dyes")
    expect listed.exit_code == 0 and listed.stdout.lines().size == 3
  })
}

test "a file's name can be exactly 255 bytes" with scenarios {
  expect outcomes(long_named(125)).map(path => path.trim_prefix("inputs/").size) == [7, 131, 255]
}

test "a file name's length is in bytes, with the longer of its two extensions" with scenarios {
  (extension, most_letters) = each(("in", 251), ("gjf", 251), ("input", 249), ("wejść", 247))
  extra = each(0, 1)
  with_tool(() => {
    write_file("job.{extension}", template)
    write_file("dyes", methane + one_atom_group("F", 1.38, name: "F".repeat(most_letters + extra)))
    expect run_command("write dyes -t job.{extension} -o out").exit_code == extra
  })
}

test "a long name that isn't chosen doesn't stop a family from being written" with scenarios {
  with_tool(() => {
    expect write_result(long_named(126) + "\ncount 1 to 2 of H") == CommandResult {
      stdout: "2 distinct of 3 arrangements\n2 written, 0 set aside as too crowded\n",
    }
  })
}

test "the refusal of long names describes a molecule that's chosen" with scenarios {
  with_tool(() => {
    expect_write_refuses(long_named(250) + "\ncount 1 to 2 of H", too_long(14, "1 site", 256))
  })
}

test "the limit on file names covers added molecules" with scenarios {
  long = "F".repeat(125)
  family = "{benzene}\ncount 6 to 6 of H"
    + one_atom_group("F", 1.35, name: long)
    + "also {long}-H-H-H-H-H\nalso {long}-{long}-H-H-H-H"
  with_tool(() => {
    expect_write_refuses(family, too_long(26, "2 sites", 263))
    listed = run_command("list dyes")
    expect listed.exit_code == 0 and listed.stdout.lines().size == 3
  })
}

test "an added molecule's file name can be exactly 255 bytes" with scenarios {
  extra = each(0, 1)
  letters = 249 + extra
  with_tool(() => {
    family = long_named(letters) + "\ncount 2 to 2 of H\nalso {"F".repeat(letters)}-H"
    expect write_result(family).exit_code == extra
  })
}
