// The molfam command: its arguments, its messages and its exit codes.
import cli
import error
import file_trees
import io
import system
import ./arrangements { Totals }
import ./families { Family }
import ./file_names
import ./listing
import ./mistakes { Mistake }
import ./rosters { Roster }
import ./saving
import ./templates
import ./warnings

// A run never damages earlier results. All that it writes is one new folder, which replaces nothing
// and is synced before it appears.
claim never uses files except [
  files.read,
  file_trees.save_tree_with,
  file_trees.TreeWriter.add_file,
]

claim before file_trees.save_tree_with(_, options, _) {
  not options.replace_target and options.durable
}

// Attaches groups to a molecular skeleton in every distinct way.
type Command =
  | list(family: cli.File)  // print the distinct arrangements, and how many each stands for
  | write(family: cli.File, WriteOptions)  // write a calculation input for each, and a catalog

data WriteOptions {
  template: cli.File,  // a calculation input, with blanks such as {{coordinates}}
  out: cli.File,       // the folder to create
}

Command is cli.Cli
WriteOptions is cli.Cli { template as "-t --template FILE", out as "-o --out FOLDER" }

// The ways that a run can fail. Each one holds the message for the user.
type Failure = bad_input(Text) | read_failed(Text) | write_failed(Text)

fn read_file(file: cli.File) -> List<u8> {
  io.read(file.path()) catch e { fail Failure.read_failed("{e.unquoted()}") }
}

fn describe(file: cli.File, mistake: Mistake) -> Text {
  line = if mistake.line is some(number) { ":{number}" } else { "" }
  "{file}{line}: {mistake.message}"
}

fn mistake_in(file: cli.File, mistake: Mistake) -> Failure { :bad_input(describe(file, mistake)) }

fn warn(file: cli.File, doubts: [Mistake]) {
  for doubt in doubts { io.print_error("molfam: warning: {describe(file, doubt)}") }
}

fn read_family(file: cli.File) -> (Family, Roster) {
  // Comments may be in an older encoding, such as Windows-1250.
  text = read_file(file).utf8_lossy()
  family = families.parse(text) catch mistake { fail mistake_in(file, mistake) }
  roster = family.roster() catch mistake { fail mistake_in(file, mistake) }
  warn(file, warnings.about_family(family) + warnings.about_repeats(family, roster))
  (family, roster)
}

fn list(family_file: cli.File) {
  (family, roster) = read_family(family_file)
  totals = listing.print(family, roster) catch e {
    fail Failure.write_failed("the list is incomplete: {e.unquoted()}")
  }

  io.print_error(count_line(totals))
}

fn write(family_file: cli.File, options: WriteOptions) {
  (family, roster) = read_family(family_file)
  source = read_file(options.template)
  template = templates.parse(source) catch mistake { fail mistake_in(options.template, mistake) }
  warn(options.template, warnings.about_template(family, template))

  extension = input_extension("{options.template}")
  file_names.refuse_long_names(family, roster, extension) catch mistake {
    fail mistake_in(family_file, mistake)
  }

  tally = saving.save_family(options.out.path(), family, roster, template, extension) catch e {
    fail Failure.write_failed(match e {
      error.Error(cause) if cause.code == "exists" =>
        "{options.out} already exists; name a new or empty folder"
      error.Error(cause) => "can't write {options.out}: {cause.operator_message()}"
      saving.Refusal(refusal) => "{options.out} {refusal.reason}; name a new folder inside it"
      io.Error(cause) =>
        "can't tell who may open {options.out} ({cause.unquoted()}); name a new folder inside it"
    })
  }

  io.with_stdout(add => {
    add("{count_line(tally.totals)}\n")
    add("{tally.written} written, {tally.set_aside} set aside as too crowded\n")
  }) catch e {
    fail Failure.write_failed("{options.out} is complete, but its totals were lost: {e.unquoted()}")
  }
}

fn count_line(totals: Totals) -> Text {
  "{totals.distinct} distinct of {totals.stand_for} arrangements"
}

// The inputs are named like their template.
fn input_extension(template_path: Str) -> Text {
  (_, some(extension)) = template_path.cut_last('.') else return "inp"
  if extension.is_empty() or extension.has('/') { "inp" } else { extension }
}

fn run(command: Command) {
  match command {
    :list(family) => list(family)
    :write(family, options) => write(family, options)
  }
}

fn report_error(exit_code: u8, message: Str) -> u8 {
  io.report(exit_code, "molfam: {system.unquoted_line(message)}")
}

fn main() -> u8 {
  command = cli.read<Command>("molfam") catch e { return cli.report(e) }
  run(command) catch failure {
    return match failure {
      :bad_input(message) => report_error(1, message)
      :read_failed(message) => report_error(2, message)
      :write_failed(message) => report_error(3, message)
    }
  }

  0
}
