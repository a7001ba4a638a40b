// Saves a family's files in a new folder, which appears whole or not at all.
import csv
import file_trees { TreeWriter }
import parallel
import system
import ./arrangements { Totals }
import ./families { Family }
import ./file_names
import ./outputs { Output }
import ./rights
import ./rosters { Roster }
import ./templates { Template }

pub data Tally { written: Int = 0, set_aside: Int = 0, totals: Totals = Totals {} }

spec fn Tally.counts(self, saved: [Output]) -> Bool {
  @set_aside == saved.count(output => output.is_set_aside) and @written + @set_aside == saved.size
}

// Why an empty folder can't be replaced without changing who may open it.
pub table Refusal | reason: Str {
  loses_rights    | "wouldn't keep its group or ACL"
  rights_changed  | "had its rights changed during the run"
}

pub fn save_family(
  folder: Path,
  family: Family,
  roster: Roster,
  template: Template,
  extension: Str,
) -> Tally {
  proved require file_names.all_fit(family, roster, extension)
  claim if succeeds { last add_files returned counted and counted == result }

  // A folder with anything in it is refused, since it may hold finished calculations.
  options = system.TreeOptions {
    max_total_bytes: Size.largest(),
    max_entries: Size.largest(),
    mode: 0o666,
    allow_empty_target: true,
  }

  var tally = Tally {}
  file_trees.save_tree_with(folder, options, (edit tree) => {
    // By now, the folder is known to be empty or missing.
    before = rights.of(folder)
    if before is some(held) and not held.would_be_kept(folder) { fail Refusal.loses_rights }
    tally = add_files(edit tree, family, roster, template, extension)
    if before is some(held) and rights.of(folder) is some(now) and now != held {
      fail Refusal.rights_changed
    }
  })

  tally
}

spec fn csv_line(cells: [Text]) -> [u8] { csv.format_row(cells, cells.size, ',') + "\n" }

spec fn catalog_of(header: [Text], saved: [Output]) -> [u8] {
  csv_line(header) + saved.flat_map(output => csv_line(output.row))
}

fn add_files(
  edit tree: TreeWriter,
  family: Family,
  roster: Roster,
  template: Template,
  extension: Str,
) -> Tally {
  spec expected = roster.entries().map(each => Output(family, template, extension, each))

  // It adds each molecule's file once, and then a catalog that has a row for each.
  claim before add_file(_, path, bytes) {
    if expected.get(add_file.calls.size) is some(output) {
      path == output.path and bytes == output.bytes
    } else {
      path == "catalog.csv" and bytes == catalog_of(outputs.catalog_header(family), expected)
    }
  }

  claim if succeeds {
    add_file.calls.size == expected.size + 1 and add_file never failed
  }

  claim if succeeds {
    result.counts(expected) and result.totals.are_of(roster.entries())
  }

  // No cell can start a spreadsheet formula, and rows without quotes suit awk and cut.
  var tally = Tally {}, catalog = csv.Writer.for_programs(',', line_ending: :lf)
  header = outputs.catalog_header(family)
  catalog.write_row(header)
  var from = 0
  while from < roster.end() {
    invariant 0 <= from <= roster.end()
    invariant add_file.calls.size == roster.before(from).size <= expected.size
    invariant tally.counts(expected[..roster.before(from).size])
    invariant tally.totals.are_of(roster.before(from))
    invariant is_plain(catalog)
      and catalog.pending_text() == catalog_of(header, expected[..roster.before(from).size])

    spec done = roster.before(from).size
    (found, next) = roster.batch(from)
    batch = parallel.map(found, each => Output(family, template, extension, each))
    prove batch == expected[done..done + batch.size]
    for at, output in batch {
      invariant add_file.calls.size == done + at
      invariant tally.counts(expected[..done + at])
      invariant is_plain(catalog)
        and catalog.pending_text() == catalog_of(header, expected[..done + at])

      add_file(edit tree, output.path, output.bytes)
      catalog.write_row(output.row)
      if output.is_set_aside { tally.set_aside += 1 } else { tally.written += 1 }
    }

    tally.totals.add(found)
    from = next
  }

  add_file(edit tree, "catalog.csv", catalog.take_text())
  tally
}

spec fn is_plain(catalog: csv.Writer) -> Bool {
  not catalog.escapes_formulas() and catalog.separator_byte() == ',' and catalog.row_ending() == :lf
}

fn add_file(edit tree: TreeWriter, path: Str, bytes: [u8]) {
  claim if succeeds { TreeWriter.add_file(_, path, _, _) returned _ }

  tree.add_file(path, fill: add => add(bytes))
}
