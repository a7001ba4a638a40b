// Saves a family's files in a new folder, which appears whole or not at all.
import csv
import file_trees
import parallel
import system
import ./arrangements { Arrangements }
import ./families { Family }
import ./outputs { Output }
import ./templates { Template }

pub data Tally { written: Int = 0, set_aside: Int = 0 }

pub fn save_family(
  folder: Path,
  family: Family,
  all: Arrangements,
  template: Template,
  extension: Str,
) -> Tally {
  // A folder with anything in it is refused, since it may hold finished calculations.
  options = system.TreeOptions {
    max_total_bytes: Size.largest(),
    max_entries: Size.largest(),
    mode: 0o666,
    allow_empty_target: true,
  }

  // No cell can start a spreadsheet formula, and rows without quotes suit awk and cut.
  var tally = Tally {}, catalog = csv.Writer.for_programs(',', line_ending: :lf)
  catalog.write_row(outputs.catalog_header(family))
  file_trees.save_tree_with(folder, options, (edit tree) => {
    for index in 0..all.batch_count() {
      batch = all.batch(index)
      for output in parallel.map(batch, each => Output(family, template, extension, each)) {
        tree.add_file(output.path, fill: add => add(output.bytes))
        catalog.write_row(output.row)
        if output.is_set_aside { tally.set_aside += 1 } else { tally.written += 1 }
      }
    }

    tree.add_file("catalog.csv", fill: add => add(catalog.take_text()))
  })

  tally
}
