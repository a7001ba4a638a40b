// Prints a family's distinct arrangements, with how many each stands for.
import io
import ./arrangements { Arrangements, Distinct }
import ./families { Family }

spec fn lines(family: Family, list: [Distinct]) -> [u8] {
  list.flat_map(each => family.name_of(each.groups) + "\t" + signed_decimal(each.stands_for) + "\n")
}

// Returns how many arrangements it printed.
pub fn print(family: Family, all: Arrangements) -> Int {
  claim if succeeds { io.printed() == lines(family, all.outputs()) }
  claim if succeeds { result == all.outputs().size }

  var count = 0
  for index in 0..all.batch_count() {
    invariant io.printed() == lines(family, all.before_batch(index))
    invariant count == all.before_batch(index).size

    batch = all.batch(index)
    print_batch(family, batch)
    count += batch.size
  }

  count
}

fn print_batch(family: Family, batch: [Distinct]) {
  claim if succeeds { io.printed() == lines(family, batch) }

  io.with_stdout(
    add => for each in batch {
      add("{family.molecule_name(each.groups)}\t{each.stands_for}\n")
    }
  )
}
