// Prints a family's distinct arrangements, with how many each stands for.
import io
import ./arrangements { Distinct, Totals }
import ./families { Family }
import ./rosters { Roster }

spec fn lines(family: Family, list: [Distinct]) -> [u8] {
  list.flat_map(each => family.name_of(each.groups) + "\t" + signed_decimal(each.stands_for) + "\n")
}

pub fn print(family: Family, roster: Roster) -> Totals {
  claim if succeeds { io.printed() == lines(family, roster.entries()) }
  claim if succeeds { result.are_of(roster.entries()) }

  var totals = Totals {}, from = 0
  while from < roster.end() {
    // What's printed and counted is just the entries before this batch.
    invariant io.printed() == lines(family, roster.before(from))
      and totals.are_of(roster.before(from))

    (batch, next) = roster.batch(from)
    print_batch(family, batch)
    totals.add(batch)
    from = next
  }

  totals
}

fn print_batch(family: Family, batch: [Distinct]) {
  claim if succeeds { io.printed() == lines(family, batch) }

  io.with_stdout(
    add => for each in batch {
      add("{family.molecule_name(each.groups)}\t{each.stands_for}\n")
    }
  )
}
