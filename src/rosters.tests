import random
import ./limits { Limit }
import ./numbering
import ./symmetry { SiteCount, Swap, Symmetry }

pub fn every_batch(roster: Roster) -> List<Distinct> {
  var joined = List<Distinct>(), from = 0
  while from < roster.end() {
    (batch, next) = roster.batch(from)
    joined += batch
    from = next
  }

  joined
}

// The first site has to have the last group, and at most this many sites may have it.
fn series_of(site_count: SiteCount, declared: [Swap], group_count: Int, most: Int) -> Arrangements {
  last = List.filled_by(group_count, group => group == group_count - 1)
  given: List<Limit> = [
    Limit.counting(1, 1, last, List.filled_by(site_count, site => site == 0)),
    Limit.counting(0, most, last, List.filled(site_count, true)),
  ]
  Arrangements.of(Symmetry(site_count, declared), group_count, given) else panic("it fits")
}

// Applies the declared swaps again and again, as one would by hand.
fn relatives(groups: List<Int>, declared: [Swap]) -> Set<List<Int>> {
  var found = Set<List<Int>>(), waiting: List<List<Int>> = [groups]
  while waiting.pop() is some(next) {
    if not found.add(next) { continue }
    for swap in declared { waiting.push(swap.map(site => next[site])) }
  }

  found
}

test "matches adding by hand whatever isn't there yet, under 300 draws" {
  set_time_limit(120s)
  var rng = random.new(1), added = 0, renamed = 0
  for _ in 0..300 {
    site_count = SiteCount(1 + rng.below(5))
    group_count = 2 + rng.below(2)
    var declared = List.filled(rng.below(3), symmetry.identity(site_count))
    for edit swap in declared { rng.shuffle(edit swap) }
    series = series_of(site_count, declared, group_count, 1 + rng.below(2))

    var expected = every_batch(Roster(series, []))
    var asked = List<Reference>(), repeats = List<Repeat>()
    for line in 1..=8 {
      groups = List.filled_by(site_count, _ => Int(rng.below(group_count)))
      reference = Reference { line, groups }
      asked.push(reference)
      same = relatives(groups, declared)
      if expected.first_where(each => same.has(each.groups)) is some(twin) {
        repeats.push(Repeat { reference, listed_as: twin.groups })
        if twin.groups != groups { renamed += 1 }
      } else {
        expected.push(Distinct { groups, stands_for: 1 })
        added += 1
      }
    }

    roster = Roster(series, asked)
    expect every_batch(roster) == expected and roster.repeats == repeats
  }

  expect added > 300 and renamed > 200
}

test "the batches of added molecules join up, even after the largest family" {
  nothing_else = Limit.counting(0, 0, List.filled_by(234, group => group > 0), List.filled(8, true))
  series = Arrangements.of(Symmetry(8, []), 234, [nothing_else]) else panic("it fits")
  count = each(0, 1, batch_size, 2 * batch_size + 1)
  asked = List.filled_by(count, at => Reference {
    line: at + 1,
    groups: numbering.digits(series.full_count - 1 - at, 8, 234),
  })

  expect every_batch(Roster(series, asked)).map(each => each.groups)
    == [List.filled(8, 0)] + asked.map(reference => reference.groups)
}
