// All the molecules that a command gives: the series that the limits choose, and then those that
// `also` lines add.
import ./arrangements { Arrangements, Distinct, batch_size }
import ./references { Reference }
import ./symmetry { combine }

// A reference that adds nothing, since an earlier output is the same molecule.
pub data Repeat { reference: Reference, listed_as: List<Int> }

pub type Roster {
  pub readonly series: Arrangements,
  pub readonly added: List<Distinct>,
  pub readonly repeats: List<Repeat>,
}

// All that a command should give for this family.
pub spec fn Roster.outputs(self) -> [Distinct] { @series.outputs() + @added }

pub fn Roster.new(take series: Arrangements, asked: [Reference]) -> Roster {
  var added = List<Distinct>(), repeats = List<Repeat>(), seen = Set<List<Int>>()
  for reference in asked {
    groups = reference.groups
    if (series.output_for(groups) else related_among(seen, groups, series)) is some(listed_as) {
      repeats.push(Repeat { reference, listed_as })
    } else {
      seen.add(groups)
      added.push(Distinct { groups, stands_for: 1 })
    }
  }

  Roster { series, added, repeats }
}

fn related_among(seen: Set<List<Int>>, groups: [Int], series: Arrangements) -> List<Int>? {
  for swap in series.symmetry.swaps {
    image = combine(groups, swap)
    if seen.has(image) { return image }
  }

  none
}

// Batches go by position. The series has one for each of its numbers, and then each added molecule
// has one.
pub fn Roster.end(self) -> Int { @series.full_count + @added.size }

// The outputs whose positions are below this one.
pub spec fn Roster.before(self, position: Int) -> [Distinct] {
  if position <= @series.full_count { return @series.before(position) }
  @series.outputs() + @added.first_items(position - @series.full_count)
}

// Returns the next few outputs from this position on, and where the next batch starts.
pub fn Roster.batch(self, from: Int) -> (List<Distinct>, Int) {
  require 0 <= from < @end()

  if from < @series.full_count { return @series.batch(from) }
  found = @added[from - @series.full_count..].first_items(batch_size)
  (copy found, from + found.size)
}
