// All the molecules that a command gives: the series that the limits choose, and then those that
// `also` lines add.
import ./arrangements { Arrangements, Distinct, batch_size }
import ./references { Reference }
import ./symmetry { combine }

// A reference that adds nothing, since an earlier entry is the same molecule.
pub data Repeat { reference: Reference, listed_as: List<Int> }

pub type Roster {
  pub readonly series: Arrangements,
  pub readonly added: List<Distinct>,
  pub readonly repeats: List<Repeat>,
}
  claim are_new(@added, @series)

// Whether each is related to none of the series' representatives, and to none that's before it.
spec fn are_new(added: [Distinct], series: Arrangements) -> Bool {
  every at, each in added {
    series.has(each.groups)
      and each.stands_for == 1
      and not is_among(each.groups, series.representatives(), series)
      and not is_among(each.groups, added[..at], series)
  }
}

// Whether the list has this molecule, under any of its names.
pub spec fn is_among(groups: [Int], list: [Distinct], series: Arrangements) -> Bool {
  any each in list { series.relates(groups, each.groups) }
}

// Each line in turn adds its molecule, under its own name, unless that's already there.
pub spec fn added_for(asked: [Reference], series: Arrangements) -> [Distinct] {
  last = asked.last() else return []
  earlier = added_for(asked[..asked.size - 1], series)
  if is_among(last.groups, series.representatives() + earlier, series) { return earlier }
  earlier + [Distinct { groups: last.groups, stands_for: 1 }]
}

// All that a command should give for this family.
pub spec fn Roster.entries(self) -> [Distinct] { @series.representatives() + @added }

pub fn Roster.new(take series: Arrangements, asked: [Reference]) -> Roster {
  proved require every reference in asked { series.has(reference.groups) }
  claim identical(result.series, old series) and result.added == added_for(asked, result.series)

  // No molecule that was asked for is left out.
  claim every reference in asked { is_among(reference.groups, result.entries(), result.series) }

  var added = List<Distinct>(), repeats = List<Repeat>(), seen = Set<List<Int>>()
  for at, reference in asked {
    invariant added == added_for(asked[..at], series) and are_new(added, series)
    invariant seen.keys() == added.map(each => each.groups)

    groups = reference.groups
    if (series.representative_of(groups) else related_among(seen, groups, series))
        is some(listed_as) {
      repeats.push(Repeat { reference, listed_as })
    } else {
      seen.add(groups)
      added.push(Distinct { groups, stands_for: 1 })
    }
  }

  proof none_is_left_out(asked, series)
  Roster { series, added, repeats }
}

fn related_among(seen: Set<List<Int>>, groups: [Int], series: Arrangements) -> List<Int>? {
  claim (result is not none) == any other in seen { series.relates(groups, other) }

  for swap in series.symmetry.swaps {
    image = combine(groups, swap)
    if seen.has(image) { return image }
  }

  none
}

// Batches go by position. The series has one for each of its numbers, and then each added molecule
// has one.
pub fn Roster.end(self) -> Int { @series.full_count + @added.size }

// The entries whose positions are below this one.
pub spec fn Roster.before(self, position: Int) -> [Distinct] {
  if position <= @series.full_count { return @series.before(position) }
  @series.representatives() + @added.first_items(position - @series.full_count)
}

// Returns the next few entries from this position on, and where the next batch starts.
pub fn Roster.batch(self, from: Int) -> (List<Distinct>, Int) {
  require 0 <= from < @end()
  claim from < result.1 <= @end()
  claim @before(from) + result.0 == @before(result.1)
  claim @before(result.1).is_prefix_of(@entries())

  if from < @series.full_count { return @series.batch(from) }
  found = @added[from - @series.full_count..].first_items(batch_size)
  (copy found, from + found.size)
}

// No two entries are related by a symmetry, be they chosen or added.
pub proof fn no_duplicates(roster: Roster, i: Int, j: Int) {
  spec entries = roster.entries()

  require 0 <= i < j < entries.size

  claim roster.series.has(entries[i].groups) and roster.series.has(entries[j].groups)
  claim not roster.series.relates(entries[i].groups, entries[j].groups)
  claim not roster.series.relates(entries[j].groups, entries[i].groups)
  claim entries[i].groups != entries[j].groups

  if i < roster.series.representatives().size { arrangements.each_is_chosen(roster.series, i) }
  if j < roster.series.representatives().size { arrangements.each_is_chosen(roster.series, j) }
  arrangements.no_duplicates(roster.series, j, i)
  if roster.series.relates(entries[i].groups, entries[j].groups) {
    arrangements.relation_is_symmetric(roster.series, entries[i].groups, entries[j].groups)
  }
}

// The numbers that the entries stand for add up to the number chosen, and one for each that's
// added.
pub proof fn counts_add_up(roster: Roster) {
  claim roster.entries().sum(each => each.stands_for)
    == roster.series.chosen_count() + roster.added.size

  arrangements.counts_add_up(roster.series)
}

proof fn none_is_left_out(asked: [Reference], series: Arrangements) {
  require every reference in asked { series.has(reference.groups) }
  decreases asked.size
  claim every reference in asked {
    is_among(reference.groups, series.representatives() + added_for(asked, series), series)
  }

  if asked.last() is some(last) {
    none_is_left_out(asked[..asked.size - 1], series)
    symmetry.identity_moves_nothing(last.groups)
  }
}
