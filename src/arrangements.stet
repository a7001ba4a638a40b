// The arrangements of groups on sites, and which of them are distinct.
//
// An arrangement is the group at each site. Read as digits, those give it a number. It's chosen if
// it meets every limit. Of the chosen arrangements that the symmetry relates, the one with the
// lowest number is kept as their representative. That can be told from the arrangement alone, so no
// memory of the others is needed.
part proofs/arrangements

import ./limits { Limit, meets, meets_all, meets_after_swap }
import ./numbering { digits, digits_of, digits_read_back, number_reads_back, value_of }
import ./limit_search { Search }
import ./symmetry { Symmetry, fits, swapped }

pub const batch_size = 1024

// The series that the limits choose. A Roster has this, and also the molecules that are added.
pub type Arrangements {
  pub readonly symmetry: Symmetry,
  pub readonly group_count: Int,
  pub readonly full_count: Int,  // chosen or not
  pub readonly limits: List<Limit>,
}
  claim @group_count >= 1 and @full_count == @group_count.power(@symmetry.site_count)

// An arrangement that's kept, and how many it stands for, including itself.
pub data Distinct { groups: List<Int>, stands_for: Int }

// How many molecules are listed, and how many arrangements they stand for.
pub data Totals { distinct: Int = 0, stand_for: Int = 0 }

pub spec fn Totals.are_of(self, list: [Distinct]) -> Bool {
  @distinct == list.size and @stand_for == list.sum(each => each.stands_for)
}

pub fn Totals.add(edit self, list: [Distinct]) {
  @distinct += list.size
  @stand_for += list.sum(each => each.stands_for)
}

// Returns none if the full count doesn't fit in an Int.
pub fn Arrangements.of(
  take site_symmetry: Symmetry,
  group_count: Int,
  take given: List<Limit> = [],
) -> Arrangements? {
  require group_count >= 1
  claim if result is some(made) {
    made.group_count == group_count
      and identical(made.symmetry, old site_symmetry)
      and made.limits == old given
  }

  full_count = try group_count.checked_pow(site_symmetry.site_count)
  Arrangements { symmetry: site_symmetry, group_count, full_count, limits: given }
}

pub spec fn Arrangements.has(self, groups: [Int]) -> Bool {
  fits(groups, @symmetry.site_count, @group_count)
}

pub spec fn Arrangements.chooses(self, groups: [Int]) -> Bool {
  @has(groups) and meets(groups, @limits)
}

pub spec fn Arrangements.relates(self, from: [Int], to: [Int]) -> Bool {
  any swap in @symmetry.swaps { swapped(from, swap) == to }
}

spec fn Arrangements.numbered(self, number: Int) -> [Int] {
  digits_of(number, @symmetry.site_count, @group_count)
}

spec fn Arrangements.is_chosen(self, number: Int) -> Bool { meets(@numbered(number), @limits) }

pub spec fn Arrangements.chosen_count(self) -> Int {
  range_list(0, @full_count).count(number => @is_chosen(number))
}

// The numbers of the chosen arrangements that the swaps turn this one into, with repeats.
spec fn Arrangements.images(self, number: Int) -> [Int] {
  @symmetry.swaps
    .filter(swap => meets(swapped(@numbered(number), swap), @limits))
    .map(swap => value_of(swapped(@numbered(number), swap), @group_count))
}

spec fn Arrangements.keeps(self, number: Int) -> Bool {
  @is_chosen(number) and every image in @images(number) { number <= image }
}

// How many arrangements this one stands for, which is 0 if it isn't kept.
spec fn Arrangements.weight(self, number: Int) -> Int {
  if not @keeps(number) { return 0 }
  range_list(0, @full_count).count(other => @images(number).has(other))
}

// The arrangements that are kept, of those whose numbers are in `from..to`.
spec fn Arrangements.listed(self, from: Int, to: Int) -> [Distinct] {
  decreases to - from

  if to <= from or to <= 0 { return [] }
  earlier = @listed(from, to - 1)
  if not @keeps(to - 1) { return earlier }
  earlier + [Distinct { groups: @numbered(to - 1), stands_for: @weight(to - 1) }]
}

// All that the limits give for this family.
pub spec fn Arrangements.representatives(self) -> [Distinct] { @listed(0, @full_count) }

fn number_after_swap(groups: [Int], swap: [Int], base: Int) -> Int {
  claim result == value_of(swapped(groups, swap), base)

  var number = 0
  for source in swap { number = number * base + groups[source] }

  number
}

// Returns this chosen arrangement, or none if it's a duplicate of an earlier one.
fn Arrangements.kept(self, number: Int, groups: [Int]) -> Distinct? {
  require 0 <= number < @full_count
  proved require groups == @numbered(number) and @is_chosen(number)
  claim (result is not none) == @keeps(number)
  claim if result is some(found) {
    found.groups == @numbered(number) and found.stands_for == @weight(number)
  }

  var images = Set<Int>()
  for at, swap in @symmetry.swaps {
    invariant every done in @symmetry.swaps[..at] {
      if meets(swapped(groups, done), @limits) {
        images.has(value_of(swapped(groups, done), @group_count))
          and number <= value_of(swapped(groups, done), @group_count)
      }
    }

    if not meets_after_swap(groups, swap, @limits) { continue }
    image = number_after_swap(groups, swap, @group_count)
    if image < number { return none }
    images.add(image)
  }

  proof images_are_in_range(self, number)
  proof members_are_counted(images.keys(), @images(number), @full_count)
  Distinct { groups, stands_for: images.size }
}

// The representatives whose numbers are below this one.
pub spec fn Arrangements.before(self, number: Int) -> [Distinct] { @listed(0, number) }

// The distinct arrangements are found a few at a time, so that any family fits in memory. Returns
// the next few from this number on, and the number that the next batch starts from.
pub fn Arrangements.batch(self, from: Int) -> (List<Distinct>, Int) {
  require 0 <= from < @full_count
  claim from < result.1 <= @full_count
  claim @before(from) + result.0 == @before(result.1)
  claim @before(result.1).is_prefix_of(@representatives())

  var found = List<Distinct>(), number = from, groups = List.filled(@symmetry.site_count, 0)
  var finder = Search(@symmetry.site_count, @group_count, @limits)
  for step in 0..batch_size {
    invariant from <= number <= @full_count and found == @listed(from, number)
    invariant step == 0 or from < number

    if number == @full_count { break }
    numbering.write_digits(edit groups, number, @group_count)
    if meets_all(groups, @limits) {
      if @kept(number, groups) is some(arrangement) { found.push(arrangement) }
      number += 1
    } else {
      next = finder.first(number) else @full_count
      proof unchosen_are_not_listed(self, from, number, next)
      number = next
    }
  }

  proof lists_join_up(self, number, @full_count)
  (found, number)
}

pub fn Arrangements.chooses_any(self) -> Bool {
  claim result == (@representatives().size > 0)

  var finder = Search(@symmetry.site_count, @group_count, @limits)
  first = finder.first(0)
  proof unchosen_are_not_listed(self, 0, 0, first else @full_count)
  if first is some(number) {
    proof none_is_missing(self, @numbered(number))
  }

  first is not none
}

// Returns the first chosen arrangement that meets one more limit.
pub fn Arrangements.first_meeting(self, extra: Limit) -> List<Int>? {
  claim if result is some(groups) {
    @chooses(groups) and meets(groups, [extra])
  } else {
    every each in @representatives() { not meets(each.groups, [extra]) }
  }

  var finder = Search(@symmetry.site_count, @group_count, @limits + [extra])
  first = finder.first(0)
  prove every at in 0..@representatives().size {
    if first is none { not meets(@representatives()[at].groups, [extra]) }
  } by {
    each_is_chosen(self, at)
    digits_read_back(@representatives()[at].groups, @group_count)
  }

  digits(try first, @symmetry.site_count, @group_count)
}

// Returns the groups of the representative that's related to this arrangement, which needn't be
// chosen.
pub fn Arrangements.representative_of(self, groups: [Int]) -> List<Int>? {
  proved require @has(groups)
  claim if result is some(found) {
    @relates(groups, found) and any each in @representatives() { each.groups == found }
  } else {
    every each in @representatives() { not @relates(groups, each.groups) }
  }

  spec number = value_of(groups, @group_count)
  proof digits_read_back(groups, @group_count)
  proof images_are_in_range(self, number)
  var lowest = @full_count
  for at, swap in @symmetry.swaps {
    invariant lowest == @full_count or @images(number).has(lowest)
    invariant every done in @symmetry.swaps[..at] {
      if meets(swapped(groups, done), @limits) {
        lowest <= value_of(swapped(groups, done), @group_count)
      }
    }

    if meets_after_swap(groups, swap, @limits) {
      lowest = min(lowest, number_after_swap(groups, swap, @group_count))
    }
  }

  proof lowest_image_is_the_representative(self, number, lowest)
  if lowest == @full_count { return none }
  digits(lowest, @symmetry.site_count, @group_count)
}

spec fn Arrangements.number_of(self, arrangement: Distinct) -> Int {
  value_of(arrangement.groups, @group_count)
}

// Whether the list has just the arrangements in `from..to` that are kept, in order.
spec fn Arrangements.are_listed(self, list: [Distinct], from: Int, to: Int) -> Bool {
  (every each in list {
    @has(each.groups)
      and from <= @number_of(each) < to
      and @keeps(@number_of(each))
      and each.stands_for == @weight(@number_of(each))
  })
    and (every j in 0..list.size {
      every i in 0..j { @number_of(list[i]) < @number_of(list[j]) }
    })
    and every number in from..to {
      if @keeps(number) {
        any each in list { @number_of(each) == number }
      }
    }
}

// Every representative meets every limit.
pub proof fn each_is_chosen(series: Arrangements, at: Int) {
  require 0 <= at < series.representatives().size
  claim series.chooses(series.representatives()[at].groups)

  listed_are_the_kept(series, series.full_count)
  digits_read_back(series.representatives()[at].groups, series.group_count)
}

// No chosen arrangement that's related to a representative comes before it.
pub proof fn each_is_first(series: Arrangements, at: Int, groups: [Int]) {
  spec representatives = series.representatives()

  require 0 <= at < representatives.size,
    series.chooses(groups),
    series.relates(representatives[at].groups, groups)

  claim value_of(representatives[at].groups, series.group_count)
    <= value_of(groups, series.group_count)

  listed_are_the_kept(series, series.full_count)
  digits_read_back(representatives[at].groups, series.group_count)
  digits_read_back(groups, series.group_count)
  images_are_the_related(
    series,
    series.number_of(representatives[at]),
    value_of(groups, series.group_count),
  )
}

// No two representatives are related by a symmetry.
pub proof fn no_duplicates(series: Arrangements, i: Int, j: Int) {
  spec representatives = series.representatives()
  claim if 0 <= i < representatives.size and 0 <= j < representatives.size and i != j {
    not series.relates(representatives[i].groups, representatives[j].groups)
  }

  listed_are_the_kept(series, series.full_count)
  if 0 <= i < representatives.size and 0 <= j < representatives.size {
    kept_are_unrelated(series, representatives[i].groups, representatives[j].groups)
  }
}

// Every chosen arrangement is related to a representative.
pub proof fn none_is_missing(series: Arrangements, groups: [Int]) {
  require series.chooses(groups)
  claim any each in series.representatives() { series.relates(groups, each.groups) }

  listed_are_the_kept(series, series.full_count)
  list_covers(series, series.representatives(), groups)
}

// A representative's count is the number of chosen arrangements that are related to it.
pub proof fn each_count_is_right(series: Arrangements, at: Int) {
  spec representatives = series.representatives()

  require 0 <= at < representatives.size

  claim representatives[at].stands_for == range_list(0, series.full_count).count(
    other => series.is_chosen(other)
      and series.relates(representatives[at].groups, series.numbered(other))
  )

  number = series.number_of(representatives[at])
  listed_are_the_kept(series, series.full_count)
  digits_read_back(representatives[at].groups, series.group_count)
  prove every other in range_list(0, series.full_count) {
    series.images(number).has(other)
      == (series.is_chosen(other)
        and series.relates(representatives[at].groups, series.numbered(other)))
  } by {
    images_are_the_related(series, number, other)
  }
}

// The representatives' counts add up to the number chosen, which with no limits is all.
pub proof fn counts_add_up(series: Arrangements) {
  claim series.representatives().sum(each => each.stands_for) == series.chosen_count()
  claim if series.limits.is_empty() {
    series.chosen_count() == series.group_count.power(series.symmetry.site_count)
  }

  listed_are_the_kept(series, series.full_count)
  weights_count_lowest(series, series.full_count)
  every_lowest_is_in_range(series)
}
