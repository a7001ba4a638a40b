// Why each chosen arrangement is stood for by exactly one that's kept.
part of arrangements

proof fn distinct_members_are_counted(members: [Int], limit: Int) {
  require limit >= 0,
    members.all_distinct(member => member),
    every member in members { 0 <= member < limit }
  decreases members.size
  claim range_list(0, limit).count(number => members.has(number)) == members.size

  if members.last() is some(last) {
    earlier = members[..members.size - 1]
    distinct_members_are_counted(earlier, limit)
    count_differs_at(
      range_list(0, limit),
      last,
      number => members.has(number),
      number => earlier.has(number),
    )
  }
}

proof fn members_are_counted(members: [Int], repeated: [Int], limit: Int) {
  require limit >= 0, members.all_distinct(member => member)
  require every member in members { repeated.has(member) }
  require every member in repeated { members.has(member) and 0 <= member < limit }
  claim range_list(0, limit).count(number => repeated.has(number)) == members.size

  distinct_members_are_counted(members, limit)
}

pub proof fn relation_is_symmetric(series: Arrangements, a: [Int], b: [Int]) {
  require series.has(a), series.relates(a, b)
  claim series.has(b) and series.relates(b, a)

  swaps = series.symmetry.swaps
  symmetry.identity_moves_nothing(a)
  if swaps.first_where(swap => swapped(a, swap) == b) is some(there) {
    if swaps.first_where(swap => swapped(there, swap) == range_list(0, a.size)) is some(back) {
      symmetry.swaps_combine(a, there, back)
    }
  }
}

proof fn relation_is_transitive(series: Arrangements, a: [Int], b: [Int], c: [Int]) {
  require series.relates(a, b), series.relates(b, c)
  claim series.relates(a, c)

  swaps = series.symmetry.swaps
  if swaps.first_where(swap => swapped(a, swap) == b) is some(first) {
    if swaps.first_where(swap => swapped(b, swap) == c) is some(second) {
      symmetry.swaps_combine(a, first, second)
    }
  }
}

proof fn images_are_in_range(series: Arrangements, number: Int) {
  require number >= 0
  claim every image in series.images(number) { 0 <= image < series.full_count }

  prove every swap in series.symmetry.swaps {
    0 <= value_of(swapped(series.numbered(number), swap), series.group_count) < series.full_count
  } by {
    digits_read_back(swapped(series.numbered(number), swap), series.group_count)
  }
}

proof fn images_are_the_related(series: Arrangements, a: Int, b: Int) {
  require 0 <= a < series.full_count, 0 <= b < series.full_count
  claim series.images(a).has(b)
    == (series.is_chosen(b) and series.relates(series.numbered(a), series.numbered(b)))

  swaps = series.symmetry.swaps
  number_reads_back(b, series.symmetry.site_count, series.group_count)
  prove every swap in swaps {
    (value_of(swapped(series.numbered(a), swap), series.group_count) == b)
      == (swapped(series.numbered(a), swap) == series.numbered(b))
  } by {
    digits_read_back(swapped(series.numbered(a), swap), series.group_count)
  }
}

spec fn least(numbers: [Int]) -> Int {
  claim if numbers.size > 0 { numbers.has(result) }
  claim every number in numbers { result <= number }

  last = numbers.last() else return 0
  if numbers.size == 1 { last } else { min(least(numbers[..numbers.size - 1]), last) }
}

// The number of the arrangement that stands for this one. If it isn't chosen, that's past them all.
spec fn Arrangements.lowest(self, number: Int) -> Int {
  if @is_chosen(number) { least(@images(number)) } else { @full_count }
}

proof fn lowest_is_kept(series: Arrangements, number: Int) {
  require 0 <= number < series.full_count, series.is_chosen(number)
  claim 0 <= series.lowest(number) < series.full_count and series.keeps(series.lowest(number))
  claim series.relates(series.numbered(number), series.numbered(series.lowest(number)))

  lowest = series.lowest(number)
  symmetry.identity_moves_nothing(series.numbered(number))
  images_are_in_range(series, number)
  images_are_the_related(series, number, lowest)
  prove every image in series.images(lowest) { lowest <= image } by {
    images_are_the_related(series, lowest, image)
    images_are_the_related(series, number, image)
    relation_is_transitive(
      series,
      series.numbered(number),
      series.numbered(lowest),
      series.numbered(image),
    )
  }
}

proof fn only_one_is_kept(series: Arrangements, a: Int, b: Int) {
  require 0 <= a < series.full_count, 0 <= b < series.full_count, series.keeps(a), series.keeps(b)
  require series.relates(series.numbered(a), series.numbered(b))
  claim a == b

  relation_is_symmetric(series, series.numbered(a), series.numbered(b))
  images_are_the_related(series, a, b)
  images_are_the_related(series, b, a)
}

proof fn kept_are_unrelated(series: Arrangements, a: [Int], b: [Int]) {
  require series.has(a), series.keeps(value_of(a, series.group_count))
  require series.has(b), series.keeps(value_of(b, series.group_count))
  claim if series.relates(a, b) {
    value_of(a, series.group_count) == value_of(b, series.group_count)
  }

  digits_read_back(a, series.group_count)
  digits_read_back(b, series.group_count)
  if series.relates(a, b) {
    only_one_is_kept(series, value_of(a, series.group_count), value_of(b, series.group_count))
  }
}

proof fn list_covers(series: Arrangements, list: [Distinct], groups: [Int]) {
  require series.chooses(groups), series.are_listed(list, 0, series.full_count)
  claim any each in list { series.relates(groups, each.groups) }

  number = value_of(groups, series.group_count)
  digits_read_back(groups, series.group_count)
  lowest_is_kept(series, number)
  if list.first_where(each => series.number_of(each) == series.lowest(number)) is some(found) {
    digits_read_back(found.groups, series.group_count)
  }
}

// `lowest` is the lowest of the images, or past them all if there are none.
proof fn lowest_image_is_the_representative(series: Arrangements, number: Int, lowest: Int) {
  require 0 <= number < series.full_count, every image in series.images(number) { lowest <= image }
  require lowest == series.full_count or series.images(number).has(lowest)
  claim if lowest == series.full_count {
    every each in series.representatives() {
      not series.relates(series.numbered(number), each.groups)
    }
  } else {
    series.relates(series.numbered(number), series.numbered(lowest))
      and any each in series.representatives() { each.groups == series.numbered(lowest) }
  }

  images_are_in_range(series, number)
  listed_are_the_kept(series, series.full_count)
  if lowest == series.full_count {
    prove every each in series.representatives() {
      not series.relates(series.numbered(number), each.groups)
    } by {
      digits_read_back(each.groups, series.group_count)
      images_are_the_related(series, number, series.number_of(each))
    }
  } else {
    images_are_the_related(series, number, lowest)
    prove every image in series.images(lowest) { lowest <= image } by {
      images_are_the_related(series, lowest, image)
      images_are_the_related(series, number, image)
      relation_is_transitive(
        series,
        series.numbered(number),
        series.numbered(lowest),
        series.numbered(image),
      )
    }

    if series.representatives().first_where(each => series.number_of(each) == lowest)
        is some(found) {
      digits_read_back(found.groups, series.group_count)
    }
  }
}

// A kept arrangement stands for just those whose lowest image it is.
proof fn stands_for_its_own(series: Arrangements, number: Int, other: Int) {
  require 0 <= number < series.full_count, 0 <= other < series.full_count
  claim (series.lowest(other) == number)
    == (series.keeps(number) and series.images(number).has(other))

  lowest = series.lowest(other)
  if series.is_chosen(other) { lowest_is_kept(series, other) }
  images_are_the_related(series, number, other)
  if lowest == number {
    relation_is_symmetric(series, series.numbered(other), series.numbered(number))
  } else if series.keeps(number) and series.images(number).has(other) {
    relation_is_transitive(
      series,
      series.numbered(number),
      series.numbered(other),
      series.numbered(lowest),
    )
    only_one_is_kept(series, number, lowest)
  }
}

proof fn count_splits(size: Int, key: fn(Int) -> Int, limit: Int) {
  require size >= 0
  claim range_list(0, size).count(at => key(at) < limit)
    == range_list(0, size).count(at => key(at) < limit - 1)
      + range_list(0, size).count(at => key(at) == limit - 1)
}

proof fn weight_counts_lowest(series: Arrangements, number: Int) {
  require 0 <= number < series.full_count
  claim series.weight(number)
    == range_list(0, series.full_count).count(other => series.lowest(other) == number)

  numbers = range_list(0, series.full_count)
  prove every other in numbers {
    (series.lowest(other) == number) == (series.keeps(number) and series.images(number).has(other))
  } by {
    stands_for_its_own(series, number, other)
  }
}

proof fn weights_count_lowest(series: Arrangements, limit: Int) {
  require 0 <= limit <= series.full_count
  decreases limit
  claim range_list(0, limit).sum(number => series.weight(number))
    == range_list(0, series.full_count).count(other => series.lowest(other) < limit)

  if limit == 0 {
    every_lowest_is_in_range(series)
  } else {
    weights_count_lowest(series, limit - 1)
    weight_counts_lowest(series, limit - 1)
    count_splits(series.full_count, other => series.lowest(other), limit)
  }
}

proof fn every_lowest_is_in_range(series: Arrangements) {
  claim range_list(0, series.full_count).count(other => series.lowest(other) < 0) == 0
  claim range_list(0, series.full_count).count(other => series.lowest(other) < series.full_count)
    == series.chosen_count()

  prove every other in 0..series.full_count {
    0 <= series.lowest(other)
      and (series.lowest(other) < series.full_count) == series.is_chosen(other)
  } by {
    if series.is_chosen(other) { lowest_is_kept(series, other) }
  }
}

proof fn listed_are_the_kept(series: Arrangements, to: Int) {
  require 0 <= to <= series.full_count
  decreases to
  claim series.are_listed(series.listed(0, to), 0, to)
  claim series.listed(0, to).sum(each => each.stands_for)
    == range_list(0, to).sum(number => series.weight(number))

  if to > 0 {
    listed_are_the_kept(series, to - 1)
    number_reads_back(to - 1, series.symmetry.site_count, series.group_count)
  }
}

proof fn lists_join_up(series: Arrangements, middle: Int, to: Int) {
  require 0 <= middle <= to
  decreases to
  claim series.listed(0, middle) + series.listed(middle, to) == series.listed(0, to)

  if middle < to { lists_join_up(series, middle, to - 1) }
}

proof fn unchosen_are_not_listed(series: Arrangements, from: Int, middle: Int, to: Int) {
  require 0 <= from <= middle <= to, every number in middle..to { not series.is_chosen(number) }
  decreases to
  claim series.listed(from, to) == series.listed(from, middle)

  if middle < to { unchosen_are_not_listed(series, from, middle, to - 1) }
}
