// Why each chosen arrangement is stood for by exactly one that's kept.
part of arrangements

proof fn distinct_members_are_counted(members: [Int], limit: Int) {
  require limit >= 0,
    members.all_distinct(member => member),
    every member in members { 0 <= member < limit }
  decreases members.size
  claim range_list(0, limit).count(number => members.has(number)) == members.size

  if members.last() is some(last) {
    earlier = members[..members.size - 1]
    distinct_members_are_counted(earlier, limit)
    count_differs_at(
      range_list(0, limit),
      last,
      number => members.has(number),
      number => earlier.has(number),
    )
  }
}

proof fn members_are_counted(members: [Int], repeated: [Int], limit: Int) {
  require limit >= 0, members.all_distinct(member => member)
  require every member in members { repeated.has(member) }
  require every member in repeated { members.has(member) and 0 <= member < limit }
  claim range_list(0, limit).count(number => repeated.has(number)) == members.size

  distinct_members_are_counted(members, limit)
}

pub proof fn relation_is_symmetric(all: Arrangements, a: [Int], b: [Int]) {
  require all.has(a), all.relates(a, b)
  claim all.has(b) and all.relates(b, a)

  swaps = all.symmetry.swaps
  symmetry.identity_moves_nothing(a)
  if swaps.first_where(swap => swapped(a, swap) == b) is some(there) {
    if swaps.first_where(swap => swapped(there, swap) == range_list(0, a.size)) is some(back) {
      symmetry.swaps_combine(a, there, back)
    }
  }
}

proof fn relation_is_transitive(all: Arrangements, a: [Int], b: [Int], c: [Int]) {
  require all.relates(a, b), all.relates(b, c)
  claim all.relates(a, c)

  swaps = all.symmetry.swaps
  if swaps.first_where(swap => swapped(a, swap) == b) is some(first) {
    if swaps.first_where(swap => swapped(b, swap) == c) is some(second) {
      symmetry.swaps_combine(a, first, second)
    }
  }
}

proof fn images_are_in_range(all: Arrangements, number: Int) {
  require number >= 0
  claim every image in all.images(number) { 0 <= image < all.full_count }

  prove every swap in all.symmetry.swaps {
    0 <= value_of(swapped(all.numbered(number), swap), all.group_count) < all.full_count
  } by {
    digits_read_back(swapped(all.numbered(number), swap), all.group_count)
  }
}

proof fn images_are_the_related(all: Arrangements, a: Int, b: Int) {
  require 0 <= a < all.full_count, 0 <= b < all.full_count
  claim all.images(a).has(b) == (all.is_chosen(b) and all.relates(all.numbered(a), all.numbered(b)))

  swaps = all.symmetry.swaps
  number_reads_back(b, all.symmetry.site_count, all.group_count)
  prove every swap in swaps {
    (value_of(swapped(all.numbered(a), swap), all.group_count) == b)
      == (swapped(all.numbered(a), swap) == all.numbered(b))
  } by {
    digits_read_back(swapped(all.numbered(a), swap), all.group_count)
  }
}

spec fn least(numbers: [Int]) -> Int {
  claim if numbers.size > 0 { numbers.has(result) }
  claim every number in numbers { result <= number }

  last = numbers.last() else return 0
  if numbers.size == 1 { last } else { min(least(numbers[..numbers.size - 1]), last) }
}

// The number of the arrangement that stands for this one. If it isn't chosen, that's past them all.
spec fn Arrangements.lowest(self, number: Int) -> Int {
  if @is_chosen(number) { least(@images(number)) } else { @full_count }
}

proof fn lowest_is_kept(all: Arrangements, number: Int) {
  require 0 <= number < all.full_count, all.is_chosen(number)
  claim 0 <= all.lowest(number) < all.full_count and all.keeps(all.lowest(number))
  claim all.relates(all.numbered(number), all.numbered(all.lowest(number)))

  lowest = all.lowest(number)
  symmetry.identity_moves_nothing(all.numbered(number))
  images_are_in_range(all, number)
  images_are_the_related(all, number, lowest)
  prove every image in all.images(lowest) { lowest <= image } by {
    images_are_the_related(all, lowest, image)
    images_are_the_related(all, number, image)
    relation_is_transitive(all, all.numbered(number), all.numbered(lowest), all.numbered(image))
  }
}

proof fn only_one_is_kept(all: Arrangements, a: Int, b: Int) {
  require 0 <= a < all.full_count, 0 <= b < all.full_count, all.keeps(a), all.keeps(b)
  require all.relates(all.numbered(a), all.numbered(b))
  claim a == b

  relation_is_symmetric(all, all.numbered(a), all.numbered(b))
  images_are_the_related(all, a, b)
  images_are_the_related(all, b, a)
}

proof fn kept_are_unrelated(all: Arrangements, a: [Int], b: [Int]) {
  require all.has(a), all.keeps(value_of(a, all.group_count))
  require all.has(b), all.keeps(value_of(b, all.group_count))
  claim if all.relates(a, b) { value_of(a, all.group_count) == value_of(b, all.group_count) }

  digits_read_back(a, all.group_count)
  digits_read_back(b, all.group_count)
  if all.relates(a, b) {
    only_one_is_kept(all, value_of(a, all.group_count), value_of(b, all.group_count))
  }
}

proof fn list_covers(all: Arrangements, list: [Distinct], groups: [Int]) {
  require all.chooses(groups), all.are_listed(list, 0, all.full_count)
  claim any each in list { all.relates(groups, each.groups) }

  number = value_of(groups, all.group_count)
  digits_read_back(groups, all.group_count)
  lowest_is_kept(all, number)
  if list.first_where(each => all.number_of(each) == all.lowest(number)) is some(found) {
    digits_read_back(found.groups, all.group_count)
  }
}

// `lowest` is the lowest of the images, or past them all if there are none.
proof fn lowest_image_is_the_output(all: Arrangements, number: Int, lowest: Int) {
  require 0 <= number < all.full_count, every image in all.images(number) { lowest <= image }
  require lowest == all.full_count or all.images(number).has(lowest)
  claim if lowest == all.full_count {
    every each in all.outputs() { not all.relates(all.numbered(number), each.groups) }
  } else {
    all.relates(all.numbered(number), all.numbered(lowest))
      and any each in all.outputs() { each.groups == all.numbered(lowest) }
  }

  images_are_in_range(all, number)
  listed_are_the_kept(all, all.full_count)
  if lowest == all.full_count {
    prove every each in all.outputs() { not all.relates(all.numbered(number), each.groups) } by {
      digits_read_back(each.groups, all.group_count)
      images_are_the_related(all, number, all.number_of(each))
    }
  } else {
    images_are_the_related(all, number, lowest)
    prove every image in all.images(lowest) { lowest <= image } by {
      images_are_the_related(all, lowest, image)
      images_are_the_related(all, number, image)
      relation_is_transitive(all, all.numbered(number), all.numbered(lowest), all.numbered(image))
    }

    if all.outputs().first_where(each => all.number_of(each) == lowest) is some(found) {
      digits_read_back(found.groups, all.group_count)
    }
  }
}

// A kept arrangement stands for just those whose lowest image it is.
proof fn stands_for_its_own(all: Arrangements, number: Int, other: Int) {
  require 0 <= number < all.full_count, 0 <= other < all.full_count
  claim (all.lowest(other) == number) == (all.keeps(number) and all.images(number).has(other))

  lowest = all.lowest(other)
  if all.is_chosen(other) { lowest_is_kept(all, other) }
  images_are_the_related(all, number, other)
  if lowest == number {
    relation_is_symmetric(all, all.numbered(other), all.numbered(number))
  } else if all.keeps(number) and all.images(number).has(other) {
    relation_is_transitive(all, all.numbered(number), all.numbered(other), all.numbered(lowest))
    only_one_is_kept(all, number, lowest)
  }
}

proof fn count_splits(size: Int, key: fn(Int) -> Int, limit: Int) {
  require size >= 0
  claim range_list(0, size).count(at => key(at) < limit)
    == range_list(0, size).count(at => key(at) < limit - 1)
      + range_list(0, size).count(at => key(at) == limit - 1)
}

proof fn weight_counts_lowest(all: Arrangements, number: Int) {
  require 0 <= number < all.full_count
  claim all.weight(number)
    == range_list(0, all.full_count).count(other => all.lowest(other) == number)

  numbers = range_list(0, all.full_count)
  prove every other in numbers {
    (all.lowest(other) == number) == (all.keeps(number) and all.images(number).has(other))
  } by {
    stands_for_its_own(all, number, other)
  }
}

proof fn weights_count_lowest(all: Arrangements, limit: Int) {
  require 0 <= limit <= all.full_count
  decreases limit
  claim range_list(0, limit).sum(number => all.weight(number))
    == range_list(0, all.full_count).count(other => all.lowest(other) < limit)

  if limit == 0 {
    every_lowest_is_in_range(all)
  } else {
    weights_count_lowest(all, limit - 1)
    weight_counts_lowest(all, limit - 1)
    count_splits(all.full_count, other => all.lowest(other), limit)
  }
}

proof fn every_lowest_is_in_range(all: Arrangements) {
  claim range_list(0, all.full_count).count(other => all.lowest(other) < 0) == 0
  claim range_list(0, all.full_count).count(other => all.lowest(other) < all.full_count)
    == all.chosen_count()

  prove every other in 0..all.full_count {
    0 <= all.lowest(other) and (all.lowest(other) < all.full_count) == all.is_chosen(other)
  } by {
    if all.is_chosen(other) { lowest_is_kept(all, other) }
  }
}

proof fn listed_are_the_kept(all: Arrangements, to: Int) {
  require 0 <= to <= all.full_count
  decreases to
  claim all.are_listed(all.listed(0, to), 0, to)
  claim all.listed(0, to).sum(each => each.stands_for)
    == range_list(0, to).sum(number => all.weight(number))

  if to > 0 {
    listed_are_the_kept(all, to - 1)
    number_reads_back(to - 1, all.symmetry.site_count, all.group_count)
  }
}

proof fn lists_join_up(all: Arrangements, middle: Int, to: Int) {
  require 0 <= middle <= to
  decreases to
  claim all.listed(0, middle) + all.listed(middle, to) == all.listed(0, to)

  if middle < to { lists_join_up(all, middle, to - 1) }
}

proof fn unchosen_are_not_listed(all: Arrangements, from: Int, middle: Int, to: Int) {
  require 0 <= from <= middle <= to, every number in middle..to { not all.is_chosen(number) }
  decreases to
  claim all.listed(from, to) == all.listed(from, middle)

  if middle < to { unchosen_are_not_listed(all, from, middle, to - 1) }
}
