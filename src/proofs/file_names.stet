// Why the search for a heavy arrangement tells whether a representative has a long name.
part of file_names

spec fn weighs_names(limit: Limit, family: Family, site_count: Int) -> Bool {
  every site in 0..site_count {
    every group in 0..family.groups.size {
      limit.weight(site, group) == family.group_name(group).size + 1
    }
  }
}

proof fn name_size_is_a_sum(family: Family, chosen: [Int]) {
  require chosen.size >= 1
  decreases chosen.size
  claim family.name_of(chosen).size + 1 == chosen.sum(group => family.group_name(group).size + 1)

  if chosen.size > 1 { name_size_is_a_sum(family, chosen[..chosen.size - 1]) }
}

proof fn total_is_a_sum(limit: Limit, family: Family, site: Int, chosen: [Int]) {
  require site >= 0, weighs_names(limit, family, site + chosen.size)
  require symmetry.fits(chosen, chosen.size, family.groups.size)
  decreases chosen.size
  claim limit.total(site, chosen) == chosen.sum(group => family.group_name(group).size + 1)
  claim limit.total(site, chosen) <= chosen.size * (Size.largest() + 1)

  if chosen.size > 0 { total_is_a_sum(limit, family, site + 1, chosen[1..]) }
}

proof fn name_is_weighed(limit: Limit, family: Family, series: Arrangements, chosen: [Int]) {
  require series.group_count == family.groups.size, series.has(chosen)
  require weighs_names(limit, family, series.symmetry.site_count)
  claim limit.total(0, chosen) == family.name_of(chosen).size + 1 <= Int.max_value()

  name_size_is_a_sum(family, chosen)
  total_is_a_sum(limit, family, 0, chosen)
}

// A swap only reorders a name, so an arrangement's representative has no shorter a one.
proof fn a_representative_is_as_long(family: Family, series: Arrangements, chosen: [Int]) {
  require series.chooses(chosen)
  claim any each in series.representatives() {
    family.name_of(each.groups).size >= family.name_of(chosen).size
  }

  arrangements.none_is_missing(series, chosen)
  prove every swap in series.symmetry.swaps {
    family.name_of(swapped(chosen, swap)).size >= family.name_of(chosen).size
  } by {
    name_size_is_a_sum(family, chosen)
    symmetry.swap_loses_nothing(
      series.symmetry,
      swap,
      chosen,
      group => family.group_name(group).size + 1,
    )
  }
}
