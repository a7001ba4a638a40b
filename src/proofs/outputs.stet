// Why the search for a heavy arrangement tells whether an output has a long name.
part of outputs

spec fn weighs_names(limit: Limit, family: Family, site_count: Int) -> Bool {
  every site in 0..site_count {
    every group in 0..family.groups.size {
      limit.weight(site, group) == family.group_name(group).size + 1
    }
  }
}

proof fn name_size_is_a_sum(family: Family, chosen: [Int]) {
  require chosen.size >= 1
  decreases chosen.size
  claim family.name_of(chosen).size + 1 == chosen.sum(group => family.group_name(group).size + 1)

  if chosen.size > 1 { name_size_is_a_sum(family, chosen[..chosen.size - 1]) }
}

proof fn total_is_a_sum(limit: Limit, family: Family, site: Int, chosen: [Int]) {
  require site >= 0, weighs_names(limit, family, site + chosen.size)
  require symmetry.fits(chosen, chosen.size, family.groups.size)
  decreases chosen.size
  claim limit.total(site, chosen) == chosen.sum(group => family.group_name(group).size + 1)
  claim limit.total(site, chosen) <= chosen.size * (Size.largest() + 1)

  if chosen.size > 0 { total_is_a_sum(limit, family, site + 1, chosen[1..]) }
}

proof fn name_is_weighed(limit: Limit, family: Family, all: Arrangements, chosen: [Int]) {
  require all.group_count == family.groups.size, all.has(chosen)
  require weighs_names(limit, family, all.symmetry.site_count)
  claim limit.total(0, chosen) == family.name_of(chosen).size + 1 <= Int.max_value()

  name_size_is_a_sum(family, chosen)
  total_is_a_sum(limit, family, 0, chosen)
}

// A swap only reorders a name, so the output that stands for an arrangement has no shorter a one.
proof fn an_output_is_as_long(family: Family, all: Arrangements, chosen: [Int]) {
  require all.chooses(chosen)
  claim any each in all.outputs() {
    family.name_of(each.groups).size >= family.name_of(chosen).size
  }

  arrangements.none_is_missing(all, chosen)
  prove every swap in all.symmetry.swaps {
    family.name_of(swapped(chosen, swap)).size >= family.name_of(chosen).size
  } by {
    name_size_is_a_sum(family, chosen)
    symmetry.swap_loses_nothing(
      all.symmetry,
      swap,
      chosen,
      group => family.group_name(group).size + 1,
    )
  }
}
