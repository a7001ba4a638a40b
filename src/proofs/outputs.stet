// Why the longest of a family's names can be told without listing them.
part of outputs

proof fn name_size_is_between(family: Family, chosen: [Int], least: Int, most: Int) {
  require chosen.size >= 1, every group in chosen { least <= family.group_name(group).size <= most }
  decreases chosen.size
  claim chosen.size * (least + 1) <= family.name_of(chosen).size + 1 <= chosen.size * (most + 1)

  if chosen.size > 1 {
    name_size_is_between(family, chosen[..chosen.size - 1], least, most)
  }
}

proof fn longest_name_is_listed(family: Family, all: Arrangements, longest: Int) {
  spec letters = family.group_name(longest).size
  spec size = all.symmetry.site_count * (letters + 1) - 1

  require 0 <= longest < all.group_count
  require every group in family.groups { group.name.size <= letters }

  claim every each in all.outputs() { family.name_of(each.groups).size <= size }
  claim any each in all.outputs() { family.name_of(each.groups).size == size }

  prove every at in 0..all.outputs().size {
    family.name_of(all.outputs()[at].groups).size <= size
  } by {
    arrangements.output_is_an_arrangement(all, at)
    name_size_is_between(family, all.outputs()[at].groups, 0, letters)
  }

  // No swap changes an arrangement with one group on every site, so that's always an output.
  everywhere = range_list(0, all.symmetry.site_count).map(_ => longest)
  arrangements.none_is_missing(all, everywhere)
  name_size_is_between(family, everywhere, letters, letters)
}
