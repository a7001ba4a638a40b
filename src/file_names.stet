// The names of a whole family's files: none is too long for a disk, and no two are the same.
part proofs/file_names

import ./arrangements { Arrangements }
import ./families { Family }
import ./limits { Limit }
import ./mistakes { Mistake }
import ./outputs { path_for }
import ./rosters { Roster }
import ./symmetry { swapped }

const max_file_name_bytes = 255

// Whether a disk can hold each molecule's file name, be it written or set aside.
pub spec fn all_fit(family: Family, roster: Roster, extension: [u8]) -> Bool {
  every each in roster.entries() {
    path_for(family.name_of(each.groups), extension, false).size <= "inputs/".size + 255
      and path_for(family.name_of(each.groups), extension, true).size <= "set-aside/".size + 255
  }
}

pub fn refuse_long_names(family: Family, roster: Roster, extension: Str) {
  proved require roster.series.group_count == family.groups.size
  claim succeeds == all_fit(family, roster, extension)

  // The longer extension counts, and so does its dot.
  ending = 1 + max(extension.size, "xyz".size)
  var worst = chosen_or_added_longer_than(max_file_name_bytes - ending, family, roster) else return
  while chosen_or_added_longer_than(family.molecule_name(worst).size, family, roster)
      is some(longer) {
    worst = longer
  }

  group = worst.max_by(each => family.groups[each].name.size) else panic("a family has a site")
  count = worst.count(each => each == group)
  place = if count == worst.size { "every site" } else { count.with_noun("site", "sites") }
  size = family.molecule_name(worst).size + ending
  fail Mistake(
    "with this group on {place}, a file's name would be {size} bytes, "
      + "and the limit is {max_file_name_bytes}; shorten the groups' names"
  ).on_line(family.groups[group].line)
}

// Returns a chosen or added arrangement whose name has more bytes than this.
fn chosen_or_added_longer_than(bytes: Int, family: Family, roster: Roster) -> List<Int>? {
  proved require roster.series.group_count == family.groups.size
  claim (result is none)
    == every each in roster.entries() { family.name_of(each.groups).size <= bytes }

  if chosen_longer_than(bytes, family, roster.series) is some(chosen) {
    proof a_representative_is_as_long(family, roster.series, chosen)
    return chosen
  }

  roster.added.first_where(each => family.molecule_name(each.groups).size > bytes)?.groups
}

// Returns the first chosen arrangement whose name has more bytes than this.
fn chosen_longer_than(bytes: Int, family: Family, series: Arrangements) -> List<Int>? {
  proved require series.group_count == family.groups.size
  claim if result is some(groups) {
    series.chooses(groups) and family.name_of(groups).size > bytes
  } else {
    every each in series.representatives() { family.name_of(each.groups).size <= bytes }
  }

  // Each group weighs its name and a dash, which is one dash too many.
  sizes = family.groups.map(group => Size(group.name.size + 1))
  is_longer = Limit(bytes + 2, Int.max_value(), List.filled(series.symmetry.site_count, sizes))
  prove weighs_names(is_longer, family, series.symmetry.site_count)
  prove every at in 0..series.representatives().size {
    limits.meets(series.representatives()[at].groups, [is_longer])
      == (family.name_of(series.representatives()[at].groups).size > bytes)
  } by {
    arrangements.each_is_chosen(series, at)
    name_is_weighed(is_longer, family, series, series.representatives()[at].groups)
  }

  series.first_meeting(is_longer)
}

// Two of a family's outputs never share a file, even on a disk that ignores case.
pub proof fn paths_differ(family: Family, roster: Roster, extension: Str, i: Int, j: Int) {
  require roster.series.group_count == family.groups.size

  spec list = roster.entries()

  require 0 <= i < j < list.size

  claim every first_is_set_aside: Bool {
    every second_is_set_aside: Bool {
      not path_for(family.name_of(list[i].groups), extension, first_is_set_aside)
        .equals_no_case_ascii(
          path_for(family.name_of(list[j].groups), extension, second_is_set_aside)
        )
    }
  }

  rosters.no_duplicates(roster, i, j)
  families.names_differ(family, list[i].groups, list[j].groups)
}
