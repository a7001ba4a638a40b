// What's written for one molecule: its file, and its row of the catalog.
part proofs/outputs

import ./arrangements { Arrangements, Distinct }
import ./atoms
import ./crowding { Clash }
import ./families { Family }
import ./limits { Limit }
import ./mistakes { Mistake }
import ./molecules { Molecule }
import ./rosters { Roster }
import ./symmetry { swapped }
import ./templates { Template }

const max_file_name_bytes = 255

pub type Contents = input(List<u8>) | set_aside(xyz: Text, reason: Text)

// An XYZ file has the number of atoms, a title, and then a line for each atom.
pub spec fn xyz_for(name: [u8], reason: [u8], molecule: Molecule) -> [u8] {
  signed_decimal(molecule.members.size)
    + "\n"
    + name
    + ": "
    + reason
    + "\n"
    + molecule.lines().join("\n")
    + "\n"
}

pub fn contents(family: Family, template: Template, name: Str, molecule: Molecule) -> Contents {
  // A crowded molecule never gets a calculation input, and every other one does.
  claim (result is :input(_)) == (molecule.clash is none)
  claim if result is :input(filled) { filled == template.input_for(name, molecule) }
  claim if result is :set_aside(xyz, reason) {
    reason != "" and xyz == xyz_for(name, reason, molecule)
  }

  clash = molecule.clash else return :input(template.fill(name, molecule))
  reason = describe_clash(family, molecule, clash)
  lines = molecule.lines().join("\n")
  :set_aside(xyz: "{molecule.members.size}\n{name}: {reason}\n{lines}\n", reason: reason)
}

fn describe_clash(family: Family, molecule: Molecule, clash: Clash) -> Text {
  pair =
    [clash.first, clash.second].map(index => describe_atom(family, molecule, index)).join(" and ")
  "{pair} are {clash.distance.to_fixed(3)} A apart but need {clash.limit.to_fixed(3)}"
}

fn describe_atom(family: Family, molecule: Molecule, index: Int) -> Text {
  label = atoms.label(molecule.atoms(), index)
  site = molecule.members[index].site else return "{label} (skeleton)"
  "{label} (site {family.sites[site].name})"
}

pub data Output { path: Text, bytes: List<u8>, is_set_aside: Bool, row: List<Text> }

pub fn catalog_header(family: Family) -> List<Text> {
  spec after_sites = 1 + family.sites.size
  claim result.size == after_sites + 7 and result[0] == "name"
  claim every at, site in family.sites { result[1 + at] == "site_" + site.name }
  claim result[after_sites..]
    == ["stands_for", "formula", "charge", "multiplicity", "twists", "file", "too_close"]

  var header: List<Text> = ["name"]
  for site in family.sites { header.push("site_{site.name}") }
  header + ["stands_for", "formula", "charge", "multiplicity", "twists", "file", "too_close"]
}

pub spec fn path_for(name: [u8], extension: [u8], is_set_aside: Bool) -> [u8] {
  if is_set_aside { "set-aside/" + name + ".xyz" } else { "inputs/" + name + "." + extension }
}

// Whether a disk can hold each molecule's file name, be it written or set aside.
pub spec fn file_names_fit(family: Family, roster: Roster, extension: [u8]) -> Bool {
  every each in roster.entries() {
    path_for(family.name_of(each.groups), extension, false).size <= "inputs/".size + 255
      and path_for(family.name_of(each.groups), extension, true).size <= "set-aside/".size + 255
  }
}

pub fn refuse_long_names(family: Family, roster: Roster, extension: Str) {
  proved require roster.series.group_count == family.groups.size
  claim succeeds == file_names_fit(family, roster, extension)

  // The longer extension counts, and so does its dot.
  ending = 1 + max(extension.size, "xyz".size)
  var worst = chosen_or_added_longer_than(max_file_name_bytes - ending, family, roster) else return
  while chosen_or_added_longer_than(family.molecule_name(worst).size, family, roster)
      is some(longer) {
    worst = longer
  }

  group = worst.max_by(each => family.groups[each].name.size) else panic("a family has a site")
  count = worst.count(each => each == group)
  place = if count == worst.size { "every site" } else { count.with_noun("site", "sites") }
  size = family.molecule_name(worst).size + ending
  fail Mistake(
    "with this group on {place}, a file's name would be {size} bytes, "
      + "and the limit is {max_file_name_bytes}; shorten the groups' names"
  ).on_line(family.groups[group].line)
}

// Returns a chosen or added arrangement whose name has more bytes than this.
fn chosen_or_added_longer_than(bytes: Int, family: Family, roster: Roster) -> List<Int>? {
  proved require roster.series.group_count == family.groups.size
  claim (result is none)
    == every each in roster.entries() { family.name_of(each.groups).size <= bytes }

  if chosen_longer_than(bytes, family, roster.series) is some(chosen) {
    proof a_representative_is_as_long(family, roster.series, chosen)
    return chosen
  }

  roster.added.first_where(each => family.molecule_name(each.groups).size > bytes)?.groups
}

// Returns the first chosen arrangement whose name has more bytes than this.
fn chosen_longer_than(bytes: Int, family: Family, series: Arrangements) -> List<Int>? {
  proved require series.group_count == family.groups.size
  claim if result is some(groups) {
    series.chooses(groups) and family.name_of(groups).size > bytes
  } else {
    every each in series.representatives() { family.name_of(each.groups).size <= bytes }
  }

  // Each group weighs its name and a dash, which is one dash too many.
  sizes = family.groups.map(group => Size(group.name.size + 1))
  is_longer = Limit(bytes + 2, Int.max_value(), List.filled(series.symmetry.site_count, sizes))
  prove weighs_names(is_longer, family, series.symmetry.site_count)
  prove every at in 0..series.representatives().size {
    limits.meets(series.representatives()[at].groups, [is_longer])
      == (family.name_of(series.representatives()[at].groups).size > bytes)
  } by {
    arrangements.each_is_chosen(series, at)
    name_is_weighed(is_longer, family, series, series.representatives()[at].groups)
  }

  series.first_meeting(is_longer)
}

// `extension` is for a calculation input's name.
pub fn Output.new(
  family: Family,
  template: Template,
  extension: Str,
  arrangement: Distinct,
) -> Output {
  spec own_name = family.name_of(arrangement.groups)
  spec built = molecules.build(family, arrangement.groups)
  spec after_sites = 1 + family.sites.size
  claim result.is_set_aside == (built.clash is not none)
  claim result.path == path_for(own_name, extension, result.is_set_aside)

  // The row is about this molecule and its file, in the order of the header.
  claim result.row.size == after_sites + 7 and result.row[0] == own_name
  claim every site, group in arrangement.groups { result.row[1 + site] == family.group_name(group) }
  claim result.row[after_sites..] is [stands_for, formula, charge, multiplicity, _, file, too_close]
    and stands_for == signed_decimal(arrangement.stands_for)
    and formula == built.formula()
    and charge == signed_decimal(built.charge)
    and multiplicity == signed_decimal(built.multiplicity())
    and file == result.path
    and (too_close != "") == result.is_set_aside
    and result.bytes
      == if result.is_set_aside {
        xyz_for(own_name, too_close, built)
      } else {
        template.input_for(own_name, built)
      }

  name = family.molecule_name(arrangement.groups)
  molecule = molecules.build(family, arrangement.groups)
  (path, bytes, too_close) = match contents(family, template, name, molecule) {
    :input(filled) => ("inputs/{name}.{extension}", filled, Text())
    :set_aside(xyz, reason) => ("set-aside/{name}.xyz", xyz.into_bytes(), reason)
  }

  var row: List<Text> = [name]
  for group in arrangement.groups { row.push(family.groups[group].name) }
  row += [
    "{arrangement.stands_for}",
    molecule.formula(),
    "{molecule.charge}",
    "{molecule.multiplicity()}",
    molecule.twist_degrees.map(degrees => "{degrees.round_to(1)}").join(" "),
    path,
    too_close,
  ]
  Output { path, bytes, is_set_aside: molecule.clash is not none, row }
}

// Two of a family's outputs never share a file, even on a disk that ignores case.
pub proof fn paths_differ(family: Family, roster: Roster, extension: Str, i: Int, j: Int) {
  require roster.series.group_count == family.groups.size

  spec list = roster.entries()

  require 0 <= i < j < list.size

  claim every first_is_set_aside: Bool {
    every second_is_set_aside: Bool {
      not path_for(family.name_of(list[i].groups), extension, first_is_set_aside)
        .equals_no_case_ascii(
          path_for(family.name_of(list[j].groups), extension, second_is_set_aside)
        )
    }
  }

  rosters.no_duplicates(roster, i, j)
  families.names_differ(family, list[i].groups, list[j].groups)
}
