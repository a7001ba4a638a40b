// What's written for one molecule: its file, and its row of the catalog.
import ./arrangements { Distinct }
import ./atoms
import ./crowding { Clash }
import ./families { Family }
import ./molecules { Molecule }
import ./templates { Template }

pub type Contents = input(List<u8>) | set_aside(xyz: Text, reason: Text)

// An XYZ file has the number of atoms, a title, and then a line for each atom.
pub spec fn xyz_for(name: [u8], reason: [u8], molecule: Molecule) -> [u8] {
  signed_decimal(molecule.members.size)
    + "\n"
    + name
    + ": "
    + reason
    + "\n"
    + molecule.lines().join("\n")
    + "\n"
}

pub fn contents(family: Family, template: Template, name: Str, molecule: Molecule) -> Contents {
  // A crowded molecule never gets a calculation input, and every other one does.
  claim (result is :input(_)) == (molecule.clash is none)
  claim if result is :input(filled) { filled == template.input_for(name, molecule) }
  claim if result is :set_aside(xyz, reason) {
    reason != "" and xyz == xyz_for(name, reason, molecule)
  }

  clash = molecule.clash else return :input(template.fill(name, molecule))
  reason = describe_clash(family, molecule, clash)
  lines = molecule.lines().join("\n")
  :set_aside(xyz: "{molecule.members.size}\n{name}: {reason}\n{lines}\n", reason: reason)
}

fn describe_clash(family: Family, molecule: Molecule, clash: Clash) -> Text {
  pair =
    [clash.first, clash.second].map(index => describe_atom(family, molecule, index)).join(" and ")
  "{pair} are {clash.distance.to_fixed(3)} A apart but need {clash.limit.to_fixed(3)}"
}

fn describe_atom(family: Family, molecule: Molecule, index: Int) -> Text {
  label = atoms.label(molecule.atoms(), index)
  site = molecule.members[index].site else return "{label} (skeleton)"
  "{label} (site {family.sites[site].name})"
}

pub data Output { path: Text, bytes: List<u8>, is_set_aside: Bool, row: List<Text> }

pub fn catalog_header(family: Family) -> List<Text> {
  spec after_sites = 1 + family.sites.size
  claim result.size == after_sites + 7 and result[0] == "name"
  claim every at, site in family.sites { result[1 + at] == "site_" + site.name }
  claim result[after_sites..]
    == ["stands_for", "formula", "charge", "multiplicity", "twists", "file", "too_close"]

  var header: List<Text> = ["name"]
  for site in family.sites { header.push("site_{site.name}") }
  header + ["stands_for", "formula", "charge", "multiplicity", "twists", "file", "too_close"]
}

pub spec fn path_for(name: [u8], extension: [u8], is_set_aside: Bool) -> [u8] {
  if is_set_aside { "set-aside/" + name + ".xyz" } else { "inputs/" + name + "." + extension }
}

// `extension` is for a calculation input's name.
pub fn Output.new(
  family: Family,
  template: Template,
  extension: Str,
  arrangement: Distinct,
) -> Output {
  spec own_name = family.name_of(arrangement.groups)
  spec built = molecules.build(family, arrangement.groups)
  spec after_sites = 1 + family.sites.size
  claim result.is_set_aside == (built.clash is not none)
  claim result.path == path_for(own_name, extension, result.is_set_aside)

  // The row is about this molecule and its file, in the order of the header.
  claim result.row.size == after_sites + 7 and result.row[0] == own_name
  claim every site, group in arrangement.groups { result.row[1 + site] == family.group_name(group) }
  claim result.row[after_sites..] is [stands_for, formula, charge, multiplicity, _, file, too_close]
    and stands_for == signed_decimal(arrangement.stands_for)
    and formula == built.formula()
    and charge == signed_decimal(built.charge)
    and multiplicity == signed_decimal(built.multiplicity())
    and file == result.path
    and (too_close != "") == result.is_set_aside
    and result.bytes
      == if result.is_set_aside {
        xyz_for(own_name, too_close, built)
      } else {
        template.input_for(own_name, built)
      }

  name = family.molecule_name(arrangement.groups)
  molecule = molecules.build(family, arrangement.groups)
  (path, bytes, too_close) = match contents(family, template, name, molecule) {
    :input(filled) => ("inputs/{name}.{extension}", filled, Text())
    :set_aside(xyz, reason) => ("set-aside/{name}.xyz", xyz.into_bytes(), reason)
  }

  var row: List<Text> = [name]
  for group in arrangement.groups { row.push(family.groups[group].name) }
  row += [
    "{arrangement.stands_for}",
    molecule.formula(),
    "{molecule.charge}",
    "{molecule.multiplicity()}",
    molecule.twist_degrees.map(degrees => "{degrees.round_to(1)}").join(" "),
    path,
    too_close,
  ]
  Output { path, bytes, is_set_aside: molecule.clash is not none, row }
}
