// What's written for one molecule: its file, and its row of the catalog.
import ./arrangements { Distinct }
import ./atoms
import ./crowding { Clash }
import ./families { Family }
import ./molecules { Molecule }
import ./templates { Template }

pub type Contents = input(List<u8>) | set_aside(xyz: Text, reason: Text)

// An XYZ file has the number of atoms, a title, and then a line for each atom.
pub spec fn xyz_for(name: [u8], reason: [u8], molecule: Molecule) -> [u8] {
  signed_decimal(molecule.members.size)
    + "\n"
    + name
    + ": "
    + reason
    + "\n"
    + molecule.lines().join("\n")
    + "\n"
}

pub fn contents(family: Family, template: Template, name: Str, molecule: Molecule) -> Contents {
  // A crowded molecule never gets a calculation input, and every other one does.
  claim (result is :input(_)) == (molecule.clash is none)
  claim if result is :input(filled) { filled == template.input_for(name, molecule) }
  claim if result is :set_aside(xyz, reason) {
    reason != "" and xyz == xyz_for(name, reason, molecule)
  }

  clash = molecule.clash else return :input(template.fill(name, molecule))
  reason = describe_clash(family, molecule, clash)
  lines = molecule.lines().join("\n")
  :set_aside(xyz: "{molecule.members.size}\n{name}: {reason}\n{lines}\n", reason: reason)
}

fn describe_clash(family: Family, molecule: Molecule, clash: Clash) -> Text {
  pair =
    [clash.first, clash.second].map(index => describe_atom(family, molecule, index)).join(" and ")
  "{pair} are {clash.distance.to_fixed(3)} A apart but need {clash.limit.to_fixed(3)}"
}

fn describe_atom(family: Family, molecule: Molecule, index: Int) -> Text {
  label = atoms.label(molecule.atoms(), index)
  site = molecule.members[index].site else return "{label} (skeleton)"
  "{label} (site {family.sites[site].name})"
}

pub data Output { path: Text, bytes: List<u8>, is_set_aside: Bool, row: List<Text> }

pub fn catalog_header(family: Family) -> List<Text> {
  var header: List<Text> = ["name"]
  for site in family.sites { header.push("site_{site.name}") }
  header + ["stands_for", "formula", "charge", "multiplicity", "twists", "file", "too_close"]
}

// `extension` is for a calculation input's name.
pub fn Output.new(
  family: Family,
  template: Template,
  extension: Str,
  arrangement: Distinct,
) -> Output {
  name = family.molecule_name(arrangement.groups)
  molecule = molecules.build(family, arrangement.groups)
  (path, bytes, too_close) = match contents(family, template, name, molecule) {
    :input(filled) => ("inputs/{name}.{extension}", filled, Text())
    :set_aside(xyz, reason) => ("set-aside/{name}.xyz", xyz.into_bytes(), reason)
  }

  var row: List<Text> = [name]
  for group in arrangement.groups { row.push(family.groups[group].name) }
  row += [
    "{arrangement.stands_for}",
    molecule.formula(),
    "{molecule.charge}",
    "{molecule.multiplicity()}",
    molecule.twist_degrees.map(degrees => "{degrees.round_to(1)}").join(" "),
    path,
    too_close,
  ]
  Output { path, bytes, is_set_aside: molecule.clash is not none, row }
}
