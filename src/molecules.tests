import random
import vectors
import ./samples { anthraquinone, one_atom_group, water }
import ./twist_model

const hydrogen = 0
const hydroxyl = 1
const nitro = 2

expect twist_angles(1) == [0.0]
expect twist_angles(8) == [0.0, 180.0, 45.0, 135.0, 225.0, 315.0, 90.0, 270.0]

test "each group takes its site's direction, and its own bond length" {
  molecule = build(families.parse(water), [0, 1])
  expect molecule.atoms().map(atom => atom.line()) == [
    "O      0.000000     0.000000     0.000000",
    "H      0.749634     0.000000     0.599707",
    "Cl    -1.327477     0.000000     1.061982",
  ]
  expect molecule.clash is none
}

test "charges add up, and an odd electron makes a doublet" {
  family = families.parse(
    water.replace("skeleton", "skeleton charge 1").replace("group Cl", "group Cl charge -1")
  )
  built = [[0, 0], [0, 1], [1, 1]].map(chosen => build(family, chosen))
  expect built.map(each => (each.charge, each.multiplicity())) == [(1, 2), (0, 1), (-1, 2)]
}

test "a group with room lies in the ring's plane" {
  molecule = build(families.parse(anthraquinone), [0, nitro, 0, 0, 0, hydroxyl, 0, 0])
  expect molecule.atoms().all(atom => samples.is_near(atom.position.z, 0))
  expect molecule.formula() == "C14H7NO5" and molecule.clash is none
}

test "a nitro group beside the carbonyl has to twist out of the plane" {
  chosen = [nitro, 0, 0, 0, 0, 0, 0, 0]
  twisted = build(families.parse(anthraquinone), chosen)

  // At 60 degrees the oxygens would be allowed, but with less than ample room.
  expect twisted.twist_degrees[0] == 90.0 and twisted.clash is none

  flat = build(families.parse("{anthraquinone}\ntwists 1"), chosen)
  clash = flat.clash else panic("the two oxygens are too close")
  expect [clash.first, clash.second].map(at => atoms.label(flat.atoms(), at)) == ["O11", "O18"]
}

test "two groups on one atom make room for each other" {
  hooks = "{water}\ngroup hook\nX 0 0 0\nO 0 0 1.4\nH 0.4 0 2.3\nH -1.4 0 1.1"
  expect build(families.parse(hooks), [2, 2]).clash is none

  // With no twist, the tips of the two hooks meet.
  clash = build(families.parse("{hooks}\ntwists 1"), [2, 2]).clash
  expect clash is some(Clash { first: 3, second: 6, .. })
}

test "a hydrogen bond isn't crowding, so alizarin and 1-aminoanthraquinone stay flat" {
  family = families.parse(anthraquinone + samples.amino)
  amino = 3
  molecule =
    build(family, each([hydroxyl, hydroxyl, 0, 0, 0, 0, 0, 0], [amino, 0, 0, 0, 0, 0, 0, 0]))
  expect molecule.clash is none
    and molecule.atoms().all(atom => samples.is_near(atom.position.z, 0))
}

// The example's skeleton and groups, with only these sites, in this order.
fn anthraquinone_with(sites: [Int]) -> Text {
  lines =
    anthraquinone.lines().filter(line => not ["site", "swap"].any(word => line.starts_with(word)))
  lines.join("\n") + sites.map(site => "\nsite {site} replaces {10 + site}").join("")
}

fn Molecule.is_flat(self) -> Bool {
  @twist_degrees.all(degrees => degrees == 0.0 or degrees == 180.0)
}

test "alizarin is flat, whichever of its sites is listed first" {
  family = families.parse(anthraquinone_with(each([7, 8], [8, 7])))
  expect build(family, [hydroxyl, hydroxyl]).is_flat()
}

// To two decimal places, so its first three atoms aren't quite in line.
const phenylethynyl = """
  group CCPh
    X -2.82 -2.85 0.25
    C -3.14 -3.6 1.42
    C -3.41 -4.23 2.41
    C -3.73 -4.97 3.58
    C -2.71 -5.55 4.35
    C -3.03 -6.28 5.49
    C -4.36 -6.44 5.88
    C -5.38 -5.86 5.11
    C -5.06 -5.13 3.97
    H -1.68 -5.42 4.05
    H -2.24 -6.72 6.09
    H -4.6 -7 6.77
    H -6.41 -5.99 5.41
    H -5.85 -4.69 3.37
  """

fn Molecule.is_near_plane(self, reach: F64) -> Bool {
  @atoms().all(atom => atom.position.z.abs() <= reach)
}

test "a phenylethynyl with rounded coordinates lies flat" {
  molecule = build(families.parse("{anthraquinone_with([2])}\n{phenylethynyl}"), [3])
  expect molecule.is_near_plane(0.1) and molecule.clash is none
}

test "two of them that can't twist lie flat, and collide" {
  text = "{anthraquinone_with([1, 8])}\ntwists 1\n{phenylethynyl}"
  molecule = build(families.parse(text), [3, 3])
  expect molecule.is_near_plane(0.1) and molecule.clash is not none
}

test "a phenyl lies flat on a site that's 0.02 Å out of line" {
  text = """
    {samples.phenyl}
      C 2.825 0 0
      C 4.03 0 0
      H 5.09 0 0.02
    site a replaces 14
    group Ph
      X 0 0 0
      C 0 0 1.43
      C 1.208 0 2.127
      C 1.208 0 3.522
      C 0 0 4.22
      C -1.208 0 3.523
      C -1.208 0 2.127
      H 2.148 0 1.585
      H 2.148 0 4.065
      H 0 0 5.305
      H -2.148 0 4.065
      H -2.148 0 1.585
    """
  molecule = build(families.parse(text), [0])
  expect molecule.is_near_plane(0.25) and molecule.clash is none
}

// A carbon that's this far from the z axis, on any side.
fn carbon_off_axis(edit rng: random.Rng, offset: F64, z: F64) -> Atom {
  angle = (360.0 * rng.float()).to_radians()
  samples.atom("C", offset * angle.cos(), offset * angle.sin(), z)
}

// A chain that follows the z axis, give or take 0.3 Å, and then turns aside. It's in any order.
fn crooked_chain(edit rng: random.Rng, start: F64, step: F64) -> List<Atom> {
  length = rng.below(4)
  var offsets = [0.0] + List.filled_by(length, _ => [0.0, 0.005, 0.02, 0.1, 0.299][rng.below(5)])
  offsets.push([0.301, 0.9][rng.below(2)])
  var chain = List.filled_by(
    offsets.size,
    at => carbon_off_axis(edit rng, offsets[at], start + step * F64(at)),
  )
  rng.shuffle(edit chain)
  chain
}

test "atoms that are nearly in line with a bond never tilt its group" {
  var rng = random.new(each(0..300))
  [skeleton, group] = [(0.0, -1.4), (1.4, 1.4)].map(
    ((start, step)) => crooked_chain(edit rng, start, step).map(atom => atom.line()).join("\n")
  ) else panic("there are two chains")
  text = "skeleton\nH 0 0 1.1\n{skeleton}\nsite a replaces 1\ntwists 1\ngroup g\nX 0 0 0\n{group}"
  sides = build(families.parse(text), [0])
    .atoms()
    .map(atom => atom.position.xy())
    .filter(side => side.length() > 0.3)

  // The two chains turn to opposite sides.
  expect sides.size == 2
  expect samples.is_near(sides[0].dot(sides[1]), -sides[0].length() * sides[1].length())
}

fn with_example_groups(skeleton: Str) -> Text {
  (_, some(groups)) = anthraquinone.cut_text("\ngroup") else panic("the example has groups")
  "{skeleton}\ngroup{groups}"
}

// 4-Aminopyridinium. Sites 1 to 6 go around it, from one side of the ring's NH to the other, and
// sites 3 and 4 are on the amino group.
fn aminopyridinium_with(sites: [Int]) -> Text {
  skeleton = """
    skeleton charge 1
      H  1.24  2.15 0
      H -1.24  2.15 0
      H -3.26  0.87 0
      H -3.26 -0.87 0
      H -1.24 -2.15 0
      H  1.24 -2.15 0
      N  1.40  0    0
      H  2.41  0    0
      C  0.70  1.21 0
      C -0.70  1.21 0
      C -1.40  0    0
      C -0.70 -1.21 0
      C  0.70 -1.21 0
      N -2.76  0    0
    """
  with_example_groups(skeleton) + sites.map(site => "\nsite {site} replaces {site}").join("")
}

const more_groups = """
  {samples.amino}
  group CHO
    X  0    0 0
    C  0    0 1.48
    O  1.02 0 2.14
    H -1.00 0 1.95
  group COOH
    X  0    0 0
    C  0    0 1.48
    O  1.02 0 2.14
    O -1.23 0 2.04
    H -1.10 0 3.00
  """

// Two to four neighboring sites in any order, with few enough twists to try every combination.
fn random_family(edit rng: random.Rng) -> Family {
  is_dye = rng.below(2) == 0
  first = rng.below(8)
  var sites = List.filled_by(2 + rng.below(3), at => 1 + (first + at) % if is_dye { 8 } else { 6 })
  rng.shuffle(edit sites)
  text = if is_dye { anthraquinone_with(sites) } else { aminopyridinium_with(sites) }
  twist_count = [[12, 12, 7], [6, 4, 3], [4, 4, 2]][sites.size - 2][rng.below(3)]
  clearance = [0.5, 0.6, 0.65, 0.65, 0.72, 0.8][rng.below(6)]
  families.parse("{text}\n{more_groups}\ntwists {twist_count}\nclearance {clearance}")
}

fn expect_as_modeled(family: Family, chosen: [Int]) {
  molecule = build(family, chosen)
  for first, row in twist_model.limits(family, molecule.members) {
    for second, limit in row {
      expect crowding.limit(molecule.members[first], molecule.members[second], family.clearance)
        == limit
    }
  }

  verdict = twist_model.judge(family, molecule.members, molecule.twist_degrees)
  others = twist_model.judge_all(family, chosen, molecule)
  expect verdict.room() == others.map(other => other.room()).max()
  expect (molecule.clash is none) == others.any(other => other.room() >= 100)
  if molecule.clash is none {
    rivals = others.filter(other => other.is_as_roomy_as(verdict))
    expect verdict.counts == rivals.map(other => other.counts).max()
  }
}

test "no combination of twists beats the chosen one, or saves a molecule that's set aside" {
  var rng = random.new(each(0..400))
  family = random_family(edit rng)
  expect_as_modeled(family, family.sites.map(_ => rng.below(family.groups.size)))
}

test "every pair of groups on a dye's N or O has the model's limits and twists" {
  skeleton = each(samples.quinizarin, samples.aminoanthraquinone)
  family = families.parse(
    "{with_example_groups(skeleton)}\n{more_groups}\n{samples.two_hydrogens}\ntwists 6"
  )
  expect_as_modeled(family, [each(0..family.groups.size), each(0..family.groups.size)])
}

// The limit between the molecule's atoms that are at these two atoms' places.
fn Molecule.limit_at(self, pair: (Atom, Atom)) -> F64? {
  found = [pair.0, pair.1].map(
    atom => @members.first_where(member => member.atom.distance(atom) < 0.001)
      else panic("the molecule has this atom")
  )
  crowding.limit(found[0], found[1], 0.65)
}

test "a hydrogen on N or O has the same limits in a group, in the skeleton and on a site" {
  (donor, length) = each(("OH", 0.97), ("NH2", 1.0034), ("COOH", 0.9688))
  (site, neighbor) = each((1, 2), (2, 1), (2, 3))
  groups = "\n{more_groups}" + one_atom_group("Cl", 1.74) + "twists 1"
  family = families.parse(anthraquinone_with([site, neighbor]) + groups)
  donor_group = family.groups.find_where(group => group.name == donor) else panic("it's a group")
  other_group = each(0..family.groups.size)
  in_group = build(family, [donor_group, other_group])

  // The same molecule, with the donor in the skeleton, and any of its hydrogens as sites.
  donor_atoms = in_group.members.filter(member => member.site == 0).map(member => member.atom)
  hydrogens = donor_atoms.filter(atom => atom.is_hydrogen())
  skeleton =
    family.skeleton.filter(atom => atom != family.skeleton[family.sites[0].replaced]) + donor_atoms
  replaced = [family.skeleton[family.sites[1].replaced]] + hydrogens.filter(_ => each(false, true))
  var text = "skeleton\n{skeleton.map(atom => atom.line()).join("\n")}"
  for index, atom in skeleton {
    if replaced.has(atom) { text += "\nsite {index} replaces {index + 1}" }
  }

  text = "{with_example_groups(text)}{groups}\ngroup polar_H\nX 0 0 0\nH 0 0 {length}"
  rebuilt =
    build(families.parse(text), [other_group] + List.filled(replaced.size - 1, family.groups.size))

  var compared = 0
  for polar in hydrogens {
    for other in in_group.atoms() {
      expected = in_group.limit_at((polar, other)) else continue
      actual = rebuilt.limit_at((polar, other)) else continue
      expect actual == expected
      compared += 1
    }
  }

  expect compared > 0
}

// An atom with three hydrogens and one other neighbor. Each of the four stays in the skeleton if
// its part is 0, and otherwise comes in a group with the others of its part.
fn tetrahedron(center: Str, neighbor: Str, parts: [Int]) -> Molecule {
  corners = [
    "H 0.57 0.57 0.57",
    "H 0.58 -0.58 -0.58",
    "H -0.59 0.59 -0.59",
    "{neighbor} -0.8 -0.8 0.8",
  ]
  var skeleton: List<Text> = ["{center} 0 0 0"], groups = Map<Int, List<Text>>()
  for at, corner in corners {
    if parts[at] == 0 {
      skeleton.push(corner)
    } else {
      groups.get_or_insert(parts[at], []).push(corner)
    }
  }

  var text = ""
  for part, lines in groups {
    skeleton.push(lines[0])
    text += "site {part} replaces {skeleton.size}\n"
    text += "group {part}\nX 0 0 0\n{lines.reversed().join("\n")}\n"
  }

  family = families.parse("{text}skeleton\n{skeleton.join("\n")}")
  build(family, List.filled_by(family.sites.size, site => Int(site)))
}

test "however an N's or O's hydrogens are shared among groups, each gets just one quarter off" {
  parts = [each(0..3), each(0..3), each(0..3), each(0, 3)]
  if parts == [0, 0, 0, 0] { return }  // A family needs a site.
  around = tetrahedron(each("N", "O"), each("H", "C", "O", "Cl"), parts).members[1..]
  for a in around {
    for b in around.filter(other => other.site != a.site) {
      expect crowding.limit(a, b, 1.0) == 0.75 * (a.atom.radius() + b.atom.radius())
    }
  }
}

test "on any other element, only a group's hydrogen that's nearest to X gets the quarter" {
  [_, stayed, _, further, nearest] =
    tetrahedron(each("C", "P", "Pt"), "F", [1, 1, 0, 0]).members else panic("it has five atoms")
  expect crowding.limit(stayed, nearest, 1.0) == 0.75 * 2.4
  expect crowding.limit(stayed, further, 1.0) == 2.4
}

fn twists_of(text: Str, chosen: [Int]) -> Text {
  build(families.parse(text), chosen).twist_degrees.map(degrees => "{degrees}").join(" ")
}

test "a hydroxyl beside a carbonyl lies flat and points at it" {
  expect twists_of(anthraquinone, [0, 0, 0, 0, 0, 0, 0, hydroxyl]) == "0 0 0 0 0 0 0 0"
  expect twists_of(anthraquinone, [0, 0, 0, 0, 0, 0, hydroxyl, hydroxyl]) == "0 0 0 0 0 0 0 0"
  expect twists_of(anthraquinone_with(each([7, 8], [8, 7])), [hydroxyl, hydroxyl]) == "0 0"
  expect twists_of(anthraquinone_with([1, 2, 3, 4]), [hydroxyl; 4]) is "0 0 0 0" | "0 0 180 0"
    | "0 180 0 0" | "0 180 180 0"
}

test "a Cl beside one carbonyl doesn't turn a hydroxyl away from the other" {
  // With these two atoms exchanged, a twist of 0 points the hydroxyl away.
  var lines = anthraquinone_with([5, 8]).lines().map(line => "{line}")
  places = ["# 6", "# 23"].map(
    end => lines.find_where(line => line.ends_with(end)) else panic("the atoms are numbered")
  )
  lines.swap(places[0], places[1])
  family = families.parse(lines.join("\n") + one_atom_group("Cl", 1.74))
  chlorine = 3
  molecule = build(family, [hydroxyl, chlorine])
  expect molecule.twist_degrees == [180.0, 0.0] and molecule.clash is none
  expect molecule.members[23].atom.distance(family.skeleton[19]).to_fixed(2) == "1.58"
}

test "a hydroxyl points at a neighboring group's oxygen" {
  benzene = with_example_groups("{samples.bare_benzene}\nsite a replaces 7\nsite b replaces 8")
  expect twists_of(benzene, [hydroxyl, hydroxyl]) is "0 180" | "180 0"
  expect twists_of(benzene, [hydroxyl, nitro]) is "180 0" | "180 180"
}

test "a hydrogen bond never brings atoms too close" {
  one_twist = families.parse("{anthraquinone_with([1])}\ntwists 1")
  bonded = build(one_twist, [hydroxyl])
  expect bonded.twist_degrees == [0.0] and bonded.clash is none
  expect build(one_twist, [nitro]).clash is not none

  strict = build(families.parse("{anthraquinone_with([1])}\nclearance 0.8"), [hydroxyl])
  expect strict.twist_degrees != [0.0] and strict.clash is none
}

test "a hydrogen on the skeleton's N makes its bond, even if it's at a site" {
  // The flat nitro group's O is 1.63 Å from the hydrogen.
  clearance = each("", "\nclearance 0.58")
  expect twists_of(aminopyridinium_with([2]) + clearance, [nitro]) is "0" | "180"
  expect twists_of(aminopyridinium_with([2, 3]) + clearance, [nitro, hydrogen]) is "0 0" | "180 0"
}

test "a hydrogen that's attached to a site's N has the shorter limit" {
  text = "{aminopyridinium_with([2, 3])}\ntwists 1"
  molecule = build(families.parse(text), [nitro, hydrogen])
  (oxygen, amino_hydrogen) = (molecule.members[13], molecule.members[15])
  expect oxygen.atom.distance(amino_hydrogen.atom).to_fixed(2) == "1.63" and molecule.clash is none
  expect crowding.limit(oxygen, amino_hydrogen, 0.65)?.to_fixed(3) == "1.326"

  // Here the H is inside its limit too, but not as far inside as its N is.
  strict = build(families.parse("{text}\nclearance 0.81"), [nitro, hydrogen])
  clash = strict.clash else panic("the amino group is too close to an O")
  expect [clash.first, clash.second].map(at => atoms.label(strict.atoms(), at)) == ["N12", "O14"]
}

test "a hydrogen between two nitro groups is found once, with a bond to each flat twist" {
  family = families.parse(aminopyridinium_with([1, 6]))
  options = List.filled_by(2, site => poses(family, site, family.groups[nitro]))
  found = preferences_among(family, remaining_skeleton(family), options)
  expect found.hydrogens.map(bonds => bonds.size) == [4]
}

// The first atom of each can accept a hydrogen bond. Each comes with the atoms that are its sites.
const acceptors: List<(Text, List<Int>)> = [
  ("O 0 0 0\nH 0.76 0 -0.59\nH -0.76 0 -0.59", [1, 2]),
  ("N 0 0 0\nH 0.94 0 -0.38\nH -0.47 0.81 -0.38\nH -0.47 -0.81 -0.38", [1, 3]),
  ("O 0 0 0\nC 0 0 -1.21\nH 0.94 0 -1.8\nH -0.94 0 -1.8", [0, 2]),
]

// One of those, and a bond to hydrogen that points at it from `gap` away, with the atoms in any
// order. All else depends only on the seed.
fn donor_and_acceptor(seed: Int, gap: F64) -> Molecule {
  var rng = random.new(seed)
  (acceptor, sites) = acceptors[rng.below(acceptors.size)]
  toward = vectors.vec3(rng.float() - 0.5, rng.float() - 0.5, 1.0).normalize()
    else panic("it has a length")
  donor = atoms.parse_element(["C", "N", "O", "F"][rng.below(4)]) else panic("it's an element")
  lines = acceptor.lines().map(line => "{line}") + [
    Atom { element: 1, position: toward * gap }.line(),
    Atom { element: donor, position: toward * (gap + 1.0) }.line(),
  ]

  var order = List.filled_by(lines.size, at => Int(at))
  rng.shuffle(edit order)
  var text = "skeleton\n{order.map(at => lines[at]).join("\n")}\ntwists 1"
  for index, at in order {
    if sites.has(at) { text += "\nsite {at} replaces {index + 1}" }
  }

  family = families.parse(with_example_groups(text))
  build(family, family.sites.map(_ => rng.below(family.groups.size)))
}

fn Molecule.limits(self) -> List<List<F64?>> {
  @members.map(first => @members.map(second => crowding.limit(first, second, 0.65)))
}

fn Molecule.group_atoms(self) -> List<Atom> {
  @members.filter(member => member.site is not none).map(member => member.atom)
}

test "however short a hydrogen bond is, it changes no site, no zero twist and no limit" {
  seed = each(0..60)
  (near, far) = (donor_and_acceptor(seed, each(1.3, 1.6, 1.9)), donor_and_acceptor(seed, 9))
  expect near.group_atoms() == far.group_atoms()
  expect near.limits() == far.limits()
}
