import random
import ./samples { water }

fn complaint(text: Str) -> Text {
  _ = parse(text) catch mistake { return "{mistake.line else 0}: {mistake.message}" }
  "accepted"
}

fn complaint_about(lines: Str) -> Text { complaint("{water}\n{lines}") }

test "reads a family" {
  family = parse(water)
  expect atoms.formula(family.skeleton) == "H2O"
  expect family.sites.map(site => (site.name, site.anchor, site.replaced))
    == [("a", 0, 1), ("b", 0, 2)]
  expect family.swaps == [DeclaredSwap { line: 7, swap: [1, 0] }]
  expect family.molecule_name([1, 0]) == "Cl-H"
  expect family.arrangements().full_count == 4
}

test "takes comments, charges, any order and a file from Windows" {
  family = parse(
    "\u{feff}swap (b a) # odbicie względem płaszczyzny\r\n\r\n"
      + water
        .replace("skeleton", "skeleton charge +1")
        .replace("group Cl", "group Cl charge -2")
        .replace("\n", "\r\n")
  )
  expect family.swaps.size == 2 and family.charge == 1 and family.groups[1].charge == -2
}

// A row of separate C-H bonds, with a site on each.
fn comb(teeth: Int) -> Text {
  var text = "group F\nX 0 0 0\nF 0 0 1.3\nskeleton\n"
  for tooth in 0..teeth { text += "C {tooth * 3} 0 0\nH {tooth * 3} 0 1\n" }
  for tooth in 1..=teeth { text += "site {tooth} replaces {tooth * 2}\n" }
  text
}

expect parse(comb(8) + "swap (1 2 3) ( 7 8 )(5)").swaps[0].swap == [2, 0, 1, 3, 4, 5, 7, 6]
expect complaint(comb(9)) == "31: there can be at most 8 sites"

test "mistakes in atoms" {
  expect complaint_about("Qq 0 0 0")
    .starts_with("14: Qq isn't an element, or one of: skeleton, site")
  expect complaint_about("H 0 0") == "14: expected an element and three coordinates"
  expect complaint_about("H 0 0 2,7")
    == "14: 2,7 isn't a number; write a decimal point, not a comma"
  expect complaint_about("H 0 0 nan") == "14: nan isn't a number"
  expect complaint_about("H 0 0 1e300") == "14: 1e300 is too large for a coordinate"
  expect complaint_about("Cl 0 0 1.7") == "11: Cl1 and Cl2 are on top of each other"
  expect complaint_about("swap (a b)\nH 0 0 0")
    == "15: atoms belong right below a `skeleton` or `group` line"
}

test "mistakes in the skeleton and its sites" {
  expect complaint("") == "0: there's no `site` line"
  expect complaint("site a replaces 1") == "1: there's no skeleton for this site to be on"
  expect complaint("skeleton\nX 0 0 0\nC 0 0 1") == "1: only a group can have an X"
  expect complaint_about("skeleton") == "14: `skeleton` is already on line 1"
  expect complaint_about("site c 2")
    == "14: expected `site NAME replaces ATOM_NUMBER [takes GROUP ...]`"
  expect complaint_about("site c replaces {each(0, 4)}")
    == "14: the skeleton's atoms are numbered from 1 to 3"
  expect complaint_about("site a replaces 3") == "14: there's already a site a"
  expect complaint_about("site c replaces 3") == "14: site b already replaces atom 3"
  expect complaint("skeleton\nH 0 0 0\nF 0 0 1\nsite a replaces 1\nsite b replaces 2")
    == "5: sites a and b replace both ends of one bond"
}

test "a metal that holds a site can't be replaced" {
  (a, b) = each((1, 2), (2, 1))
  skeleton = "skeleton\nI 0 0 2.7\nHg 0 0 0\nC 0 0 -2.1"
  expect complaint("{skeleton}\nsite a replaces {a}\nsite b replaces {b}")
    == "6: sites a and b replace both ends of one bond"
}

test "mistakes in swaps" {
  expect complaint_about("swap (a c)") == "14: there's no site c"
  expect complaint_about("swap (a b)(b a)") == "14: site b is in this swap twice"
  expect complaint_about(each("swap", "swap a b", "swap (a b", "swap ()", "swap (a b))"))
    == "14: expected `swap (SITE SITE ...) ...`"
}

test "mistakes in groups" {
  expect complaint(water.cut_text("group").0) == "0: there's no `group` line"
  expect complaint_about("group CL") == "14: there's already a group Cl"
  expect complaint_about(each("group ../F", "group t-Bu"))
    == "14: a group's name can only have A to Z, a to z, digits and _"
  expect complaint_about("group F charge one") == "14: expected `group NAME [charge NUMBER]`"
  expect complaint_about("group F\nX 0 0 0") == "14: group F has no atoms"
  expect complaint_about("group F\nF 0 0 1")
    == "14: group F needs one X line, for where the skeleton's atom would be"
}

test "a charge is refused on its line just if it takes more electrons than its own atoms have" {
  var rng = random.new(each(0..100))
  ligands = List.filled_by(4, _ => [1, 8, 9, 17][rng.below(4)])
  members = List.filled_by(1 + rng.below(3), _ => 1 + rng.below(118))
  site_count = 1 + rng.below(4)
  (skeleton_excess, group_excess) = (each(-500, -1, 0, 1), each(-500, -1, 0, 1))

  var skeleton = "skeleton charge {6 + ligands[site_count..].sum() + skeleton_excess}"
  for at, place in ["1.6 0", "0 1.6", "-1.6 0", "0 -1.6"] {
    skeleton += "\n{ligands[at]} {place} 0"
  }

  var group = "group g charge {members.sum() + group_excess}\nX 0 0 0"
  for at, element in members { group += "\n{element} 0 0 {at + 1}" }
  var parts: List<Text> = ["{skeleton}\nC 0 0 0", group]
  for site in 1..=site_count { parts.push("site {site} replaces {site}") }
  rng.shuffle(edit parts)
  text = parts.join("\n")

  if skeleton_excess <= 0 and group_excess <= 0 {
    expect complaint(text) == "accepted"
  } else {
    keyword = if group_excess > 0 { "group" } else { "skeleton" }
    index = text.lines().find_where(line => line.starts_with(keyword)) else panic("it's there")
    expect complaint(text).starts_with("{index + 1}: ") and complaint(text).contains("charge")
  }
}

fn names_with(lines: Str) -> Text {
  family = parse("{lines}\n{water}")
  family.arrangements().batch(0).0.map(each => family.molecule_name(each.groups)).join(" ")
}

test names_with {
  "count 0 to 1 of Cl"                                       => "H-H H-Cl"
  "count 0 to 0 of Cl"                                       => "H-H"
  "count +1 to 007 of Cl"                                    => "H-Cl Cl-Cl"
  "count 2 to 99999999999999999999 of Cl H"                  => "H-H H-Cl Cl-Cl"
  "count 1 to 1 of Cl at (a)"                                => "Cl-H Cl-Cl"
  "count 1 to 1 of Cl at( b a ) # either"                    => "H-Cl"
  "count 1 to 2 of Cl\ncount 0 to 0 of Cl at (b)"            => "Cl-H"
  "count 2 to 2 of at\ngroup at\nX 0 0 0\nAt 0 0 2"          => "at-at"
  "count 2 to 2 of at at (a b)\ngroup at\nX 0 0 0\nAt 0 0 2" => "at-at"
}

test "mistakes in what a site takes" {
  (ending, message) = each(
    ("takes H Br", "there's no group Br"),
    ("takes cl", "there's no group cl"),
    ("takes Cl H Cl", "group Cl is in this list twice"),
    ("takes", "expected `site NAME replaces ATOM_NUMBER [takes GROUP ...]`"),
    ("H Cl", "expected `site NAME replaces ATOM_NUMBER [takes GROUP ...]`"),
  )
  expect complaint(water.replace("replaces 3", "replaces 3 {ending}")) == "6: {message}"
}

test complaint_about {
  "count 0 to 1 of Cl Br"         => "14: there's no group Br"
  "count 0 to 1 of Cl H Cl"       => "14: group Cl is in this list twice"
  "count 0 to 1 of Cl at (a c)"   => "14: there's no site c"
  "count 0 to 1 of Cl at (b a b)" => "14: site b is in this list twice"
  "count -1 to 1 of Cl"           => "14: -1 isn't a whole number from 0 up"
  "count 0 to 1.5 of Cl"          => "14: 1.5 isn't a whole number from 0 up"
  "count + to two of Cl"          => "14: + isn't a whole number from 0 up"
  "count 2 to 1 of Cl"            => "14: the least, 2, is above the most, 1"
  "count 10 to 009 of Cl"         => "14: the least, 10, is above the most, 009"
  "count 0 to 1 of Cl\nH 0 0 0"   => "15: atoms belong right below a `skeleton` or `group` line"
}

test "counts too large for an Int are still compared" {
  huge = "9".repeat(20)
  expect complaint_about("count {huge}0 to {huge}1 of Cl") == "accepted"
  expect complaint_about("count {huge}1 to {huge}0 of Cl").starts_with("14: the least")
}

test "malformed counts" {
  rest = each(
    "",
    "1 of Cl",
    "0 - 1 of Cl",
    "0 to 1 Cl H",
    "0 to 1 of",
    "0 to 1 of at (a)",
    "0 to 1 of (Cl)",
    "0 to 1 of Cl at",
    "0 to 1 of Cl at ()",
    "0 to 1 of Cl at a b",
    "0 to 1 of Cl H (a)",
    "0 to 1 of Cl at (a",
    "0 to 1 of Cl at (a))",
    "0 to 1 of Cl at (a) H",
    "0 to 1 of Cl at (a) at (b)",
  )
  expect complaint_about("count {rest}")
    == "14: expected `count LEAST to MOST of GROUP ... [at (SITE ...)]`"
}

test "`also` lines are kept in order, wherever they are" {
  family = parse("also Cl-H # first\n{water}\nalso H-also\ngroup also\nX 0 0 0\nF 0 0 1.4")
  expect family.references
    == [Reference { line: 1, groups: [1, 0] }, Reference { line: 15, groups: [0, 2] }]
}

test "mistakes in `also` lines" {
  usage = "expected `also GROUP-GROUP-...`"
  (rest, message): (Str, Str) = each(
    ("", usage),
    ("H Cl", usage),
    ("H-Cl Cl-Cl", usage),
    ("H-Cl-", usage),
    ("H--Cl", usage),
    ("-H", usage),
    ("Cl", "Cl has 1 group, but the family has 2 sites"),
    ("H-H-Cl", "H-H-Cl has 3 groups, but the family has 2 sites"),
    ("H-Br", "there's no group Br"),
    ("H-cl", "there's no group cl"),
    ("H-H-Br", "there's no group Br"),
  )
  expect complaint_about("also {rest}") == "14: {message}"
}

test "the twists and the clearance can be set, once each" {
  family = parse("{water}\ntwists 36\nclearance 0.7")
  expect family.twist_count == 36 and family.clearance == 0.7
  expect complaint_about("twists 6\ntwists 6") == "15: `twists` is already on line 14"
  expect complaint_about("twists {each(0, 37)}") == "14: there can be from 1 to 36 twists"
  expect complaint_about("clearance {each(0.0, 1.5)}")
    .starts_with("14: the clearance is a fraction")
}

const water_atoms = "O 0 0 0\nH 0.75 0 0.6\nH -0.75 0 0.6"

// Of two mistakes, the one with the lower rank is reported, or else the first in the file.
table Slip  | rank: Int | lines: Text                         | message: Str {
  layout    | 0         | "Qq 0 0 0"                          | "Qq isn't an element"
  skeleton  | 1         | "skeleton"                          | "the skeleton has no atoms"
  site      | 2         | "site c replaces 9"                 | "numbered from 1 to 3"
  swap      | 3         | "swap (a z)"                        | "there's no site z"
  group     | 4         | "group F"                           | "needs one X line"
  twists    | 5         | "twists 37"                         | "from 1 to 36 twists"
  clearance | 6         | "clearance 2"                       | "the clearance is a fraction"
  charge    | 7         | "skeleton charge 99\n{water_atoms}" | "the skeleton's charge"
  takes     | 7         | "site b replaces 3 takes I"         | "there's no group I"
  count     | 7         | "count 0 to 1 of Br"                | "there's no group Br"
  also      | 7         | "also At"                           | "there's no group At"
}

test "which of two mistakes is reported goes by their kinds, and then by their lines" {
  (first, second) = (each(Slip.all), each(Slip.all))
  skeletons = [first, second].count(slip => slip.lines.starts_with("skeleton"))
  if first == second or skeletons == 2 { return }  // A repeated line can be a third mistake.

  var text = "{first.lines}\n{second.lines}\nsite a replaces 2" + samples.one_atom_group("H", 0.96)
  if skeletons == 0 { text += "skeleton\n{water_atoms}" }
  reported = if second.rank < first.rank { second } else { first }
  expect complaint(text).contains(reported.message)
}

test "a damaged file is read or refused, and never crashes" (position: u16, new_byte: u8?) {
  var input = copy water.bytes
  index = Int(position) % input.size
  if new_byte is some(byte) { input[index] = byte } else { input.truncate(index) }
  family = parse(input.utf8_lossy()) catch _ { return }
  expect family.arrangements().full_count >= 1
}
