import ./samples { water }

fn complaint(text: Str) -> Text {
  _ = parse(text) catch mistake { return "{mistake.line else 0}: {mistake.message}" }
  "accepted"
}

fn complaint_about(lines: Str) -> Text { complaint("{water}\n{lines}") }

test "reads a family" {
  family = parse(water)
  expect atoms.formula(family.skeleton) == "H2O"
  expect family.sites.map(site => (site.name, site.anchor, site.replaced))
    == [("a", 0, 1), ("b", 0, 2)]
  expect family.swaps == [DeclaredSwap { line: 7, swap: [1, 0] }]
  expect family.molecule_name([1, 0]) == "Cl-H"
  expect family.arrangements().full_count == 4
}

test "takes comments, charges, any order and a file from Windows" {
  family = parse(
    "\u{feff}swap (b a) # odbicie względem płaszczyzny\r\n\r\n"
      + water
        .replace("skeleton", "skeleton charge +1")
        .replace("group Cl", "group Cl charge -2")
        .replace("\n", "\r\n")
  )
  expect family.swaps.size == 2 and family.charge == 1 and family.groups[1].charge == -2
}

// A row of separate C-H bonds, with a site on each.
fn comb(teeth: Int) -> Text {
  var text = "group F\nX 0 0 0\nF 0 0 1.3\nskeleton\n"
  for tooth in 0..teeth { text += "C {tooth * 3} 0 0\nH {tooth * 3} 0 1\n" }
  for tooth in 1..=teeth { text += "site {tooth} replaces {tooth * 2}\n" }
  text
}

expect parse(comb(8) + "swap (1 2 3) ( 7 8 )(5)").swaps[0].swap == [2, 0, 1, 3, 4, 5, 7, 6]
expect complaint(comb(9)) == "31: there can be at most 8 sites"

test "mistakes in atoms" {
  expect complaint_about("Qq 0 0 0")
    .starts_with("14: Qq isn't an element, or one of: skeleton, site")
  expect complaint_about("H 0 0") == "14: expected an element and three coordinates"
  expect complaint_about("H 0 0 2,7")
    == "14: 2,7 isn't a number; write a decimal point, not a comma"
  expect complaint_about("H 0 0 nan") == "14: nan isn't a number"
  expect complaint_about("H 0 0 1e300") == "14: 1e300 is too large for a coordinate"
  expect complaint_about("Cl 0 0 1.7") == "11: Cl1 and Cl2 are on top of each other"
  expect complaint_about("swap (a b)\nH 0 0 0")
    == "15: atoms belong right below a `skeleton` or `group` line"
}

test "mistakes in the skeleton and its sites" {
  expect complaint("") == "0: there's no `site` line"
  expect complaint("site a replaces 1") == "1: there's no skeleton for this site to be on"
  expect complaint("skeleton\nX 0 0 0\nC 0 0 1") == "1: only a group can have an X"
  expect complaint_about("skeleton") == "14: `skeleton` is already on line 1"
  expect complaint_about("site c 2") == "14: expected `site NAME replaces ATOM_NUMBER`"
  expect complaint_about("site c replaces {each(0, 4)}")
    == "14: the skeleton's atoms are numbered from 1 to 3"
  expect complaint_about("site a replaces 3") == "14: there's already a site a"
  expect complaint_about("site c replaces 3") == "14: site b already replaces atom 3"
  expect complaint("skeleton\nH 0 0 0\nF 0 0 1\nsite a replaces 1\nsite b replaces 2")
    == "5: sites a and b replace both ends of one bond"
}

test "a metal that holds a site can't be replaced" {
  (a, b) = each((1, 2), (2, 1))
  skeleton = "skeleton\nI 0 0 2.7\nHg 0 0 0\nC 0 0 -2.1"
  expect complaint("{skeleton}\nsite a replaces {a}\nsite b replaces {b}")
    == "6: sites a and b replace both ends of one bond"
}

test "mistakes in swaps" {
  expect complaint_about("swap (a c)") == "14: there's no site c"
  expect complaint_about("swap (a b)(b a)") == "14: site b is in this swap twice"
  expect complaint_about(each("swap", "swap a b", "swap (a b", "swap ()", "swap (a b))"))
    == "14: expected `swap (SITE SITE ...) ...`"
}

test "mistakes in groups" {
  expect complaint(water.cut_text("group").0) == "0: there's no `group` line"
  expect complaint_about("group CL") == "14: there's already a group Cl"
  expect complaint_about(each("group ../F", "group t-Bu"))
    == "14: a group's name can only have A to Z, a to z, digits and _"
  expect complaint_about("group F charge one") == "14: expected `group NAME [charge NUMBER]`"
  expect complaint_about("group F\nX 0 0 0") == "14: group F has no atoms"
  expect complaint_about("group F\nF 0 0 1")
    == "14: group F needs one X line, for where the skeleton's atom would be"
}

test "the twists and the clearance can be set, once each" {
  family = parse("{water}\ntwists 36\nclearance 0.7")
  expect family.twist_count == 36 and family.clearance == 0.7
  expect complaint_about("twists 6\ntwists 6") == "15: `twists` is already on line 14"
  expect complaint_about("twists {each(0, 37)}") == "14: there can be from 1 to 36 twists"
  expect complaint_about("clearance {each(0.0, 1.5)}")
    .starts_with("14: the clearance is a fraction")
}

test "a damaged file is read or refused, and never crashes" (position: u16, new_byte: u8?) {
  var input = copy water.bytes
  index = Int(position) % input.size
  if new_byte is some(byte) { input[index] = byte } else { input.truncate(index) }
  family = parse(input.utf8_lossy()) catch _ { return }
  expect family.arrangements().full_count >= 1
}
