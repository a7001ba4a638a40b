import ./samples { atom }

expect symbols.size == 118 and Set.of(symbols).size == 118
expect main_group_radii.all(((listed, _)) => symbols.has(listed))
expect ["H", "c", "CL", "Br", "I", "Pt", "8"].filter_map(parse_element) == [1, 6, 17, 35, 53, 78, 8]
expect ["", "X", "0", "119", "C1"].all(word => parse_element(word) is none)

test "a symbol reads back" (element: Element) { expect parse_element(symbol(element)) == element }

test "bonds are told from contacts" {
  carbon = atom("C", 0, 0, 0)
  expect are_bonded([carbon, each(atom("H", 1.09, 0, 0), atom("I", 2.14, 0, 0))], 0, 1)
  expect not are_bonded([carbon, each(atom("H", 1.9, 0, 0), atom("C", 2.2, 0, 0))], 0, 1)
}

fn formula_of(text: Str) -> Text { formula(text.words().map(word => atom(word, 0, 0, 0))) }

expect formula_of("Br H C Cl H") == "CH2BrCl"
expect formula_of("H Br") == "BrH"

expect atom("Cl", -1.5, -1e-9, 10.1234567).line() == "Cl    -1.500000     0.000000    10.123457"
expect atom("H", -999999, -999999, 0).line() == "H  -999999.000000 -999999.000000     0.000000"

// Up to twice the largest coordinate that a file may give, with more places than are written.
type Coordinate = Int where -2_000_000_000_000_000 <= it <= 2_000_000_000_000_000

test "an atom's line is one line, and reads back as that atom" (
  element: Element,
  given: [Coordinate; 3],
) {
  xyz = given.map(value => F64(value) / 1e7)
  line = Atom { element, position: vectors.vec3(xyz[0], xyz[1], xyz[2]) }.line()
  words = line.words().list()
  expect line.lines().size == 1 and words.size == 4 and parse_element(words[0]) == element
  for axis, value in xyz {
    written = words[1 + axis].to_float() else panic("a coordinate is a number")
    expect (written - value).abs() < 6e-7
  }
}
