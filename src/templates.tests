import ./families
import ./samples

const coordinates = `{{coordinates}}`

fn sample() -> Molecule { molecules.build(families.parse(samples.water), [0, 1]) }
fn filled(source: [u8]) -> List<u8> { parse(source).fill("H-Cl", sample()) }
fn atom_lines(ending: Str) -> Text { sample().atoms().map(atom => atom.line()).join(ending) }

test "fills every blank, and keeps the blank lines that Gaussian needs at the end" {
  title = `{{name}}{{ name }} {rhf} {{formula}} {{atom_count}} {{charge}} {{multiplicity}}`
  expect filled("{title}\n{coordinates}\n\n")
    == "H-ClH-Cl \{rhf} ClHO 3 0 1\n{atom_lines("\n")}\n\n".bytes
}

test "keeps a template's line endings and encoding, but not its byte-order mark" {
  expect filled("\u{feff}{coordinates}\r\n") == "{atom_lines("\r\n")}\r\n".bytes
  expect filled(concat([[0xb9], "\n{coordinates}"])) == concat([[0xb9], "\n{atom_lines("\n")}"])
}

test "refuses a template that would lose or repeat atoms" {
  expect parse("0 1\n") fails Mistake { line: none, .. }
  expect parse("title\n! {coordinates}") fails Mistake { line: some(2), .. }
  expect parse("{coordinates}0") fails Mistake { line: some(1), .. }
  expect parse("{coordinates}\n\n{coordinates}") fails Mistake { line: some(3), .. }
}

test "refuses a blank that's misspelled or left open" {
  expect parse(`{{chrage}}`) fails Mistake {
    message: `{{chrage}} isn't one of: coordinates, name, formula, charge, multiplicity, atom_count`,
    ..,
  }

  expect parse(`{{charge}`) fails Mistake { message: `{{ has no }}`, .. }
}
