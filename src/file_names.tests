import random
import ./rosters { every_batch }
import ./samples { one_atom_group }

fn refusal(family: Family) -> Text {
  refuse_long_names(family, family.roster(), "gjf") catch mistake {
    return "{mistake.line else 0}: {mistake.message.cut_text(", and").0}"
  }

  "accepted"
}

test "names are refused just if a listed one is too long, and the longest is given" {
  set_time_limit(120s)
  var rng = random.new(1), refused = 0
  for _ in 0..200 {
    var text = samples.anthraquinone.cut_text("group H").0 + one_atom_group("H", 1.085)
    for letter in ["A", "B"] {
      name = letter.repeat(30 + rng.below(70))
      text += one_atom_group("F", 1.35, name: name) + "\ncount 0 to {rng.below(4)} of {name}"
      text += "\ncount 0 to {rng.below(2)} of {name} at ({1 + rng.below(4)} {5 + rng.below(4)})"
    }

    family = families.parse(text)
    sizes = every_batch(family.roster()).map(each => "{family.molecule_name(each.groups)}.gjf".size)
    longest = sizes.max() else panic("the bare skeleton is chosen")
    if longest > 255 {
      expect refusal(family).ends_with("would be {longest} bytes")
      refused += 1
    } else {
      expect refusal(family) == "accepted"
    }
  }

  expect 30 < refused < 170
}

test "a huge family's names are judged without listing it" {
  (first, second) = ("A".repeat(31), "B".repeat(31))
  var text = "{samples.anthraquinone}"
  for index in 0..200 { text += one_atom_group("F", 1.35, name: "F{index}") }
  line = text.lines().size + 2
  text += one_atom_group("F", 1.35, name: first) + one_atom_group("F", 1.35, name: second)
  (limit, expected) = each(
    ("", "{line}: with this group on every site, a file's name would be 259 bytes"),
    (
      "count 0 to 0 of {first}",
      "{line + 4}: with this group on every site, a file's name would be 259 bytes",
    ),
    (
      "count 0 to 6 of {first}",
      "{line}: with this group on 6 sites, a file's name would be 259 bytes",
    ),
    ("count 0 to 7 of {first} {second}", "accepted"),
  )
  expect refusal(families.parse("{text}\n{limit}")) == expected
}
