import random
import ./samples

fn refusal(family: Family) -> Text {
  refuse_long_names(family, family.roster(), "gjf") catch mistake {
    return "{mistake.line else 0}: {mistake.message.cut_text(", and").0}"
  }

  "accepted"
}

fn group_lines(name: Str) -> Text { "\ngroup {name}\nX 0 0 0\nF 0 0 1.35" }

test "names are refused just if a listed one is too long, and the longest is given" {
  set_time_limit(120s)
  var rng = random.new(1), refused = 0
  for _ in 0..200 {
    var text = "{samples.anthraquinone.cut_text("group H").0}\ngroup H\nX 0 0 0\nH 0 0 1.085"
    for letter in ["A", "B"] {
      name = letter.repeat(30 + rng.below(70))
      text += group_lines(name) + "\ncount 0 to {rng.below(4)} of {name}"
      text += "\ncount 0 to {rng.below(2)} of {name} at ({1 + rng.below(4)} {5 + rng.below(4)})"
    }

    family = families.parse(text)
    all = family.arrangements()
    var longest = 0, from = 0
    while from < all.full_count {
      (batch, next) = all.batch(from)
      for each in batch {
        longest = max(longest, "{family.molecule_name(each.groups)}.gjf".size)
      }

      from = next
    }

    if longest > 255 {
      expect refusal(family).ends_with("would be {longest} bytes")
      refused += 1
    } else {
      expect refusal(family) == "accepted"
    }
  }

  expect 30 < refused < 170
}

test "a huge family's names are judged without listing it" {
  (first, second) = ("A".repeat(31), "B".repeat(31))
  var text = "{samples.anthraquinone}"
  for index in 0..200 { text += group_lines("F{index}") }
  line = text.lines().size + 1
  text += group_lines(first) + group_lines(second)
  (limit, expected) = each(
    ("", "{line}: with this group on every site, a file's name would be 259 bytes"),
    (
      "count 0 to 0 of {first}",
      "{line + 3}: with this group on every site, a file's name would be 259 bytes",
    ),
    (
      "count 0 to 6 of {first}",
      "{line}: with this group on 6 sites, a file's name would be 259 bytes",
    ),
    ("count 0 to 7 of {first} {second}", "accepted"),
  )
  expect refusal(families.parse("{text}\n{limit}")) == expected
}
