// Reads the limits in a family file: a `count` line, or what a `site` line takes.
import ./limits { Limit }
import ./mistakes { Mistake }
import ./statements { Statement }

// `taken` is the names after `takes` on this site's line, and `groups` is the family's names.
pub fn parse_takes(
  statement: Statement,
  taken: [Text],
  site: Int,
  site_count: Int,
  groups: [Text],
) -> Limit {
  just_this_site = List.filled_by(site_count, each => each == site)
  Limit.counting(1, 1, marks(statement, "group", taken, groups), just_this_site)
}

// `sites` and `groups` are the family's names.
pub fn parse_count(statement: Statement, sites: [Text], groups: [Text]) -> Limit {
  [least, "to", most, "of", ..] = statement.words else fail statement.misuse()
  (low, high) = (significant_digits(least), significant_digits(most))
  if (low.size, low) > (high.size, high) {
    fail Mistake("the least, {least}, is above the most, {most}")
  }

  lists = statement.words[4..].join(" ")
  (start, bracketed) = lists.cut('(')
  var group_names = words_of(start), site_names = copy sites
  if bracketed is some(rest) {
    (inside, some("")) = rest.cut(')') else fail statement.misuse()
    if group_names.pop() != "at" { fail statement.misuse() }
    site_names = words_of(inside)
  } else if group_names.has("at") and not groups.has("at") {
    fail statement.misuse()
  }

  Limit.counting(
    count_from(low),
    count_from(high),
    marks(statement, "group", group_names, groups),
    marks(statement, "site", site_names, sites),
  )
}

fn words_of(text: Str) -> List<Text> { text.words().map(word => "{word}") }

// Bounds are compared as digits, since they can be too large for an Int.
fn significant_digits(word: Str) -> Str {
  digits = word.trim_prefix("+")
  if digits.is_empty() or not digits.bytes.all(byte => byte.is_digit()) {
    fail Mistake("{word} isn't a whole number from 0 up")
  }

  digits[min(digits.skip(0, "0"), digits.size - 1)..]
}

// All counts above the number of sites mean the same.
fn count_from(digits: Str) -> Int { digits.to_int() else Int.max_value() }

// Says of each known name whether it's in the list.
fn marks(statement: Statement, kind: Str, list: [Text], known: [Text]) -> List<Bool> {
  if list.is_empty() { fail statement.misuse() }
  var marked = List.filled(known.size, false)
  for name in list {
    at = known.find(name) else fail Mistake("there's no {kind} {name}")
    if marked[at] { fail Mistake("{kind} {name} is in this list twice") }
    marked[at] = true
  }

  marked
}
