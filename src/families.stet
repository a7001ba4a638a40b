// A family of molecules, as its file describes it.
part proofs/families

import ./arrangements { Arrangements }
import ./atoms { Atom }
import ./crowding { Clearance }
import ./groups { Group }
import ./limit_lines
import ./limits { Limit }
import ./mistakes { Mistake }
import ./references { Reference }
import ./rosters { Roster }
import ./sites { Site }
import ./statements { Keyword, Statement }
import ./symmetry { Swap, Symmetry }
import ./twists { TwistCount }

pub data DeclaredSwap { line: Int, swap: Swap }

pub type Family {
  pub readonly skeleton: List<Atom> = [],
  pub readonly charge: Int = 0,
  pub readonly sites: List<Site> = [],
  pub readonly swaps: List<DeclaredSwap> = [],
  pub readonly groups: List<Group> = [],
  pub readonly twist_count: TwistCount = 12,
  pub readonly clearance: Clearance = 0.65,

  // These are private, since they mustn't change how a molecule is built.
  limits: List<Limit> = [],
  references: List<Reference> = [],
}
  // These keep the molecules' names apart.
  claim every group in @groups { is_plain_name(group.name) }
  claim every j in 0..@groups.size {
    every i in 0..j { not @groups[i].name.equals_no_case_ascii(@groups[j].name) }
  }

  claim every reference in @references {
    symmetry.fits(reference.groups, @sites.size, @groups.size)
  }

spec fn is_plain_name(name: [u8]) -> Bool {
  every c in name { c is 'a'..='z' | 'A'..='Z' | '0'..='9' | '_' }
}

// Statements may come in any order, but sites need the skeleton, and swaps need every site. The
// rest of this order only decides which of several mistakes is reported.
table reading_order(keyword: Keyword) -> Int {
  :skeleton       => 0
  :site           => 1
  :swap           => 2
  :group          => 3
  :twists         => 4
  :clearance      => 5
  :count or :also => 6
}

// The part of a statement that has to wait until every site and group is known.
type Postponed = skeleton_charge | takes(site: Int, groups: List<Text>) | count | also

pub fn parse(text: Str) -> Family {
  var parsed = statements.parse(text)
  parsed.sort_by(statement => reading_order(statement.keyword))
  var family = Family {}, waiting = List<(Statement, Postponed)>()
  for statement in take parsed {
    rest = family.add(statement) catch mistake { fail mistake.on_line(statement.line) }
    if rest is some(postponed) { waiting.push((statement, postponed)) }
  }

  if family.sites.is_empty() { fail Mistake("there's no `site` line") }
  if family.groups.is_empty() { fail Mistake("there's no `group` line") }

  site_names = family.sites.map(site => site.name)
  group_names = family.groups.map(group => group.name)
  waiting.sort_by(((statement, _)) => statement.line)
  for (statement, postponed) in waiting {
    family.finish(statement, postponed, site_names, group_names) catch mistake {
      fail mistake.on_line(statement.line)
    }
  }

  family
}

pub fn Family.arrangements(self) -> Arrangements {
  claim if succeeds {
    result.group_count == @groups.size
      and result.symmetry.site_count == @sites.size
      and result.limits == @limits
  }

  claim if succeeds { result.representatives().size > 0 }

  // The symmetry has the file's swaps and their combinations, and nothing else.
  claim if succeeds {
    (every declared in @swaps { symmetry.includes(result.symmetry.swaps, declared.swap) })
      and every swap in result.symmetry.swaps {
        symmetry.is_combination(swap, @swaps.map(declared => declared.swap), @sites.size)
      }
  }

  site_symmetry = Symmetry(@sites.size, @swaps.map(declared => declared.swap))
  series = Arrangements.of(site_symmetry, @groups.size, @limits)
    else fail Mistake("{@groups.size} groups on {@sites.size} sites are too many to count")
  if not series.chooses_any() { fail Mistake("no arrangement meets the limits") }
  series
}

pub fn Family.roster(self) -> Roster {
  claim if succeeds {
    identical(result.series, @arrangements())
      and result.series.group_count == @groups.size
      and result.added == rosters.added_for(@references, result.series)
  }

  Roster(@arrangements(), @references)
}

// Whether a site replaces this atom of the skeleton.
pub fn Family.is_replaced(self, atom: Int) -> Bool { @sites.any(site => site.replaced == atom) }

// A molecule is named by its groups, in the order of the sites.
pub spec fn Family.name_of(self, chosen: [Int]) -> [u8] {
  chosen.map(group => @group_name(group)).join("-")
}

pub spec fn Family.group_name(self, group: Int) -> [u8] {
  if @groups.get(group) is some(found) { found.name.bytes } else { [] }
}

pub fn Family.molecule_name(self, chosen: [Int]) -> Text {
  claim result == @name_of(chosen)

  chosen.map(group => @groups[group].name).join("-")
}

// Two arrangements never have the same name, even on a disk that ignores case.
pub proof fn names_differ(family: Family, a: [Int], b: [Int]) {
  require symmetry.fits(a, b.size, family.groups.size), symmetry.fits(b, a.size, family.groups.size)
  decreases a.size
  claim if family.name_of(a).equals_no_case_ascii(family.name_of(b)) { a == b }

  last = a.size - 1
  if last > 0 {
    name_grows(family, a)  // Each name ends with a dash and its last group's name.
    name_grows(family, b)  // No group's name has a dash, so those two dashes line up.
    names_differ(family, a[..last], b[..last])
    last_dash_splits(
      family.name_of(a[..last]),
      family.group_name(a[last]),
      family.name_of(b[..last]),
      family.group_name(b[last]),
    )
  }

  if last >= 0 { group_names_differ(family, a[last], b[last]) }
}

// Adds what it can of a statement, and returns any part that has to wait.
fn Family.add(edit self, statement: Statement) -> Postponed? {
  proved require @references.is_empty()

  match statement.keyword {
    :skeleton => {
      @set_skeleton(statement)
      return :skeleton_charge
    }
    :site => {
      line = parse_site_line(statement)
      @add_site(line.name, line.atom_number)
      if line.takes is some(names) { return :takes(site: @sites.size - 1, groups: names) }
    }
    :swap => @swaps.push(DeclaredSwap { line: statement.line, swap: parse_swap(statement, @sites) })
    :group => @add_group(statement)
    :twists => @twist_count = parse_twist_count(statement)
    :clearance => @clearance = parse_clearance(statement)
    :count => return :count
    :also => return :also
  }

  none
}

fn Family.finish(
  edit self,
  statement: Statement,
  postponed: Postponed,
  site_names: [Text],
  group_names: [Text],
) {
  proved require group_names.size == @groups.size

  match postponed {
    :skeleton_charge => @refuse_impossible_charge()
    :takes(site, names) =>
      @limits.push(limit_lines.parse_takes(statement, names, site, @sites.size, group_names))
    :count => @limits.push(limit_lines.parse_count(statement, site_names, group_names))
    :also => @references.push(references.parse(statement, @sites.size, group_names))
  }
}

fn Family.set_skeleton(edit self, statement: Statement) {
  @charge = parse_charge(statement.words) else fail statement.misuse()
  if statement.atoms.is_empty() { fail Mistake("the skeleton has no atoms") }
  if not statement.markers.is_empty() { fail Mistake("only a group can have an X") }
  atoms.refuse_overlap(statement.atoms)
  @skeleton = statement.atoms
}

fn Family.refuse_impossible_charge(self) {
  var protons = 0
  for index, atom in @skeleton {
    if not @is_replaced(index) { protons += atom.element }
  }

  if @charge > protons {
    fail Mistake(
      "the skeleton's charge can be at most {protons}, which leaves no electrons on the atoms that stay"
    )
  }
}

data SiteLine { name: Text, atom_number: Int, takes: List<Text>? }

fn parse_site_line(statement: Statement) -> SiteLine {
  [name, "replaces", digits, ..] = statement.words else fail statement.misuse()
  atom_number = digits.to_int() else fail statement.misuse()
  match statement.words[3..] {
    [] => SiteLine { name, atom_number, takes: none }
    ["takes", ..] => SiteLine { name, atom_number, takes: statement.words[4..] }
    else => fail statement.misuse()
  }
}

// `number` is the atom that it replaces, counting from 1.
fn Family.add_site(edit self, name: Str, number: Int) {
  proved require @references.is_empty()  // They have a group for each site so far.

  if @skeleton.is_empty() { fail Mistake("there's no skeleton for this site to be on") }
  if @sites.size == symmetry.max_sites {
    fail Mistake("there can be at most {symmetry.max_sites} sites")
  }

  if name.has('(') or name.has(')') { fail Mistake("a site's name can't have parentheses") }
  if not (1 <= number <= @skeleton.size) {
    fail Mistake("the skeleton's atoms are numbered from 1 to {@skeleton.size}")
  }

  site = Site(name, @skeleton, number - 1)
  for other in @sites {
    if other.name == name { fail Mistake("there's already a site {name}") }
    if other.replaced == site.replaced {
      fail Mistake("site {other.name} already replaces atom {number}")
    }

    if other.replaced == site.anchor or other.anchor == site.replaced {
      fail Mistake("sites {other.name} and {name} replace both ends of one bond")
    }
  }

  @sites.push(site)
}

const name_characters = ascii_set_where(c => c is 'a'..='z' | 'A'..='Z' | '0'..='9' | '_')

fn Family.add_group(edit self, statement: Statement) {
  name = statement.words.first() else fail statement.misuse()
  charge = parse_charge(statement.words[1..]) else fail statement.misuse()

  // Names become file names, and some disks ignore their case.
  if not name.bytes.all(byte => name_characters.has(byte)) {
    fail Mistake("a group's name can only have A to Z, a to z, digits and _")
  }

  if @groups.first_where(other => other.name.equals_no_case_ascii(name)) is some(twin) {
    fail Mistake("there's already a group {twin.name}")
  }

  [anchor] = statement.markers
    else fail Mistake("group {name} needs one X line, for where the skeleton's atom would be")
  @groups.push(Group(name, statement.line, charge, anchor, statement.atoms))
}

fn parse_charge(words: [Text]) -> Int? {
  match words {
    [] => 0
    ["charge", number] => Int(try i32.of(try number.to_int()))
    else => none
  }
}

fn parse_twist_count(statement: Statement) -> TwistCount {
  [word] = statement.words else fail statement.misuse()
  count = word.to_int() else fail statement.misuse()
  TwistCount.of(count) else fail Mistake("there can be from 1 to {twists.max_twists} twists")
}

fn parse_clearance(statement: Statement) -> Clearance {
  [word] = statement.words else fail statement.misuse()
  Clearance.of(statements.decimal(word)) else fail Mistake(
    "the clearance is a fraction of the van der Waals radii, above 0 and at most 1"
  )
}

// Reads cycles, as in "(1 4)(2 3)".
fn parse_swap(statement: Statement, known: [Site]) -> Swap {
  var swap = List.filled_by(known.size, site => Int(site)), moved = Set<Int>()
  text = statement.words.join(" ")
  cycles = text.strip_suffix(")") else fail statement.misuse()
  for piece in cycles.split(')') {
    names = piece.trim().strip_prefix("(") else fail statement.misuse()
    var cycle = List<Int>()
    for name in names.words() {
      site = known.find_where(each => each.name == name) else fail Mistake("there's no site {name}")
      if moved.has(site) { fail Mistake("site {name} is in this swap twice") }
      moved.add(site)
      cycle.push(site)
    }

    if cycle.is_empty() { fail statement.misuse() }
    for at, site in cycle { swap[cycle[(at + 1) % cycle.size]] = site }
  }

  swap
}
