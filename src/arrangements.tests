import random
import ./rosters { Roster, every_batch }
import ./symmetry { SiteCount, Swap }

// A `count` line, with a mark for each group and site that it names.
data Count { least: Int, most: Int, groups: List<Bool>, sites: List<Bool> }

fn Count.limit(self) -> Limit { Limit.counting(@least, @most, @groups, @sites) }

fn Count.allows(self, groups: [Int]) -> Bool {
  var count = 0
  for site, group in groups {
    if @sites[site] and @groups[group] { count += 1 }
  }

  @least <= count <= @most
}

fn representatives(
  site_count: SiteCount,
  declared: [Swap],
  group_count: Int,
  counts: [Count] = [],
) -> List<Distinct> {
  series = Arrangements.of(
    Symmetry(site_count, declared),
    group_count,
    counts.map(count => count.limit()),
  ) else panic("it fits")
  found = every_batch(Roster(series, []))
  expect series.chooses_any() == (found.size > 0)
  found
}

test "benzene has ortho, meta and para isomers" {
  found = representatives(6, [[1, 2, 3, 4, 5, 0], [0, 5, 4, 3, 2, 1]], 2)
  expect found.size == 13
  expect found.filter(each => each.groups.sum() == 2) == [
    Distinct { groups: [0, 0, 0, 0, 1, 1], stands_for: 6 },
    Distinct { groups: [0, 0, 0, 1, 0, 1], stands_for: 6 },
    Distinct { groups: [0, 0, 1, 0, 0, 1], stands_for: 3 },
  ]
}

test "there are the 75 known chloronaphthalenes" {
  found = representatives(8, [[3, 2, 1, 0, 7, 6, 5, 4], [7, 6, 5, 4, 3, 2, 1, 0]], 2)
  by_chlorines =
    List.filled_by(9, chlorines => Int(found.count(each => each.groups.sum() == chlorines)))
  expect by_chlorines == [1, 2, 10, 14, 22, 14, 10, 2, 1]
}

test "the largest count that fits works to its end, and a larger one is refused" {
  mirror = Symmetry(8, [[7, 6, 5, 4, 3, 2, 1, 0]])
  expect Arrangements.of(mirror, 235) is none
  series = Arrangements.of(mirror, 234) else panic("it fits")
  expect series.batch(series.full_count - 2).0
    == [Distinct { groups: List.filled(8, 233), stands_for: 1 }]
}

// Crosses off duplicates as one would by hand, by applying the declared swaps again and again.
fn by_hand(
  site_count: Int,
  declared: [Swap],
  group_count: Int,
  counts: [Count] = [],
) -> List<Distinct> {
  var all: List<List<Int>> = [[]]
  for _ in 0..site_count {
    all = all.flat_map(start => List.filled_by(group_count, group => start + [Int(group)]))
  }

  var crossed_off = Set<List<Int>>(), found = List<Distinct>()
  for groups in all {
    if not counts.all(count => count.allows(groups)) { continue }
    var waiting: List<List<Int>> = [groups], stands_for = 0
    while waiting.pop() is some(next) {
      if crossed_off.has(next) { continue }
      crossed_off.add(next)
      if counts.all(count => count.allows(next)) { stands_for += 1 }
      for swap in declared { waiting.push(swap.map(site => next[site])) }
    }

    if stands_for > 0 { found.push(Distinct { groups, stands_for }) }
  }

  found
}

type FewSites = Int where 1 <= it <= 6
type Few = Int where 1 <= it <= 3

test "matches crossing off by hand" (
  site_count: FewSites,
  group_count: Few,
  swap_count: Few,
  seed: u32,
) {
  var rng = random.new(seed)
  var declared = List.filled(swap_count - 1, symmetry.identity(site_count))
  for edit swap in declared { rng.shuffle(edit swap) }
  expect representatives(site_count, declared, group_count)
    == by_hand(site_count, declared, group_count)
}

fn random_count(edit rng: random.Rng, site_count: Int, group_count: Int) -> Count {
  is_everywhere = rng.below(2) == 0
  var groups = List<Bool>(), sites = List<Bool>()
  for _ in 0..group_count { groups.push(rng.below(2) == 0) }
  for _ in 0..site_count { sites.push(is_everywhere or rng.below(2) == 0) }
  least = if rng.below(2) == 0 { 0 } else { rng.below(sites.count(is_named => is_named) + 1) }
  Count { least, most: least + rng.below(4), groups, sites }
}

test "matches crossing off by hand, under 600 draws of overlapping and lopsided limits" {
  set_time_limit(120s)
  var rng = random.new(1), empty = 0
  for _ in 0..600 {
    site_count = SiteCount(1 + rng.below(5))
    group_count = 2 + rng.below(3)
    var declared = List.filled(rng.below(3), symmetry.identity(site_count)), counts = List<Count>()
    for edit swap in declared { rng.shuffle(edit swap) }
    for _ in 0..=rng.below(4) { counts.push(random_count(edit rng, site_count, group_count)) }
    found = representatives(site_count, declared, group_count, counts)
    expect found == by_hand(site_count, declared, group_count, counts)
    if found.is_empty() { empty += 1 }
  }

  expect 50 < empty < 300
}

// Names these groups of the largest family's 234, and these of its 8 sites.
fn among_234(
  least: Int,
  most: Int,
  groups: [Int],
  sites: [Int] = [0, 1, 2, 3, 4, 5, 6, 7],
) -> Count {
  Count {
    least,
    most,
    groups: List.filled_by(234, group => groups.has(group)),
    sites: List.filled_by(8, site => sites.has(site)),
  }
}

test "a small part of the largest family is found, however it's limited" {
  hydrogen = each(0, 100, 233)
  others = List.filled_by(234, group => Int(group)).filter(group => group != hydrogen)
  (counts, chosen): (List<Count>, Int) = each(
    ([among_234(0, 1, others)], 1 + 8 * 233),
    ([among_234(7, 8, [hydrogen])], 1 + 8 * 233),
    (List.filled_by(8, site => among_234(1, 1, [hydrogen, 7], [site])), 256),
    ([among_234(4, 8, [hydrogen]), among_234(4, 8, [7])], 70),
    ([among_234(5, 8, [hydrogen]), among_234(3, 3, [7], [5, 6, 7])], 1),
  )
  found = representatives(8, [[7, 6, 5, 4, 3, 2, 1, 0]], 234, counts)
  expect found.sum(each => each.stands_for) == chosen
}

test "limits that only clash together are found to choose nothing, even at the last site" {
  counts: List<Count> = each(
    [among_234(1, 1, [3], [7]), among_234(1, 1, [4], [7])],
    [among_234(1, 1, [3], [7]), among_234(0, 0, [3])],
    [among_234(5, 8, [3]), among_234(4, 8, [4])],
    [among_234(9, 9, [3])],
  )
  expect representatives(8, [], 234, counts) == []
}

test "a clash is found among a limit for each of 234 groups" {
  counts = List.filled_by(234, group => among_234(0, 1, [group]))
    + [among_234(1, 1, [3], [7]), among_234(1, 1, [4], [7])]
  expect representatives(8, [], 234, counts) == []
}

test "the batches join up under a limit" {
  declared: List<Swap> = [[1, 2, 3, 4, 5, 0]]
  groups: List<Bool> = [false, true, false, true, false]
  counts = [Count { least: 1, most: 2, groups, sites: [true, false, true, true, false, true] }]
  expect representatives(6, declared, 5, counts) == by_hand(6, declared, 5, counts)
}

test "the batches join up into the whole list" {
  declared: List<Swap> = [[1, 0, 2, 3, 4, 5]]
  group_count = each(1, 4, 5)
  expect representatives(6, declared, group_count) == by_hand(6, declared, group_count)
}

test "the largest family's batches run from its first arrangement to its last" {
  series = Arrangements.of(Symmetry(8, []), 234) else panic("it fits")
  expect series.batch(0).0.first()?.groups == List.filled(8, 0)
  (last, next) = series.batch(series.full_count - 1000)
  expect last.last()?.groups == List.filled(8, 233) and next == series.full_count
}
