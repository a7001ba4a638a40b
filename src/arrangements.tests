import random
import ./symmetry { SiteCount, Swap }

fn every_batch(all: Arrangements) -> List<Distinct> {
  var joined = List<Distinct>(), from = 0
  while from < all.full_count {
    (batch, next) = all.batch(from)
    joined += batch
    from = next
  }

  joined
}

fn outputs(site_count: SiteCount, declared: [Swap], group_count: Int) -> List<Distinct> {
  all = Arrangements.of(Symmetry(site_count, declared), group_count) else panic("it's small")
  every_batch(all)
}

test "benzene has ortho, meta and para isomers" {
  found = outputs(6, [[1, 2, 3, 4, 5, 0], [0, 5, 4, 3, 2, 1]], 2)
  expect found.size == 13
  expect found.filter(each => each.groups.sum() == 2) == [
    Distinct { groups: [0, 0, 0, 0, 1, 1], stands_for: 6 },
    Distinct { groups: [0, 0, 0, 1, 0, 1], stands_for: 6 },
    Distinct { groups: [0, 0, 1, 0, 0, 1], stands_for: 3 },
  ]
}

test "there are the 75 known chloronaphthalenes" {
  found = outputs(8, [[3, 2, 1, 0, 7, 6, 5, 4], [7, 6, 5, 4, 3, 2, 1, 0]], 2)
  by_chlorines =
    List.filled_by(9, chlorines => Int(found.count(each => each.groups.sum() == chlorines)))
  expect by_chlorines == [1, 2, 10, 14, 22, 14, 10, 2, 1]
}

test "the largest count that fits works to its end, and a larger one is refused" {
  mirror = Symmetry(8, [[7, 6, 5, 4, 3, 2, 1, 0]])
  expect Arrangements.of(mirror, 235) is none
  all = Arrangements.of(mirror, 234) else panic("it fits")
  expect all.batch(all.full_count - 2).0
    == [Distinct { groups: List.filled(8, 233), stands_for: 1 }]
}

// Crosses off duplicates as one would by hand, by applying the declared swaps again and again.
fn by_hand(site_count: Int, declared: [Swap], group_count: Int) -> List<Distinct> {
  var all: List<List<Int>> = [[]]
  for _ in 0..site_count {
    all = all.flat_map(start => List.filled_by(group_count, group => start + [Int(group)]))
  }

  var crossed_off = Set<List<Int>>(), found = List<Distinct>()
  for groups in all {
    var waiting: List<List<Int>> = [groups], stands_for = 0
    while waiting.pop() is some(next) {
      if crossed_off.has(next) { continue }
      crossed_off.add(next)
      stands_for += 1
      for swap in declared { waiting.push(swap.map(site => next[site])) }
    }

    if stands_for > 0 { found.push(Distinct { groups, stands_for }) }
  }

  found
}

type FewSites = Int where 1 <= it <= 6
type Few = Int where 1 <= it <= 3

test "matches crossing off by hand" (
  site_count: FewSites,
  group_count: Few,
  swap_count: Few,
  seed: u32,
) {
  var rng = random.new(seed)
  var declared = List.filled(swap_count - 1, symmetry.identity(site_count))
  for edit swap in declared { rng.shuffle(edit swap) }
  expect outputs(site_count, declared, group_count) == by_hand(site_count, declared, group_count)
}

test "the batches join up into the whole list" {
  declared: List<Swap> = [[1, 0, 2, 3, 4, 5]]
  group_count = each(1, 4, 5)
  expect outputs(6, declared, group_count) == by_hand(6, declared, group_count)
}

test "the largest family's batches run from its first arrangement to its last" {
  all = Arrangements.of(Symmetry(8, []), 234) else panic("it fits")
  expect all.batch(0).0.first()?.groups == List.filled(8, 0)
  (last, next) = all.batch(all.full_count - 1000)
  expect last.last()?.groups == List.filled(8, 233) and next == all.full_count
}
