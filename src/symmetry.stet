// The symmetry of a skeleton: all the ways to combine the site swaps that were declared.
part proofs/symmetry, proofs/combinations

pub const max_sites = 8  // This limit comes from the spec.

pub type SiteCount = Int where 1 <= it <= max_sites

// After a swap, each site holds what the site `swap[site]` held before.
pub type Swap = List<Int>

pub type Symmetry { pub readonly site_count: SiteCount, pub readonly swaps: List<Swap> }
  claim is_closed(@swaps, @site_count)

// What the sites hold after a swap. If `items` is a swap too, this is the two in a row.
pub spec fn swapped(items: [Int], swap: [Int]) -> [Int] { swap.map(site => items.get(site) else 0) }

// Whether there are `size` numbers, each in `0..limit`.
pub spec fn fits(items: [Int], size: Int, limit: Int) -> Bool {
  items.size == size and every item in items { 0 <= item < limit }
}

// Whether the swaps form a group, in the mathematical sense: one of them moves nothing, any two in
// a row make another, and each can be undone.
pub spec fn is_closed(swaps: [Swap], site_count: Int) -> Bool {
  (every swap in swaps { fits(swap, site_count, site_count) })
    and includes(swaps, range_list(0, site_count))
    and (every first in swaps {
      every second in swaps { includes(swaps, swapped(first, second)) }
    })
    and every first in swaps { leads_to(swaps, first, range_list(0, site_count)) }
}

pub spec fn includes(swaps: [Swap], wanted: [Int]) -> Bool {
  any swap in swaps { swap == wanted }
}

// Whether one of the swaps, after `first`, makes `goal`.
pub spec fn leads_to(swaps: [Swap], first: [Int], goal: [Int]) -> Bool {
  any second in swaps { swapped(first, second) == goal }
}

pub spec data Series { swaps: List<List<Int>> }

// The one swap that does what these do in a row.
pub spec fn in_a_row(series: [List<Int>], site_count: Int) -> [Int] {
  first = series.first() else return range_list(0, site_count)
  swapped(first, in_a_row(series[1..], site_count))
}

// Whether some series of the declared swaps, with any repeats, makes this one.
pub spec fn is_combination(swap: [Int], declared: [Swap], site_count: Int) -> Bool {
  any series: Series {
    (every step in series.swaps { includes(declared, step) })
      and in_a_row(series.swaps, site_count) == swap
  }
}

// Whether a swap names each site exactly once.
pub spec fn is_one_to_one(swap: [Int], site_count: Int) -> Bool {
  fits(swap, site_count, site_count)
    and (every site in 0..site_count { swap.has(site) })
    and every j in 0..site_count {
      every i in 0..j { swap[i] != swap[j] }
    }
}

pub fn is_swap(swap: [Int], site_count: SiteCount) -> Bool {
  claim result == is_one_to_one(swap, site_count)

  if swap.size != site_count { return false }
  for site, source in swap {
    if not (0 <= source < site_count) or not swap.has(site) { return false }
    if swap[..site].has(source) { return false }
  }

  true
}

// The swap that moves nothing.
pub fn identity(site_count: SiteCount) -> Swap {
  claim result == range_list(0, site_count)

  List.filled_by(site_count, site => site)
}

fn inverse(swap: [Int], site_count: SiteCount) -> Swap {
  proved require is_one_to_one(swap, site_count)
  claim fits(result, site_count, site_count)
  claim swapped(swap, result) == range_list(0, site_count)
  claim swapped(result, swap) == range_list(0, site_count)

  List.filled_by(site_count, site => Int(swap.find(site) else panic("a swap names every site")))
}

fn with_inverses(declared: [Swap], site_count: SiteCount) -> List<Swap> {
  proved require every swap in declared { is_one_to_one(swap, site_count) }
  claim are_reversible(result, site_count)
  claim every swap in declared { includes(result, swap) }
  claim every step in result {
    includes(declared, step) or leads_to(declared, step, range_list(0, site_count))
  }

  declared + declared.map(swap => inverse(swap, site_count))
}

pub fn combine(first: [Int], second: [Int]) -> Swap {
  claim result == swapped(first, second)

  second.map(site => first[site])
}

// Finds every swap that some series of the steps makes.
fn combinations(steps: [Swap], site_count: SiteCount) -> List<Swap> {
  claim are_made_from(result, steps, site_count)
  claim absorbs(result, steps)

  var swaps: List<Swap> = [identity(site_count)], seen = Set.of(swaps), done: Size = 0
  while done < swaps.size {
    invariant every swap in seen { includes(swaps, swap) }

    // Every step has been tried on the swaps that are done.
    invariant every at in 0..done {
      every step in steps { includes(swaps, swapped(step, swaps[at])) }
    }

    for tried, step in steps {
      invariant done < swaps.size and are_made_from(swaps, steps, site_count)
      invariant every swap in seen { includes(swaps, swap) }
      invariant every at in 0..tried { includes(swaps, swapped(steps[at], swaps[done])) }

      next = combine(step, swaps[done])
      if not seen.has(next) {
        seen.add(next)
        swaps.push(next)
      }
    }

    done += 1
  }

  swaps
}

pub fn Symmetry.new(site_count: SiteCount, declared: [Swap]) -> Symmetry {
  require declared.all(swap => is_swap(swap, site_count))
  claim result.site_count == site_count
  claim every swap in declared { includes(result.swaps, swap) }

  // Any other swap would drop real molecules as duplicates.
  claim every swap in result.swaps { is_combination(swap, declared, site_count) }

  steps = with_inverses(declared, site_count)
  swaps = combinations(steps, site_count)
  proof combinations_are_closed(swaps, steps, site_count)
  prove every at in 0..swaps.size { is_combination(swaps[at], declared, site_count) } by {
    needs_only_declared(swaps, steps, declared, site_count, at)
  }

  Symmetry { site_count, swaps }
}
