// Why the combinations of some reversible steps form a group.
part of symmetry

spec fn are_reversible(steps: [Swap], site_count: Int) -> Bool {
  every step in steps {
    fits(step, site_count, site_count) and leads_to(steps, step, range_list(0, site_count))
  }
}

// Whether the swap at this position is a step followed by an earlier swap.
spec fn has_parent(swaps: [Swap], steps: [Swap], at: Int) -> Bool {
  at < swaps.size and any parent in 0..at {
    any step in steps { swaps[at] == swapped(step, swaps[parent]) }
  }
}

spec fn are_made_from(swaps: [Swap], steps: [Swap], site_count: Int) -> Bool {
  swaps.size > 0
    and swaps[0] == range_list(0, site_count)
    and every at in 1..swaps.size { has_parent(swaps, steps, at) }
}

// Whether one more step never makes a new swap.
spec fn absorbs(swaps: [Swap], steps: [Swap]) -> Bool {
  every swap in swaps {
    every step in steps { includes(swaps, swapped(step, swap)) }
  }
}

spec fn are_combinations(swaps: [Swap], steps: [Swap], site_count: Int) -> Bool {
  site_count >= 0
    and are_reversible(steps, site_count)
    and are_made_from(swaps, steps, site_count)
    and absorbs(swaps, steps)
}

pub proof fn swaps_combine(items: [Int], first: [Int], second: [Int]) {
  require fits(second, first.size, first.size)
  claim swapped(swapped(items, first), second) == swapped(items, swapped(first, second))
}

pub proof fn identity_moves_nothing(items: [Int]) {
  claim swapped(items, range_list(0, items.size)) == items
  claim if fits(items, items.size, items.size) {
    swapped(range_list(0, items.size), items) == items
  }
}

proof fn combination_fits(swaps: [Swap], steps: [Swap], site_count: Int, at: Int) {
  require are_combinations(swaps, steps, site_count), 0 <= at < swaps.size
  decreases at
  claim fits(swaps[at], site_count, site_count)

  prove every parent in 0..at { fits(swaps[parent], site_count, site_count) } by {
    combination_fits(swaps, steps, site_count, parent)
  }
}

// By induction on how the swap at `at` was made: following it by any swap gives another, and every
// swap can be reached that way.
proof fn combination_combines(
  swaps: [Swap],
  steps: [Swap],
  site_count: Int,
  at: Int,
  other: [Int],
) {
  require are_combinations(swaps, steps, site_count), 0 <= at < swaps.size
  require includes(swaps, other), every swap in swaps { fits(swap, site_count, site_count) }
  decreases at
  claim includes(swaps, swapped(swaps[at], other))

  if at == 0 {
    identity_moves_nothing(other)  // The induction starts at the identity.
  } else {
    prove every parent in 0..at {
      every step in steps {
        includes(swaps, swapped(swapped(step, swaps[parent]), other))
      }
    } by {
      combination_combines(swaps, steps, site_count, parent, other)
      swaps_combine(step, swaps[parent], other)
    }
  }
}

proof fn step_can_be_undone(
  swaps: [Swap],
  site_count: Int,
  step: [Int],
  undo: [Int],
  rest: [Int],
  goal: [Int],
) {
  require every swap in swaps { fits(swap, site_count, site_count) }
  require rest.size == site_count, undo.size == site_count, fits(goal, site_count, site_count)
  require swapped(step, undo) == range_list(0, site_count),
    leads_to(swaps, rest, swapped(undo, goal))
  claim leads_to(swaps, swapped(step, rest), goal)
}

proof fn combination_leads_anywhere(
  swaps: [Swap],
  steps: [Swap],
  site_count: Int,
  at: Int,
  goal: [Int],
) {
  require are_combinations(swaps, steps, site_count), 0 <= at < swaps.size
  require includes(swaps, goal), every swap in swaps { fits(swap, site_count, site_count) }
  decreases at
  claim leads_to(swaps, swaps[at], goal)

  if at == 0 {
    identity_moves_nothing(goal)  // The induction starts at the identity.
  } else {
    prove every parent in 0..at {
      every step in steps { leads_to(swaps, swapped(step, swaps[parent]), goal) }
    } by {
      if steps.first_where(other => swapped(step, other) == range_list(0, site_count))
          is some(undo) {
        combination_leads_anywhere(swaps, steps, site_count, parent, swapped(undo, goal))
        step_can_be_undone(swaps, site_count, step, undo, swaps[parent], goal)
      }
    }
  }
}

proof fn combinations_are_closed(swaps: [Swap], steps: [Swap], site_count: Int) {
  require are_combinations(swaps, steps, site_count)
  claim is_closed(swaps, site_count)
  claim every step in steps { includes(swaps, step) }

  prove every at in 0..swaps.size { fits(swaps[at], site_count, site_count) } by {
    combination_fits(swaps, steps, site_count, at)
  }

  prove every at in 0..swaps.size {
    every other in swaps { includes(swaps, swapped(swaps[at], other)) }
  } by {
    combination_combines(swaps, steps, site_count, at, other)
  }

  prove every at in 0..swaps.size { leads_to(swaps, swaps[at], range_list(0, site_count)) } by {
    combination_leads_anywhere(swaps, steps, site_count, at, range_list(0, site_count))
  }

  prove every step in steps { includes(swaps, step) } by { identity_moves_nothing(step) }
}

proof fn sum_covers(swap: [Int], size: Int, weight: fn(Int) -> Int) {
  require size >= 0, every site in 0..size { swap.has(site) }
  require every site in swap { weight(site) >= 0 }
  decreases size
  claim range_list(0, size).sum(weight)
    <= swap.sum(site => if site < size { weight(site) } else { 0 })

  if size > 0 {
    sum_covers(swap, size - 1, weight)
    sum_gains(swap, size - 1, weight)
  }
}

proof fn sum_gains(swap: [Int], last: Int, weight: fn(Int) -> Int) {
  require every site in swap { weight(site) >= 0 }
  decreases swap.size
  claim swap.sum(site => if site < last + 1 { weight(site) } else { 0 })
    >= swap.sum(site => if site < last { weight(site) } else { 0 })
      + if swap.has(last) { weight(last) } else { 0 }

  if swap.size > 0 { sum_gains(swap[..swap.size - 1], last, weight) }
}

// Each swap can be undone, so it keeps every item.
pub proof fn swap_loses_nothing(all: Symmetry, swap: [Int], items: [Int], weight: fn(Int) -> Int) {
  require includes(all.swaps, swap), items.size == all.site_count
  require every item in items { weight(item) >= 0 }
  claim swapped(items, swap).sum(weight) >= items.sum(weight)

  if all.swaps.first_where(back => swapped(swap, back) == range_list(0, items.size)) is some(back) {
    sum_covers(swap, items.size, site => weight(items.get(site) else 0))
  }
}
