// Why the declared swaps alone make the whole symmetry, though it's found with their inverses too.
// There are only so many swaps, so repeating one has to come full circle, and that undoes it.
part of symmetry

proof fn series_makes(series: Series, declared: [Swap], site_count: Int) {
  require every step in series.swaps { includes(declared, step) }
  claim is_combination(in_a_row(series.swaps, site_count), declared, site_count)
}

proof fn series_grows(step: [Int], rest: [Int], declared: [Swap], site_count: Int) {
  require includes(declared, step), is_combination(rest, declared, site_count)
  claim is_combination(swapped(step, rest), declared, site_count)

  prove every series: Series {
    if (every each in series.swaps { includes(declared, each) })
        and in_a_row(series.swaps, site_count) == rest {
      is_combination(swapped(step, rest), declared, site_count)
    }
  } by {
    series_makes(Series { swaps: [step] + series.swaps }, declared, site_count)
  }
}

// A step, this many times, followed by `rest`.
spec fn repeated(step: [Int], times: Int, rest: [Int]) -> [Int] {
  decreases times

  if times <= 0 { rest } else { swapped(step, repeated(step, times - 1, rest)) }
}

proof fn repeats_are_combinations(
  step: [Int],
  times: Int,
  rest: [Int],
  declared: [Swap],
  site_count: Int,
) {
  require includes(declared, step), is_combination(rest, declared, site_count)
  decreases times
  claim is_combination(repeated(step, times, rest), declared, site_count)

  if times > 0 {
    repeats_are_combinations(step, times - 1, rest, declared, site_count)
    series_grows(step, repeated(step, times - 1, rest), declared, site_count)
  }
}

proof fn repeats_stay_inside(swaps: [Swap], site_count: Int, step: [Int], times: Int, rest: [Int]) {
  require is_closed(swaps, site_count), includes(swaps, step), includes(swaps, rest)
  decreases times
  claim includes(swaps, repeated(step, times, rest))

  if times > 0 {
    repeats_stay_inside(swaps, site_count, step, times - 1, rest)
  }
}

proof fn undo_takes_one_off(
  swaps: [Swap],
  site_count: Int,
  step: [Int],
  undo: [Int],
  times: Int,
  rest: [Int],
) {
  require is_closed(swaps, site_count), includes(swaps, step), includes(swaps, rest)
  require swapped(undo, step) == range_list(0, site_count), times > 0
  claim swapped(undo, repeated(step, times, rest)) == repeated(step, times - 1, rest)

  repeats_stay_inside(swaps, site_count, step, times - 1, rest)
}

proof fn full_circle_undoes(
  swaps: [Swap],
  site_count: Int,
  step: [Int],
  undo: [Int],
  rest: [Int],
  fewer: Int,
  more: Int,
) {
  require is_closed(swaps, site_count), includes(swaps, step), includes(swaps, rest)
  require swapped(undo, step) == range_list(0, site_count)
  require 0 <= fewer < more, repeated(step, fewer, rest) == repeated(step, more, rest)
  decreases fewer
  claim swapped(undo, rest) == repeated(step, more - fewer - 1, rest)

  undo_takes_one_off(swaps, site_count, step, undo, more, rest)
  if fewer > 0 {
    undo_takes_one_off(swaps, site_count, step, undo, fewer, rest)
    full_circle_undoes(swaps, site_count, step, undo, rest, fewer - 1, more - 1)
  }
}

proof fn repeats_come_full_circle(swaps: [Swap], site_count: Int, step: [Int], rest: [Int]) {
  require is_closed(swaps, site_count), includes(swaps, step), includes(swaps, rest)
  claim any more in 0..swaps.size + 1 {
    any fewer in 0..more { repeated(step, fewer, rest) == repeated(step, more, rest) }
  }

  places = range_list(0, swaps.size + 1)
    .map(times => swaps.find_where(swap => swap == repeated(step, times, rest)) else 0)
  prove every times in 0..places.size {
    0 <= places[times] < swaps.size and swaps[places[times]] == repeated(step, times, rest)
  }

  if places.all_distinct(place => place) {
    pigeonhole_in_range(places, place => place, 0, swaps.size)
  }
}

proof fn undoing_is_a_combination(
  swaps: [Swap],
  declared: [Swap],
  site_count: Int,
  step: [Int],
  undo: [Int],
  rest: [Int],
) {
  require is_closed(swaps, site_count), includes(swaps, step), includes(swaps, rest)
  require includes(declared, step), is_combination(rest, declared, site_count)
  require swapped(undo, step) == range_list(0, site_count)
  claim is_combination(swapped(undo, rest), declared, site_count)

  repeats_come_full_circle(swaps, site_count, step, rest)
  prove every more in 0..swaps.size + 1 {
    every fewer in 0..more {
      if repeated(step, fewer, rest) == repeated(step, more, rest) {
        is_combination(swapped(undo, rest), declared, site_count)
      }
    }
  } by {
    full_circle_undoes(swaps, site_count, step, undo, rest, fewer, more)
    repeats_are_combinations(step, more - fewer - 1, rest, declared, site_count)
  }
}

proof fn needs_only_declared(
  swaps: [Swap],
  steps: [Swap],
  declared: [Swap],
  site_count: Int,
  at: Int,
) {
  require is_closed(swaps, site_count), are_made_from(swaps, steps, site_count)
  require 0 <= at < swaps.size, every swap in declared { includes(swaps, swap) }
  require every step in steps {
    includes(declared, step) or leads_to(declared, step, range_list(0, site_count))
  }

  decreases at
  claim is_combination(swaps[at], declared, site_count)

  series_makes(Series { swaps: [] }, declared, site_count)  // The empty series makes the identity.
  prove every parent in 0..at {
    every step in steps {
      is_combination(swapped(step, swaps[parent]), declared, site_count)
    }
  } by {
    needs_only_declared(swaps, steps, declared, site_count, parent)
    if includes(declared, step) {
      series_grows(step, swaps[parent], declared, site_count)
    } else if declared.first_where(swap => swapped(step, swap) == range_list(0, site_count))
        is some(undone) {
      undoing_is_a_combination(swaps, declared, site_count, undone, step, swaps[parent])
    }
  }
}
