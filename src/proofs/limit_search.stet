// Why the search never skips an arrangement that meets the limits.
part of limit_search

// Whether this start, with these groups on the remaining sites, meets the limits.
spec fn Start.works_with(self, ending: [Int], given: [Limit]) -> Bool {
  @totals.size == given.size and every at, limit in given {
    limit.least <= @totals[at] + limit.total(@site, ending) <= limit.most
  }
}

// Whether it works with none of the endings whose numbers are in `from..to`.
spec fn Start.fails_with(self, given: [Limit], size: Int, base: Int, from: Int, to: Int) -> Bool {
  every number in from..to { not @works_with(digits_of(number, size, base), given) }
}

spec fn Start.is_dead_end(self, given: [Limit], site_count: Int, base: Int) -> Bool {
  size = site_count - @site
  size >= 0 and @fails_with(given, size, base, 0, base.power(size))
}

// Whether `next` is this start, with this group on one more site. None stands for a hopeless one.
spec fn Start.steps_to(self, next: Start?, group: Int, given: [Limit]) -> Bool {
  @totals.size == given.size
    and if next is some(longer) {
      longer.site == @site + 1 and longer.totals.size == given.size and every at, limit in given {
        longer.totals[at] == @totals[at] + limit.weight(@site, group)
      }
    } else {
      any at, limit in given {
        not limit.reaches(@site + 1, @totals[at] + limit.weight(@site, group))
      }
    }
}

proof fn ending_fails(start: Start, next: Start?, group: Int, given: [Limit], rest: [Int]) {
  require start.site >= 0, start.steps_to(next, group, given)
  require if next is some(longer) { not longer.works_with(rest, given) }
  claim not start.works_with([group] + rest, given)

  prove every limit in given {
    limit.total(start.site, [group] + rest)
        == limit.weight(start.site, group) + limit.total(start.site + 1, rest)
      and limit.total(start.site + 1, rest) <= limit.heaviest_from(start.site + 1)
  } by {
    limits.total_is_bounded(limit, start.site + 1, rest)
  }
}

// The endings that begin with one group fail, as far as they fail for the next start.
proof fn endings_fail(
  start: Start,
  next: Start?,
  group: Int,
  given: [Limit],
  size: Int,
  base: Int,
  from: Int,
  to: Int,
) {
  require size >= 0, 0 <= group < base, 0 <= from, to <= base.power(size)
  require start.site >= 0, start.steps_to(next, group, given)
  require if next is some(longer) { longer.fails_with(given, size, base, from, to) }

  spec skipped = group * base.power(size)
  claim start.fails_with(given, size + 1, base, skipped + from, skipped + to)

  prove every number in skipped + from..skipped + to {
    not start.works_with(digits_of(number, size + 1, base), given)
  } by {
    numbering.first_digit_splits_off(group, number - skipped, size, base)
    ending_fails(start, next, group, given, digits_of(number - skipped, size, base))
  }
}
