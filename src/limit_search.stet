// Finds the next arrangement that meets some limits, without visiting those in between.
//
// It fills the sites in order, and backs up as soon as a limit is out of reach. Limits can also
// rule out together what none does alone, so it remembers the dead ends that it has explored. Each
// limit that it tracks multiplies those, so it tracks one only after an answer has broken it.
part proofs/limit_search

import ./limits { Limit, meets }
import ./numbering { digits, digits_of }
import ./symmetry { SiteCount }

// All that matters about the sites before `site`: the weight that they have for each tracked limit.
data Start { site: Int, totals: List<Int> }

pub type Search {
  pub readonly site_count: SiteCount,
  pub readonly group_count: Int,
  pub readonly limits: List<Limit>,
  tracked: List<Limit> = [],
  dead_ends: Set<Start> = Set(),
}
  claim @group_count >= 1
  claim every limit in @tracked { @limits.has(limit) }
  claim every start in @dead_ends { start.is_dead_end(@tracked, @site_count, @group_count) }

pub spec fn Search.is_about(self, site_count: Int, group_count: Int, given: [Limit]) -> Bool {
  @site_count == site_count and @group_count == group_count and @limits == given
}

pub spec fn Search.accepts(self, number: Int) -> Bool {
  meets(digits_of(number, @site_count, @group_count), @limits)
}

pub fn Search.new(site_count: SiteCount, group_count: Int, take given: List<Limit>) -> Search {
  require group_count >= 1
  claim result.is_about(site_count, group_count, old given)

  Search { site_count, group_count, limits: given }
}

// Returns the lowest number, from this one on, of an arrangement that meets the limits.
pub fn Search.first(edit self, from: Int) -> Int? {
  spec end = (old @group_count).power(old @site_count)

  proved require 0 <= from < end

  claim @is_about(old @site_count, old @group_count, old @limits)
  claim if result is some(found) { from <= found < end and @accepts(found) }
  claim every skipped in from..(result else end) { not @accepts(skipped) }

  var number = from
  loop {
    invariant every skipped in from..number { not @accepts(skipped) }

    start = Start { site: 0, totals: List.filled(@tracked.size, 0) }
    answer = @first_ending(start, number)
    prove every skipped in number..(answer else end) { not @accepts(skipped) }

    number = try answer
    groups = digits(number, @site_count, @group_count)
    broken = @limits.first_where(limit => not limit.is_met_by(groups)) else return number
    @tracked.push(broken)
    @dead_ends = Set()
  }
}

// An ending is the groups of the remaining sites, read as a number.
fn Search.first_ending(edit self, start: Start, from: Int) -> Int? {
  spec size = (old @site_count) - start.site
  spec end = (old @group_count).power(size)

  proved require 0 <= start.site <= @site_count and 0 <= from < end
  proved require start.totals.size == @tracked.size

  claim @is_about(old @site_count, old @group_count, old @limits) and @tracked == old @tracked
  claim if result is some(found) { from <= found < end }
  claim start.fails_with(@tracked, size, @group_count, from, result else end)

  if start.site == @site_count { return 0 }
  if @dead_ends.has(start) { return none }

  place_value = @group_count.pow(@site_count - start.site - 1)
  for group in from / place_value..@group_count {
    invariant start.fails_with(@tracked, size, @group_count, from, group * place_value)

    skipped = group * place_value
    rest_from = max(from - skipped, 0)
    next = start.followed_by(group, @tracked)
    rest = if next is some(longer) { @first_ending(longer, rest_from) } else { none }
    proof endings_fail(
      start,
      next,
      group,
      @tracked,
      size - 1,
      @group_count,
      rest_from,
      rest else place_value,
    )
    if rest is some(found) { return skipped + found }
  }

  if from == 0 { @dead_ends.add(start) }
  none
}

// Returns none if this group on the next site puts a limit out of reach.
fn Start.followed_by(self, group: Int, given: [Limit]) -> Start? {
  proved require @totals.size == given.size
  claim @steps_to(result, group, given)

  for at, limit in given {
    if not limit.is_in_reach(@site + 1, @totals[at] + limit.weights[@site][group]) { return none }
  }

  totals = List.filled_by(given.size, at => @totals[at] + given[at].weights[@site][group])
  Start { site: @site + 1, totals }
}
