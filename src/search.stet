// Finds the next arrangement that meets some limits, without visiting those in between.
//
// It fills the sites in order, and backs up as soon as a limit is out of reach. Limits can also
// rule out together what none does alone, so it remembers the dead ends that it has explored. Each
// limit that it tracks multiplies those, so it tracks one only after an answer has broken it.
import ./limits { Limit, meets }
import ./numbering { digits, digits_of }
import ./symmetry { SiteCount }

// All that matters about the sites before `site`: the weight that they have for each tracked limit.
data Start { site: Int, totals: List<Int> }

pub type Search {
  pub readonly site_count: SiteCount,
  pub readonly group_count: Int,
  pub readonly limits: List<Limit>,
  tracked: List<Limit> = [],
  dead_ends: Set<Start> = Set(),
}

pub fn Search.new(site_count: SiteCount, group_count: Int, take given: List<Limit>) -> Search {
  Search { site_count, group_count, limits: given }
}

// Returns the lowest number, from this one on, of an arrangement that meets the limits.
pub fn Search.first(edit self, from: Int) -> Int? {
  unmoved = symmetry.identity(@site_count)
  var number = from
  loop {
    number = try @first_ending(Start { site: 0, totals: List.filled(@tracked.size, 0) }, number)
    groups = digits(number, @site_count, @group_count)
    broken =
      @limits.first_where(limit => not limit.is_met_after_swap(groups, unmoved)) else return number
    @tracked.push(broken)
    @dead_ends = Set()
  }
}

// An ending is the groups of the remaining sites, read as a number.
fn Search.first_ending(edit self, start: Start, from: Int) -> Int? {
  if start.site == @site_count { return 0 }
  if @dead_ends.has(start) { return none }

  place_value = @group_count.pow(@site_count - start.site - 1)
  for group in from / place_value..@group_count {
    next = start.followed_by(group, @tracked) else continue
    skipped = group * place_value
    if @first_ending(next, max(from - skipped, 0)) is some(rest) { return skipped + rest }
  }

  if from == 0 { @dead_ends.add(start) }
  none
}

// Returns none if this group on the next site puts a limit out of reach.
fn Start.followed_by(self, group: Int, given: [Limit]) -> Start? {
  for at, limit in given {
    if not limit.is_in_reach(@site + 1, @totals[at] + limit.weights[@site][group]) { return none }
  }

  totals = List.filled_by(given.size, at => @totals[at] + given[at].weights[@site][group])
  Start { site: @site + 1, totals }
}
