// The limits that choose part of a family.
import ./symmetry { swapped }

// Each group has a weight at each site, and an arrangement meets the limit if its weights add up to
// between `least` and `most`.
pub type Limit {
  pub readonly least: Int,
  pub readonly most: Int,
  pub readonly weights: List<List<Size>>,  // by site, and then by group
  heaviest: List<Int>,  // the most that the sites from each one on can weigh, and then 0
}
  claim @heaviest.size == @weights.size + 1
    and @heaviest[@weights.size] == 0
    and are_bounds(@heaviest, @weights, 0)

spec fn are_bounds(heaviest: [Int], weights: [List<Size>], from: Int) -> Bool {
  heaviest.size == weights.size + 1 and from >= 0 and every site in from..weights.size {
    heaviest[site] >= heaviest[site + 1] >= 0
      and every weight in weights[site] { heaviest[site] >= heaviest[site + 1] + weight }
  }
}

pub fn Limit.new(least: Int, most: Int, take weights: List<List<Size>>) -> Limit {
  claim result.least == least and result.most == most and result.weights == old weights

  var heaviest = List.filled(weights.size + 1, 0)
  for site, row in reverse weights {
    invariant are_bounds(heaviest, weights, site)
      and heaviest[weights.size] == 0
      and heaviest[site] >= 0

    heaviest[site] = heaviest[site + 1] + (row.max() else 0)
  }

  Limit { least, most, weights, heaviest }
}

pub spec fn Limit.weight(self, site: Int, group: Int) -> Int {
  if @weights.get(site) is some(row) and row.get(group) is some(weight) { weight } else { 0 }
}

// The weights of these groups, on the sites from this one on.
pub spec fn Limit.total(self, site: Int, groups: [Int]) -> Int {
  claim result >= 0

  first = groups.first() else return 0
  @weight(site, first) + @total(site + 1, groups[1..])
}

pub spec fn meets(groups: [Int], limits: [Limit]) -> Bool {
  every limit in limits { limit.least <= limit.total(0, groups) <= limit.most }
}

pub fn meets_all(groups: [Int], limits: [Limit]) -> Bool {
  claim result == meets(groups, limits)

  limits.all(limit => limit.is_met_by(groups))
}

pub fn Limit.is_met_by(self, groups: [Int]) -> Bool {
  claim result == (@least <= @total(0, groups) <= @most)

  var total = 0
  for site, group in groups {
    invariant total + @total(site, groups[site..]) == @total(0, groups)

    total += @weights[site][group]
  }

  @least <= total <= @most
}

// Whether the arrangement meets every limit once it has been swapped. This is asked for every swap,
// so it doesn't build the swapped list.
pub fn meets_after_swap(groups: [Int], swap: [Int], limits: [Limit]) -> Bool {
  claim result == meets(swapped(groups, swap), limits)

  limits.all(limit => limit.is_met_after_swap(groups, swap))
}

fn Limit.is_met_after_swap(self, groups: [Int], swap: [Int]) -> Bool {
  claim result == (@least <= @total(0, swapped(groups, swap)) <= @most)

  var total = 0
  for site, source in swap {
    invariant total + @total(site, swapped(groups, swap)[site..])
      == @total(0, swapped(groups, swap))

    total += @weights[site][groups[source]]
  }

  @least <= total <= @most
}

pub spec fn Limit.heaviest_from(self, site: Int) -> Int { @heaviest.get(site) else 0 }

pub proof fn total_is_bounded(limit: Limit, site: Int, groups: [Int]) {
  require site >= 0
  decreases groups.size
  claim limit.total(site, groups) <= limit.heaviest_from(site)

  if groups.size > 0 { total_is_bounded(limit, site + 1, groups[1..]) }
}

pub spec fn Limit.reaches(self, site: Int, so_far: Int) -> Bool {
  so_far <= @most and so_far + @heaviest_from(site) >= @least
}

// Whether the limit may still be met, if the sites before this one weigh `so_far`.
pub fn Limit.is_in_reach(self, site: Int, so_far: Int) -> Bool {
  claim result == @reaches(site, so_far)

  so_far <= @most and so_far + @heaviest[site] >= @least
}

pub spec fn Limit.counts(self, groups: [Bool], sites: [Bool]) -> Bool {
  every site in 0..sites.size {
    every group in 0..groups.size {
      @weight(site, group) == if sites[site] and groups[group] { 1 } else { 0 }
    }
  }
}

// Such a limit's total is the number of marked sites that have a marked group.
pub proof fn total_is_the_count(
  limit: Limit,
  groups: [Bool],
  sites: [Bool],
  chosen: [Int],
  from: Int,
) {
  require limit.counts(groups, sites), symmetry.fits(chosen, sites.size, groups.size)
  require 0 <= from <= sites.size
  decreases sites.size - from
  claim limit.total(from, chosen[from..])
    == range_list(from, sites.size).count(site => sites[site] and groups[chosen[site]])

  if from < sites.size { total_is_the_count(limit, groups, sites, chosen, from + 1) }
}

// Limits how many of the marked sites have one of the marked groups.
pub fn Limit.counting(least: Int, most: Int, groups: [Bool], sites: [Bool]) -> Limit {
  claim result.least == least and result.most == most and result.counts(groups, sites)

  weights = sites.map(
    is_counted => groups.map(is_named => Size(if is_counted and is_named { 1 } else { 0 }))
  )
  Limit(least, most, weights)
}
