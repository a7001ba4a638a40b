// The limits that choose part of a family.
import ./symmetry { swapped }

// Each group has a weight at each site, and an arrangement meets the limit if its weights add up to
// between `least` and `most`.
pub type Limit {
  pub readonly least: Int,
  pub readonly most: Int,
  pub readonly weights: List<List<Size>>,  // by site, and then by group
  heaviest: List<Int>,  // the most that the sites from each one on can weigh, and then 0
}

pub fn Limit.new(least: Int, most: Int, take weights: List<List<Size>>) -> Limit {
  var heaviest = List.filled(weights.size + 1, 0)
  for site, row in reverse weights { heaviest[site] = heaviest[site + 1] + (row.max() else 0) }
  Limit { least, most, weights, heaviest }
}

pub spec fn Limit.weight(self, site: Int, group: Int) -> Int {
  if @weights.get(site) is some(row) and row.get(group) is some(weight) { weight } else { 0 }
}

// The weights of these groups, on the sites from this one on.
pub spec fn Limit.total(self, site: Int, groups: [Int]) -> Int {
  claim result >= 0

  first = groups.first() else return 0
  @weight(site, first) + @total(site + 1, groups[1..])
}

pub spec fn meets(groups: [Int], limits: [Limit]) -> Bool {
  every limit in limits { limit.least <= limit.total(0, groups) <= limit.most }
}

// Whether the arrangement meets every limit once it has been swapped.
pub fn meets_after_swap(groups: [Int], swap: [Int], limits: [Limit]) -> Bool {
  claim result == meets(swapped(groups, swap), limits)

  limits.all(limit => limit.is_met_after_swap(groups, swap))
}

pub fn Limit.is_met_after_swap(self, groups: [Int], swap: [Int]) -> Bool {
  claim result == (@least <= @total(0, swapped(groups, swap)) <= @most)

  var total = 0
  for site, source in swap {
    invariant total + @total(site, swapped(groups, swap)[site..])
      == @total(0, swapped(groups, swap))

    total += @weights[site][groups[source]]
  }

  @least <= total <= @most
}

// Whether the limit may still be met, if the sites before this one weigh `so_far`.
pub fn Limit.is_in_reach(self, site: Int, so_far: Int) -> Bool {
  so_far <= @most and so_far + @heaviest[site] >= @least
}

// Limits how many of the marked sites have one of the marked groups.
pub fn Limit.counting(least: Int, most: Int, groups: [Bool], sites: [Bool]) -> Limit {
  weights = sites.map(
    is_counted => groups.map(is_named => Size(if is_counted and is_named { 1 } else { 0 }))
  )
  Limit(least, most, weights)
}
