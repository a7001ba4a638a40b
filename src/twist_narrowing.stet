// Rules out the twists that can't be part of any choice that meets the minimums.
part of twists

// The twists that are still in question, as `allowed[site][twist]`.
pub type Allowed = [[Bool; max_twists]; max_sites]

pub const all_twists: Allowed = [[true; max_twists]; max_sites]

// Whether the first `size` sites have twists that are allowed.
pub spec fn is_within(choice: Choice, allowed: Allowed, size: Int) -> Bool {
  every site in 0..max_sites {
    if site < size { allowed[site][choice[site]] }
  }
}

// Whether this choice meets the minimums, and has only twists that are allowed.
pub spec fn Rooms.admits(self, allowed: Allowed, choice: Choice, minimums: PairRooms) -> Bool {
  is_within(choice, allowed, @site_count) and @meets(choice, @site_count, minimums)
}

pub spec fn is_subset(fewer: Allowed, more: Allowed) -> Bool {
  every site in 0..max_sites {
    every twist in 0..max_twists {
      if fewer[site][twist] { more[site][twist] }
    }
  }
}

// Whether each allowed twist of the later sites meets its minimums against the skeleton, and
// against the first `size` sites' groups.
spec fn Rooms.can_follow(
  self,
  allowed: Allowed,
  start: Choice,
  size: Size,
  minimums: PairRooms,
) -> Bool {
  every site in size..@site_count {
    every twist in 0..max_twists {
      if allowed[site][twist] {
        twist < @twist_counts[site]
          and @between[site][site][twist][twist] >= minimums[site][site]
          and every earlier in 0..size {
            @between[site][earlier][twist][start[earlier]] >= minimums[site][earlier]
          }
      }
    }
  }
}

// Those of the allowed twists that may be part of a choice that meets the minimums, or none if
// it's plain that none is.
pub fn Rooms.promising(self, allowed: Allowed, minimums: PairRooms) -> Allowed? {
  claim every choice: Choice {
    if @admits(allowed, choice, minimums) {
      result is some(kept) and is_within(choice, kept, @site_count)
    }
  }

  claim if result is some(kept) {
    is_subset(kept, allowed) and @can_follow(kept, [0; max_sites], 0, minimums)
  }

  var kept = allowed
  for site in 0..@site_count {
    for twist in 0..max_twists {
      kept[site][twist] = allowed[site][twist]
        and twist < @twist_counts[site]
        and @between[site][site][twist][twist] >= minimums[site][site]
    }
  }

  for site in 0..@site_count {
    if not @narrow_around(edit kept, site, minimums) { return none }
  }

  kept
}

// Whether this choice's twist was allowed at each site that has since lost any.
pub spec fn Rooms.was_allowed(self, choice: Choice, before: Allowed, after: Allowed) -> Bool {
  every site in 0..@site_count {
    every twist in 0..max_twists {
      if before[site][twist] and not after[site][twist] { before[site][choice[site]] }
    }
  }
}

// Whether no choice that meets the minimums has lost a twist. It needn't have been allowed
// everywhere: just at the site that changed, and at those that have lost any.
pub spec fn Rooms.narrows(
  self,
  before: Allowed,
  after: Allowed,
  changed: SiteIndex,
  minimums: PairRooms,
) -> Bool {
  is_subset(after, before) and every choice: Choice {
    if @meets(choice, @site_count, minimums)
        and before[changed][choice[changed]]
        and @was_allowed(choice, before, after) {
      every site in 0..@site_count { after[site][choice[site]] == before[site][choice[site]] }
    }
  }
}

// Rules out the twists that meet their minimum with none of this site's, and whatever follows from
// that (arc consistency). Returns false if that leaves a site with no twist.
pub fn Rooms.narrow_around(
  self,
  edit allowed: Allowed,
  changed: SiteIndex,
  minimums: PairRooms,
) -> Bool {
  proved require changed < @site_count
  claim @narrows(old allowed, allowed, changed, minimums)
  claim result or every choice: Choice {
    if (old allowed)[changed][choice[changed]] and @was_allowed(choice, old allowed, allowed) {
      not @meets(choice, @site_count, minimums)
    }
  }

  claim if result {
    every site in 0..@site_count {
      every twist in 0..@twist_counts[site] {
        if site != changed and allowed[site][twist] {
          @has_partner(old allowed, site, twist, changed, minimums)
        }
      }
    }
  }

  if not allowed[changed].has(true) { return false }
  for site in 0..@site_count {
    invariant @narrows(old allowed, allowed, changed, minimums)

    if site == changed or not @drop_unpartnered(edit allowed, site, changed, minimums) { continue }
    if not @narrow_around(edit allowed, site, minimums) { return false }
  }

  true
}

// Rules out this site's twists that have no partner at the other. Returns whether there were any.
fn Rooms.drop_unpartnered(
  self,
  edit allowed: Allowed,
  site: SiteIndex,
  other: SiteIndex,
  minimums: PairRooms,
) -> Bool {
  proved require site < @site_count and other < @site_count and site != other
  claim @narrows(old allowed, allowed, other, minimums)
  claim every twist in 0..@twist_counts[site] {
    if allowed[site][twist] { @has_partner(old allowed, site, twist, other, minimums) }
  }

  claim if result {
    any twist in 0..max_twists { (old allowed)[site][twist] and not allowed[site][twist] }
  }

  var has_dropped = false
  for twist in 0..@twist_counts[site] {
    if allowed[site][twist] and not @has_partner(allowed, site, twist, other, minimums) {
      allowed[site][twist] = false
      has_dropped = true
    }
  }

  has_dropped
}

fn Rooms.has_partner(
  self,
  allowed: Allowed,
  site: SiteIndex,
  twist: Twist,
  other: SiteIndex,
  minimums: PairRooms,
) -> Bool {
  claim result == any partner in 0..@twist_counts[other] {
    allowed[other][partner] and @pair_meets(Pair(site, twist, other, partner), minimums)
  }

  for partner in 0..@twist_counts[other] {
    if allowed[other][partner] and @pair_meets(Pair(site, twist, other, partner), minimums) {
      return true
    }
  }

  false
}
