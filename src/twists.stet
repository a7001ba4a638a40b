// Searches for a twist for each group, such that the molecule's tightest spot has room.
import ./symmetry { SiteCount, max_sites }

pub const max_twists = 36  // The spec asks for a few, and this is one every 10 degrees.

// Room is a distance as a percentage of the shortest that's allowed.
pub const enough = 100
pub const ample = 120  // More than this is no better.

pub type Room = u8 where it <= ample
pub type TwistCount = Int where 1 <= it <= max_twists
pub type Twist = Int where 0 <= it < max_twists
pub type SiteIndex = Int where 0 <= it < max_sites

// A twist for each site.
pub type Choice = [Twist; max_sites]

// The twists that are still in question, as `allowed[site][twist]`.
pub type Allowed = [[Bool; max_twists]; max_sites]

const all_twists: Allowed = [[true; max_twists]; max_sites]

// Whether the first `size` sites have twists that are allowed.
pub spec fn is_within(choice: Choice, allowed: Allowed, size: Int) -> Bool {
  every site in 0..max_sites {
    if site < size { allowed[site][choice[site]] }
  }
}

// The room between two groups, for each twist of one and of the other.
pub type RoomTable = [[Room; max_twists]; max_twists]

pub data Rooms {
  site_count: SiteCount,
  twist_counts: [TwistCount; max_sites] = [1; max_sites],
  // The room between two twisted groups, as `between[site][earlier][twist][earlier_twist]`. A group
  // that's paired with itself has its room against the skeleton.
  between: [[RoomTable; max_sites]; max_sites] =
    [[[[ample; max_twists]; max_twists]; max_sites]; max_sites],
}

fn Rooms.room(self, choice: Choice, site: SiteIndex, earlier: SiteIndex) -> Room {
  @between[site][earlier][choice[site]][choice[earlier]]
}

// Whether the first `size` sites have real twists, that leave at least this much room everywhere.
pub spec fn Rooms.leaves(self, choice: Choice, size: Int, wanted: Int) -> Bool {
  size <= max_sites and every site in 0..size {
    choice[site] < @twist_counts[site] and every earlier in 0..site + 1 {
      @between[site][earlier][choice[site]][choice[earlier]] >= wanted
    }
  }
}

// Finds the first choice of allowed twists that leaves this much room everywhere.
pub fn Rooms.first_leaving(self, allowed: Allowed, wanted: Int) -> Choice? {
  claim if result is some(choice) {
    is_within(choice, allowed, @site_count) and @leaves(choice, @site_count, wanted)
  } else {
    every other: Choice {
      if is_within(other, allowed, @site_count) { not @leaves(other, @site_count, wanted) }
    }
  }

  :found(choice) = @search(allowed, [0; max_sites], 0, wanted) else return none
  choice
}

pub fn Rooms.roomiest(self) -> Choice {
  claim @leaves(result, @site_count, 0)

  // No other combination of twists leaves more room.
  claim every other: Choice {
    every wanted: Room {
      if @leaves(other, @site_count, wanted) { @leaves(result, @site_count, wanted) }
    }
  }

  var best: Choice = [0; max_sites], possible = 0, impossible = ample + 1
  while impossible - possible > 1 {
    invariant 0 <= possible < impossible <= ample + 1 and @leaves(best, @site_count, possible)
    invariant impossible > ample
      or every other: Choice { not @leaves(other, @site_count, impossible) }

    wanted = (possible + impossible) / 2
    if @first_leaving(all_twists, wanted) is some(choice) {
      best = choice
      possible = wanted
    } else {
      impossible = wanted
    }
  }

  // One tight spot is no reason to leave the other groups as tight.
  for site in 0..@site_count { best = @eased(best, site) }

  best
}

type Sites = [Bool; max_sites]

// A search that's blocked says which of the earlier sites' twists are to blame.
type Search = found(Choice) | blocked(Sites)

spec fn agree(a: Choice, b: Choice, blamed: Sites, size: Int) -> Bool {
  every site in 0..max_sites {
    if site < size and blamed[site] { a[site] == b[site] }
  }
}

// Tries to twist this site and the later ones. It backs up straight to a site that's to blame
// (conflict-directed backjumping), so one hopeless pair doesn't cost every twist of the others.
fn Rooms.search(self, allowed: Allowed, start: Choice, site: Int, wanted: Int) -> Search {
  proved require 0 <= site <= @site_count
  proved require is_within(start, allowed, site) and @leaves(start, site, wanted)
  claim if result is :found(choice) {
    is_within(choice, allowed, @site_count) and @leaves(choice, @site_count, wanted)
  }

  claim if result is :blocked(culprits) {
    every other: Choice {
      if is_within(other, allowed, @site_count) and agree(other, start, culprits, site) {
        not @leaves(other, @site_count, wanted)
      }
    }
  }

  if site == @site_count { return :found(start) }
  var blamed: Sites = [false; max_sites]
  for twist in 0..@twist_counts[site] {
    invariant every other: Choice {
      if is_within(other, allowed, @site_count)
          and agree(other, start, blamed, site)
          and other[site] < twist {
        not @leaves(other, @site_count, wanted)
      }
    }

    if not allowed[site][twist] { continue }
    var choice = start
    choice[site] = twist
    if @obstacle(choice, site, wanted) is some(earlier) {
      blamed[earlier] = true
      continue
    }

    outcome = @search(allowed, choice, site + 1, wanted)
    :blocked(culprits) = outcome else return outcome
    if not culprits[site] { return outcome }
    blamed = union(blamed, culprits)
  }

  :blocked(blamed)
}

fn union(a: Sites, b: Sites) -> Sites {
  claim every site in 0..max_sites { result[site] == (a[site] or b[site]) }

  var both = a
  for site in 0..max_sites { both[site] = a[site] or b[site] }
  both
}

// Finds what crowds this site's group: an earlier site, or the site itself for the skeleton.
fn Rooms.obstacle(self, choice: Choice, site: SiteIndex, wanted: Int) -> SiteIndex? {
  claim if result is some(found) { found <= site and @room(choice, site, found) < wanted }
  claim if result is none {
    every earlier in 0..site + 1 { @room(choice, site, earlier) >= wanted }
  }

  if @room(choice, site, site) < wanted { return site }
  for earlier in 0..site {
    if @room(choice, site, earlier) < wanted { return earlier }
  }

  none
}

// Gives one site the first twist that has the most room, with the others as they are.
fn Rooms.eased(self, start: Choice, site: SiteIndex) -> Choice {
  proved require site < @site_count
  claim every wanted: Int {
    if @leaves(start, @site_count, wanted) { @leaves(result, @site_count, wanted) }
  }

  var best = start
  for twist in reverse 0..@twist_counts[site] {
    var choice = best
    choice[site] = twist
    if @room_around(choice, site) >= @room_around(best, site) { best = choice }
  }

  best
}

fn Rooms.room_around(self, choice: Choice, site: SiteIndex) -> Room {
  claim every other in 0..@site_count {
    result <= @room(choice, max(site, other), min(site, other))
  }

  claim any other in 0..@site_count { result == @room(choice, max(site, other), min(site, other)) }

  var least = @room(choice, site, 0)
  for other in 1..@site_count {
    least = min(least, @room(choice, max(site, other), min(site, other)))
  }

  least
}

// Whether this choice has ample room, and only twists that are allowed.
pub spec fn Rooms.admits(self, allowed: Allowed, choice: Choice) -> Bool {
  is_within(choice, allowed, @site_count) and @leaves(choice, @site_count, ample)
}

// Whether `after` has only twists from `before`, and has lost no choice with ample room.
pub spec fn Rooms.narrows(self, before: Allowed, after: Allowed) -> Bool {
  (every site in 0..max_sites {
    every twist in 0..max_twists {
      if after[site][twist] { before[site][twist] }
    }
  })
    and every choice: Choice {
      if @admits(before, choice) { @admits(after, choice) }
    }
}

// The twists that may be part of a choice with ample room, or none if it's plain that none is.
pub fn Rooms.promising(self) -> Allowed? {
  claim every choice: Choice {
    if @leaves(choice, @site_count, ample) {
      result is some(kept) and is_within(choice, kept, @site_count)
    }
  }

  var allowed = all_twists
  for site in 0..@site_count {
    for twist in 0..max_twists {
      allowed[site][twist] =
        twist < @twist_counts[site] and @between[site][site][twist][twist] >= ample
    }
  }

  for site in 0..@site_count {
    invariant @narrows(all_twists, allowed)

    if not @narrow_around(edit allowed, site) { return none }
  }

  allowed
}

// Rules out the twists that have ample room with none of this site's, and whatever follows from
// that (arc consistency). Returns false if that leaves a site with no twist.
pub fn Rooms.narrow_around(self, edit allowed: Allowed, changed: SiteIndex) -> Bool {
  proved require changed < @site_count
  claim @narrows(old allowed, allowed)
  claim result or every choice: Choice { not @admits(old allowed, choice) }

  if not allowed[changed].has(true) { return false }
  for site in 0..@site_count {
    if site == changed { continue }
    var has_changed = false
    for twist in 0..@twist_counts[site] {
      if allowed[site][twist] and not @has_partner(allowed, site, twist, changed) {
        allowed[site][twist] = false
        has_changed = true
      }
    }

    if has_changed and not @narrow_around(edit allowed, site) { return false }
  }

  true
}

fn Rooms.has_partner(
  self,
  allowed: Allowed,
  site: SiteIndex,
  twist: Twist,
  other: SiteIndex,
) -> Bool {
  proved require site < @site_count and other < @site_count and site != other
  claim result or every choice: Choice {
    if @admits(allowed, choice) { choice[site] != twist }
  }

  for partner in 0..@twist_counts[other] {
    room = if other < site {
      @between[site][other][twist][partner]
    } else {
      @between[other][site][partner][twist]
    }

    if allowed[other][partner] and room >= ample { return true }
  }

  false
}
