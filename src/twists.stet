// Searches for a twist for each group, such that the molecule's tightest spot has room.
import ./symmetry { SiteCount, max_sites }

pub const max_twists = 36  // The spec asks for a few, and this is one every 10 degrees.

// Room is a distance as a percentage of the shortest that's allowed.
pub const enough = 100
pub const ample = 120  // More than this is no better.

pub type Room = u8 where it <= ample
pub type TwistCount = Int where 1 <= it <= max_twists
pub type Twist = Int where 0 <= it < max_twists
pub type SiteIndex = Int where 0 <= it < max_sites

// A twist for each site.
pub type Choice = [Twist; max_sites]

// The twists that are still in question, as `allowed[site][twist]`.
pub type Allowed = [[Bool; max_twists]; max_sites]

pub const all_twists: Allowed = [[true; max_twists]; max_sites]

// Whether the first `size` sites have twists that are allowed.
pub spec fn is_within(choice: Choice, allowed: Allowed, size: Int) -> Bool {
  every site in 0..max_sites {
    if site < size { allowed[site][choice[site]] }
  }
}

// The room between two groups, for each twist of one and of the other.
pub type RoomTable = [[Room; max_twists]; max_twists]

// A room for every two groups, as `rooms[site][earlier]`. A group that's paired with itself has its
// room against the skeleton.
pub type PairRooms = [[Room; max_sites]; max_sites]

pub fn everywhere(room: Room) -> PairRooms { [[room; max_sites]; max_sites] }

pub data Rooms {
  site_count: SiteCount,
  twist_counts: [TwistCount; max_sites] = [1; max_sites],
  // The room between two twisted groups, as `between[site][earlier][twist][earlier_twist]`. A group
  // that's paired with itself has its room against the skeleton.
  between: [[RoomTable; max_sites]; max_sites] =
    [[[[ample; max_twists]; max_twists]; max_sites]; max_sites],
}

// Two twisted groups, in the order that the tables have them.
data Pair { site: SiteIndex, twist: Twist, earlier: SiteIndex, earlier_twist: Twist }

// The two may be given in either order.
fn Pair.new(a: SiteIndex, a_twist: Twist, b: SiteIndex, b_twist: Twist) -> Pair {
  if b < a {
    Pair { site: a, twist: a_twist, earlier: b, earlier_twist: b_twist }
  } else {
    Pair { site: b, twist: b_twist, earlier: a, earlier_twist: a_twist }
  }
}

fn Rooms.pair_room(self, pair: Pair) -> Room {
  @between[pair.site][pair.earlier][pair.twist][pair.earlier_twist]
}

fn Rooms.pair_meets(self, pair: Pair, minimums: PairRooms) -> Bool {
  @pair_room(pair) >= minimums[pair.site][pair.earlier]
}

fn Rooms.room(self, choice: Choice, a: SiteIndex, b: SiteIndex) -> Room {
  @pair_room(Pair(a, choice[a], b, choice[b]))
}

pub fn Rooms.left_by(self, choice: Choice) -> PairRooms {
  claim every site in 0..max_sites {
    every earlier in 0..max_sites {
      result[site][earlier]
        == if earlier <= site < @site_count { @room(choice, site, earlier) } else { ample }
    }
  }

  var left = everywhere(ample)
  for site in 0..@site_count {
    for earlier in 0..site + 1 { left[site][earlier] = @room(choice, site, earlier) }
  }

  left
}

// Whether the first `size` sites have real twists, that leave at least this room everywhere.
pub spec fn Rooms.leaves(self, choice: Choice, size: Int, room: Int) -> Bool {
  size <= max_sites and every site in 0..size {
    choice[site] < @twist_counts[site] and every earlier in 0..site + 1 {
      @between[site][earlier][choice[site]][choice[earlier]] >= room
    }
  }
}

// Whether the first `size` sites have real twists, that leave each pair at least its own minimum.
pub spec fn Rooms.meets(self, choice: Choice, size: Int, minimums: PairRooms) -> Bool {
  size <= max_sites and every site in 0..size {
    choice[site] < @twist_counts[site] and every earlier in 0..site + 1 {
      @between[site][earlier][choice[site]][choice[earlier]] >= minimums[site][earlier]
    }
  }
}

// Whether a choice has real twists, that leave at least the room that the other does between every
// two groups, and between each group and the skeleton.
pub spec fn Rooms.is_as_roomy(self, choice: Choice, other: Choice) -> Bool {
  every site in 0..@site_count {
    choice[site] < @twist_counts[site] and every earlier in 0..site + 1 {
      @between[site][earlier][choice[site]][choice[earlier]]
        >= @between[site][earlier][other[site]][other[earlier]]
    }
  }
}

// Finds the first choice of allowed twists that meets the minimums.
pub fn Rooms.first_meeting(self, allowed: Allowed, minimums: PairRooms) -> Choice? {
  claim if result is some(choice) {
    is_within(choice, allowed, @site_count) and @meets(choice, @site_count, minimums)
  } else {
    every other: Choice {
      if is_within(other, allowed, @site_count) { not @meets(other, @site_count, minimums) }
    }
  }

  kept = try @promising(allowed, minimums)
  :found(choice) = @search(kept, [0; max_sites], 0, minimums) else return none
  choice
}

pub fn Rooms.roomiest(self) -> Choice {
  claim @leaves(result, @site_count, 0)

  // No other combination of twists leaves more room.
  claim every other: Choice {
    every room: Room {
      if @leaves(other, @site_count, room) { @leaves(result, @site_count, room) }
    }
  }

  var best: Choice = [0; max_sites], possible = 0, impossible = ample + 1
  while impossible - possible > 1 {
    invariant 0 <= possible < impossible <= ample + 1 and @leaves(best, @site_count, possible)
    invariant impossible > ample
      or every other: Choice { not @leaves(other, @site_count, impossible) }

    halfway = (possible + impossible) / 2
    if @first_meeting(all_twists, everywhere(Room(halfway))) is some(choice) {
      best = choice
      possible = halfway
    } else {
      impossible = halfway
    }
  }

  // One tight spot is no reason to leave the other groups as tight.
  for site in 0..@site_count { best = @eased(best, site) }

  best
}

type Sites = [Bool; max_sites]

// A search that's blocked says which sites' allowed twists are to blame.
type Search = found(Choice) | blocked(Sites)

// Whether no choice meets the minimums, of those with allowed twists at the blamed sites.
spec fn Rooms.is_blocked(self, allowed: Allowed, blamed: Sites, minimums: PairRooms) -> Bool {
  every choice: Choice {
    if @is_allowed_at(choice, allowed, blamed) { not @meets(choice, @site_count, minimums) }
  }
}

spec fn Rooms.is_allowed_at(self, choice: Choice, allowed: Allowed, sites: Sites) -> Bool {
  every site in 0..@site_count {
    if sites[site] { allowed[site][choice[site]] }
  }
}

// Whether each allowed twist of the later sites meets its minimums against the skeleton, and
// against the first `size` sites' groups.
spec fn Rooms.can_follow(
  self,
  allowed: Allowed,
  start: Choice,
  size: Size,
  minimums: PairRooms,
) -> Bool {
  every site in size..@site_count {
    every twist in 0..max_twists {
      if allowed[site][twist] {
        twist < @twist_counts[site]
          and @between[site][site][twist][twist] >= minimums[site][site]
          and every earlier in 0..size {
            @between[site][earlier][twist][start[earlier]] >= minimums[site][earlier]
          }
      }
    }
  }
}

// Tries to twist this site and the later ones. Each twist first rules out what it can of theirs, so
// a hopeless row or ring of groups is seen at once. And it backs up past any site whose twist did
// nothing to those that are to blame, so they don't cost every twist of the others.
fn Rooms.search(self, allowed: Allowed, start: Choice, site: Int, minimums: PairRooms) -> Search {
  proved require 0 <= site <= @site_count
  proved require @meets(start, site, minimums) and @can_follow(allowed, start, site, minimums)
  claim if result is :found(choice) {
    @meets(choice, @site_count, minimums) and every at in 0..@site_count {
      if at < site { choice[at] == start[at] } else { allowed[at][choice[at]] }
    }
  }

  claim if result is :blocked(culprits) { @is_blocked(allowed, culprits, minimums) }

  if site == @site_count { return :found(start) }
  var blamed: Sites = [false; max_sites]
  blamed[site] = true
  for twist in 0..@twist_counts[site] {
    invariant blamed[site] and every other: Choice {
      if @is_allowed_at(other, allowed, blamed) and other[site] < twist {
        not @meets(other, @site_count, minimums)
      }
    }

    if not allowed[site][twist] { continue }
    var choice = start, narrowed = allowed
    choice[site] = twist
    narrowed[site] = [false; max_twists]
    narrowed[site][twist] = true
    is_possible = @narrow_around(edit narrowed, site, minimums)
    changed = differences(allowed, narrowed)
    if is_possible {
      outcome = @search(narrowed, choice, site + 1, minimums)
      :blocked(culprits) = outcome else return outcome
      if not overlap(culprits, changed) { return outcome }
      blamed = union(blamed, culprits)
    }

    blamed = union(blamed, changed)
  }

  :blocked(blamed)
}

fn differences(a: Allowed, b: Allowed) -> Sites {
  claim every site in 0..max_sites { result[site] == (a[site] != b[site]) }

  var found: Sites = [false; max_sites]
  for site in 0..max_sites { found[site] = a[site] != b[site] }
  found
}

fn overlap(a: Sites, b: Sites) -> Bool {
  claim result == any site in 0..max_sites { a[site] and b[site] }

  for site in 0..max_sites {
    if a[site] and b[site] { return true }
  }

  false
}

fn union(a: Sites, b: Sites) -> Sites {
  claim every site in 0..max_sites { result[site] == (a[site] or b[site]) }

  var both = a
  for site in 0..max_sites { both[site] = a[site] or b[site] }
  both
}

// Gives one site the first twist that has the most room, with the others as they are.
fn Rooms.eased(self, start: Choice, site: SiteIndex) -> Choice {
  proved require site < @site_count
  claim every room: Int {
    if @leaves(start, @site_count, room) { @leaves(result, @site_count, room) }
  }

  var best = start
  for twist in reverse 0..@twist_counts[site] {
    var choice = best
    choice[site] = twist
    if @room_around(choice, site) >= @room_around(best, site) { best = choice }
  }

  best
}

fn Rooms.room_around(self, choice: Choice, site: SiteIndex) -> Room {
  claim every other in 0..@site_count { result <= @room(choice, site, other) }

  claim any other in 0..@site_count { result == @room(choice, site, other) }

  var least = @room(choice, site, 0)
  for other in 1..@site_count { least = min(least, @room(choice, site, other)) }

  least
}

// Whether this choice meets the minimums, and has only twists that are allowed.
pub spec fn Rooms.admits(self, allowed: Allowed, choice: Choice, minimums: PairRooms) -> Bool {
  is_within(choice, allowed, @site_count) and @meets(choice, @site_count, minimums)
}

pub spec fn is_subset(fewer: Allowed, more: Allowed) -> Bool {
  every site in 0..max_sites {
    every twist in 0..max_twists {
      if fewer[site][twist] { more[site][twist] }
    }
  }
}

// Those of the allowed twists that may be part of a choice that meets the minimums, or none if
// it's plain that none is.
pub fn Rooms.promising(self, allowed: Allowed, minimums: PairRooms) -> Allowed? {
  claim every choice: Choice {
    if @admits(allowed, choice, minimums) {
      result is some(kept) and is_within(choice, kept, @site_count)
    }
  }

  claim if result is some(kept) {
    is_subset(kept, allowed) and @can_follow(kept, [0; max_sites], 0, minimums)
  }

  var kept = allowed
  for site in 0..@site_count {
    for twist in 0..max_twists {
      kept[site][twist] = allowed[site][twist]
        and twist < @twist_counts[site]
        and @between[site][site][twist][twist] >= minimums[site][site]
    }
  }

  for site in 0..@site_count {
    if not @narrow_around(edit kept, site, minimums) { return none }
  }

  kept
}

// Whether this choice's twist was allowed at each site that has since lost any.
pub spec fn Rooms.was_allowed(self, choice: Choice, before: Allowed, after: Allowed) -> Bool {
  every site in 0..@site_count {
    every twist in 0..max_twists {
      if before[site][twist] and not after[site][twist] { before[site][choice[site]] }
    }
  }
}

// Whether no choice that meets the minimums has lost a twist. It needn't have been allowed
// everywhere: just at the site that changed, and at those that have lost any.
pub spec fn Rooms.narrows(
  self,
  before: Allowed,
  after: Allowed,
  changed: SiteIndex,
  minimums: PairRooms,
) -> Bool {
  is_subset(after, before) and every choice: Choice {
    if @meets(choice, @site_count, minimums)
        and before[changed][choice[changed]]
        and @was_allowed(choice, before, after) {
      every site in 0..@site_count { after[site][choice[site]] == before[site][choice[site]] }
    }
  }
}

// Rules out the twists that meet their minimum with none of this site's, and whatever follows from
// that (arc consistency). Returns false if that leaves a site with no twist.
pub fn Rooms.narrow_around(
  self,
  edit allowed: Allowed,
  changed: SiteIndex,
  minimums: PairRooms,
) -> Bool {
  proved require changed < @site_count
  claim @narrows(old allowed, allowed, changed, minimums)
  claim result or every choice: Choice {
    if (old allowed)[changed][choice[changed]] and @was_allowed(choice, old allowed, allowed) {
      not @meets(choice, @site_count, minimums)
    }
  }

  claim if result {
    every site in 0..@site_count {
      every twist in 0..@twist_counts[site] {
        if site != changed and allowed[site][twist] {
          @has_partner(old allowed, site, twist, changed, minimums)
        }
      }
    }
  }

  if not allowed[changed].has(true) { return false }
  for site in 0..@site_count {
    invariant @narrows(old allowed, allowed, changed, minimums)

    if site == changed or not @drop_unpartnered(edit allowed, site, changed, minimums) { continue }
    if not @narrow_around(edit allowed, site, minimums) { return false }
  }

  true
}

// Rules out this site's twists that have no partner at the other. Returns whether there were any.
fn Rooms.drop_unpartnered(
  self,
  edit allowed: Allowed,
  site: SiteIndex,
  other: SiteIndex,
  minimums: PairRooms,
) -> Bool {
  proved require site < @site_count and other < @site_count and site != other
  claim @narrows(old allowed, allowed, other, minimums)
  claim every twist in 0..@twist_counts[site] {
    if allowed[site][twist] { @has_partner(old allowed, site, twist, other, minimums) }
  }

  claim if result {
    any twist in 0..max_twists { (old allowed)[site][twist] and not allowed[site][twist] }
  }

  var has_dropped = false
  for twist in 0..@twist_counts[site] {
    if allowed[site][twist] and not @has_partner(allowed, site, twist, other, minimums) {
      allowed[site][twist] = false
      has_dropped = true
    }
  }

  has_dropped
}

fn Rooms.has_partner(
  self,
  allowed: Allowed,
  site: SiteIndex,
  twist: Twist,
  other: SiteIndex,
  minimums: PairRooms,
) -> Bool {
  claim result == any partner in 0..@twist_counts[other] {
    allowed[other][partner] and @pair_meets(Pair(site, twist, other, partner), minimums)
  }

  for partner in 0..@twist_counts[other] {
    if allowed[other][partner] and @pair_meets(Pair(site, twist, other, partner), minimums) {
      return true
    }
  }

  false
}
