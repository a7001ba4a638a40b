// Searches for a twist for each group, such that the molecule's tightest spot has room.
part of twists

// Finds the first choice of allowed twists that meets the minimums.
pub fn Rooms.first_meeting(self, allowed: Allowed, minimums: PairRooms) -> Choice? {
  claim if result is some(choice) {
    is_within(choice, allowed, @site_count) and @meets(choice, @site_count, minimums)
  } else {
    every other: Choice {
      if is_within(other, allowed, @site_count) { not @meets(other, @site_count, minimums) }
    }
  }

  kept = try @promising(allowed, minimums)
  :found(choice) = @search(kept, [0; max_sites], 0, minimums) else return none
  choice
}

pub fn Rooms.roomiest(self) -> Choice {
  claim @leaves(result, @site_count, 0)

  // No other combination of twists leaves more room.
  claim every other: Choice {
    every room: Room {
      if @leaves(other, @site_count, room) { @leaves(result, @site_count, room) }
    }
  }

  var best: Choice = [0; max_sites], possible = 0, impossible = ample + 1
  while impossible - possible > 1 {
    invariant 0 <= possible < impossible <= ample + 1 and @leaves(best, @site_count, possible)
    invariant impossible > ample
      or every other: Choice { not @leaves(other, @site_count, impossible) }

    halfway = (possible + impossible) / 2
    if @first_meeting(all_twists, everywhere(Room(halfway))) is some(choice) {
      best = choice
      possible = halfway
    } else {
      impossible = halfway
    }
  }

  // One tight spot is no reason to leave the other groups as tight.
  for site in 0..@site_count { best = @eased(best, site) }

  best
}

type Sites = [Bool; max_sites]

// A search that's blocked says which sites' allowed twists are to blame.
type Search = found(Choice) | blocked(Sites)

// Whether no choice meets the minimums, of those with allowed twists at the blamed sites.
spec fn Rooms.is_blocked(self, allowed: Allowed, blamed: Sites, minimums: PairRooms) -> Bool {
  every choice: Choice {
    if @is_allowed_at(choice, allowed, blamed) { not @meets(choice, @site_count, minimums) }
  }
}

spec fn Rooms.is_allowed_at(self, choice: Choice, allowed: Allowed, sites: Sites) -> Bool {
  every site in 0..@site_count {
    if sites[site] { allowed[site][choice[site]] }
  }
}

// Tries to twist this site and the later ones. Each twist first rules out what it can of theirs, so
// a hopeless row or ring of groups is seen at once. And it backs up past any site whose twist did
// nothing to those that are to blame, so they don't cost every twist of the others.
fn Rooms.search(self, allowed: Allowed, start: Choice, site: Int, minimums: PairRooms) -> Search {
  proved require 0 <= site <= @site_count
  proved require @meets(start, site, minimums) and @can_follow(allowed, start, site, minimums)
  claim if result is :found(choice) {
    @meets(choice, @site_count, minimums) and every at in 0..@site_count {
      if at < site { choice[at] == start[at] } else { allowed[at][choice[at]] }
    }
  }

  claim if result is :blocked(culprits) { @is_blocked(allowed, culprits, minimums) }

  if site == @site_count { return :found(start) }
  var blamed: Sites = [false; max_sites]
  blamed[site] = true
  for twist in 0..@twist_counts[site] {
    invariant blamed[site] and every other: Choice {
      if @is_allowed_at(other, allowed, blamed) and other[site] < twist {
        not @meets(other, @site_count, minimums)
      }
    }

    if not allowed[site][twist] { continue }
    var choice = start, narrowed = allowed
    choice[site] = twist
    narrowed[site] = [false; max_twists]
    narrowed[site][twist] = true
    is_possible = @narrow_around(edit narrowed, site, minimums)
    changed = differences(allowed, narrowed)
    if is_possible {
      outcome = @search(narrowed, choice, site + 1, minimums)
      :blocked(culprits) = outcome else return outcome
      if not overlap(culprits, changed) { return outcome }
      blamed = union(blamed, culprits)
    }

    blamed = union(blamed, changed)
  }

  :blocked(blamed)
}

fn differences(a: Allowed, b: Allowed) -> Sites {
  claim every site in 0..max_sites { result[site] == (a[site] != b[site]) }

  var found: Sites = [false; max_sites]
  for site in 0..max_sites { found[site] = a[site] != b[site] }
  found
}

fn overlap(a: Sites, b: Sites) -> Bool {
  claim result == any site in 0..max_sites { a[site] and b[site] }

  for site in 0..max_sites {
    if a[site] and b[site] { return true }
  }

  false
}

fn union(a: Sites, b: Sites) -> Sites {
  claim every site in 0..max_sites { result[site] == (a[site] or b[site]) }

  var both = a
  for site in 0..max_sites { both[site] = a[site] or b[site] }
  both
}

// Gives one site the first twist that has the most room, with the others as they are.
fn Rooms.eased(self, start: Choice, site: SiteIndex) -> Choice {
  proved require site < @site_count
  claim every room: Int {
    if @leaves(start, @site_count, room) { @leaves(result, @site_count, room) }
  }

  var best = start
  for twist in reverse 0..@twist_counts[site] {
    var choice = best
    choice[site] = twist
    if @room_around(choice, site) >= @room_around(best, site) { best = choice }
  }

  best
}

fn Rooms.room_around(self, choice: Choice, site: SiteIndex) -> Room {
  claim every other in 0..@site_count { result <= @room(choice, site, other) }

  claim any other in 0..@site_count { result == @room(choice, site, other) }

  var least = @room(choice, site, 0)
  for other in 1..@site_count { least = min(least, @room(choice, site, other)) }

  least
}
