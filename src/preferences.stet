// Chooses among the combinations of twists that leave ample room, by a rule of thumb.
import ./symmetry { max_sites }
import ./twists { Allowed, Choice, Rooms, SiteIndex, ample, max_twists }

// A group is flat at 0 degrees, and at 180 if that's one of its twists.
pub type FlatCount = Int where 1 <= it <= 2

pub data Preferences {
  flat_counts: [FlatCount; max_sites] = [1; max_sites],  // a site's flat twists are its first ones
}

const all_sites: List<SiteIndex> = List.filled_by(max_sites, site => SiteIndex(site))

fn Preferences.score(self, choice: Choice) -> Int {
  all_sites.count(site => choice[site] < @flat_counts[site])
}

// No choice of allowed twists scores more.
fn Preferences.ceiling(self, allowed: Allowed) -> Int {
  all_sites.count(site => allowed[site][..@flat_counts[site]].has(true))
}

// If no choice has ample room, only the room counts.
pub fn Preferences.choose(self, rooms: Rooms) -> Choice {
  allowed = rooms.promising() else return rooms.roomiest()
  first = rooms.first_leaving(allowed, ample) else return rooms.roomiest()
  @improved(rooms, allowed, 0, first)
}

// Returns the best choice of allowed twists with ample room, or `known` if none beats it (branch
// and bound). How far a group is turned doesn't change the score, so each site from this one on is
// split just by kind: each flat twist is a kind, and all the others are one more.
fn Preferences.improved(self, rooms: Rooms, allowed: Allowed, site: Int, known: Choice) -> Choice {
  if @ceiling(allowed) <= @score(known) { return known }
  if site == rooms.site_count { return rooms.first_leaving(allowed, ample) else known }

  var best = known
  for kind in 0..=@flat_counts[site] {
    var narrowed = allowed
    for twist in 0..max_twists {
      if min(twist, @flat_counts[site]) != kind { narrowed[site][twist] = false }
    }

    if rooms.narrow_around(edit narrowed, site) {
      best = @improved(rooms, narrowed, site + 1, best)
    }
  }

  best
}
