// Chooses among the combinations of twists that leave ample room, by a rule of thumb.
import ./symmetry { max_sites }
import ./twists { Allowed, Choice, Rooms, SiteIndex, ample, max_twists }

// A group is flat at 0 degrees, and at 180 if that's one of its twists.
const max_flat = 2

pub type FlatCount = Int where 1 <= it <= max_flat
pub type FlatTwist = Int where 0 <= it < max_flat

// The parts of a molecule that a hydrogen bond can join.
pub type Part = skeleton | flat_group(SiteIndex, FlatTwist)

// A hydrogen bond that a molecule has if it has both of these parts.
pub data Bond { donor: Part, acceptor: Part }

pub data Preferences {
  flat_counts: List<FlatCount>,  // for each site, whose flat twists are its first ones
  hydrogens: List<List<Bond>>,   // the bonds that each polar hydrogen could be in
}

// Higher is better, going by the fields in order.
data Score { flat_groups: Int, bonded: Int, bonded_to_skeleton: Int }

Score is Ordered

// A set of flat groups, as `flats[site][twist]`.
type Flats = [[Bool; max_flat]; max_sites]

fn Part.is_in(self, flats: Flats) -> Bool {
  match self {
    :skeleton => true
    :flat_group(site, twist) => flats[site][twist]
  }
}

fn Bond.is_in(self, flats: Flats) -> Bool { @donor.is_in(flats) and @acceptor.is_in(flats) }

fn Preferences.tally(self, flats: Flats) -> Score {
  Score {
    flat_groups: flats.count(site => site.has(true)),
    bonded: @hydrogens.count(bonds => bonds.any(bond => bond.is_in(flats))),
    bonded_to_skeleton: @hydrogens.count(
      bonds => bonds.any(bond => bond.acceptor is :skeleton and bond.is_in(flats))
    ),
  }
}

fn Preferences.flats_where(self, is_taken: fn(SiteIndex, FlatTwist) -> Bool) -> Flats {
  var flats: Flats = [[false; max_flat]; max_sites]
  for site, count in @flat_counts {
    for twist in 0..count { flats[site][twist] = is_taken(site, twist) }
  }

  flats
}

fn Preferences.score(self, choice: Choice) -> Score {
  @tally(@flats_where((site, twist) => choice[site] == twist))
}

// No choice of allowed twists scores more.
fn Preferences.ceiling(self, allowed: Allowed) -> Score {
  @tally(@flats_where((site, twist) => allowed[site][twist]))
}

// If no choice has ample room, only the room counts.
pub fn Preferences.choose(self, rooms: Rooms) -> Choice {
  require @flat_counts.size == rooms.site_count

  allowed = rooms.promising() else return rooms.roomiest()
  first = rooms.first_leaving(allowed, ample) else return rooms.roomiest()
  @improved(rooms, allowed, 0, first)
}

// Returns the best choice of allowed twists with ample room, or `known` if none beats it (branch
// and bound). How far a group is turned doesn't change the score, so each site from this one on is
// split just by kind: each flat twist is a kind, and all the others are one more.
fn Preferences.improved(self, rooms: Rooms, allowed: Allowed, site: Int, known: Choice) -> Choice {
  if @ceiling(allowed) <= @score(known) { return known }
  if site == rooms.site_count { return rooms.first_leaving(allowed, ample) else known }

  var best = known
  for kind in 0..=@flat_counts[site] {
    var narrowed = allowed
    for twist in 0..max_twists {
      if min(twist, @flat_counts[site]) != kind { narrowed[site][twist] = false }
    }

    if rooms.narrow_around(edit narrowed, site) {
      best = @improved(rooms, narrowed, site + 1, best)
    }
  }

  best
}
