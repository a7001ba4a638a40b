// Chooses among the combinations of twists that leave the most room, by a rule of thumb.
part proofs/preferences

import ./symmetry { max_sites }
import ./twists {
  Allowed, Choice, PairRooms, Room, Rooms, SiteIndex, Twist, ample, is_within, max_twists,
}

// A group is flat at 0 degrees, and at 180 if that's one of its twists.
const max_flat = 2

pub type FlatCount = Int where 1 <= it <= max_flat
pub type FlatTwist = Int where 0 <= it < max_flat

// The parts of a molecule that a hydrogen bond can join.
pub type Part = skeleton | flat_group(SiteIndex, FlatTwist)

// A hydrogen bond that a molecule has if it has both of these parts.
pub data Bond { donor: Part, acceptor: Part }

pub data Preferences {
  flat_counts: List<FlatCount>,  // for each site, whose flat twists are its first ones
  hydrogens: List<List<Bond>>,   // the bonds that each polar hydrogen could be in
}

// Higher is better, going by the fields in order.
data Score { flat_groups: Int, bonded: Int, bonded_to_skeleton: Int }

Score is Ordered

// A set of flat groups, as `flats[site][twist]`.
type Flats = [[Bool; max_flat]; max_sites]

fn Part.is_in(self, flats: Flats) -> Bool {
  match self {
    :skeleton => true
    :flat_group(site, twist) => flats[site][twist]
  }
}

fn Bond.is_in(self, flats: Flats) -> Bool { @donor.is_in(flats) and @acceptor.is_in(flats) }

fn Preferences.tally(self, flats: Flats) -> Score {
  Score {
    flat_groups: flats.count(site => site.has(true)),
    bonded: @hydrogens.count(bonds => bonds.any(bond => bond.is_in(flats))),
    bonded_to_skeleton: @hydrogens.count(
      bonds => bonds.any(bond => bond.acceptor is :skeleton and bond.is_in(flats))
    ),
  }
}

fn Preferences.is_flat(self, site: SiteIndex, twist: Twist) -> Bool {
  site < @flat_counts.size and twist < @flat_counts[site]
}

fn Preferences.flats_where(self, is_taken: fn(SiteIndex, FlatTwist) -> Bool) -> Flats {
  claim every site in 0..max_sites {
    every twist in 0..max_flat {
      result[site][twist] == (@is_flat(site, twist) and is_taken(site, twist))
    }
  }

  var flats: Flats = [[false; max_flat]; max_sites]
  for site in 0..max_sites {
    for twist in 0..max_flat {
      flats[site][twist] = @is_flat(site, twist) and is_taken(site, twist)
    }
  }

  flats
}

fn Preferences.chosen_flats(self, choice: Choice) -> Flats {
  @flats_where((site, twist) => choice[site] == twist)
}

fn Preferences.score(self, choice: Choice) -> Score { @tally(@chosen_flats(choice)) }

// No choice of allowed twists scores more, and once every site is settled, each scores just this.
fn Preferences.ceiling(self, allowed: Allowed) -> Score {
  claim every choice: Choice {
    if is_within(choice, allowed, @flat_counts.size) { @score(choice) <= result }
  }

  claim if @is_settled(allowed, @flat_counts.size) {
    every choice: Choice {
      if is_within(choice, allowed, @flat_counts.size) { result <= @score(choice) }
    }
  }

  flats = @flats_where((site, twist) => allowed[site][twist])
  prove every choice: Choice {
    if is_within(choice, allowed, @flat_counts.size) { @score(choice) <= @tally(flats) }
  } by {
    more_flats_score_no_less(self, @chosen_flats(choice), flats)
  }

  @tally(flats)
}

pub fn Preferences.choose(self, rooms: Rooms) -> Choice {
  require @flat_counts.size == rooms.site_count
  claim rooms.leaves(result, rooms.site_count, 0)

  // No preference ever costs room, so none crowds a molecule that other twists would save.
  claim every other: Choice {
    every room: Room {
      if rooms.leaves(other, rooms.site_count, room) {
        rooms.leaves(result, rooms.site_count, room)
      }
    }
  }

  // Unless the molecule is set aside, no combination that's as roomy for every pair of parts scores
  // more. That covers any with ample room, since no pair can have more.
  claim if rooms.leaves(result, rooms.site_count, twists.enough) {
    every other: Choice {
      if rooms.is_as_roomy(other, result) { @score(other) <= @score(result) }
    }
  }

  first = rooms.first_meeting(twists.all_twists, twists.everywhere(ample)) else rooms.roomiest()
  minimums = rooms.left_by(first)
  is_set_aside = minimums.any(row => row.any(room => room < twists.enough))
  if is_set_aside { return first }

  // One search is enough, since whatever is as roomy as its answer is as roomy as `first`.
  allowed = rooms.promising(twists.all_twists, minimums) else panic("`first` leaves this much room")
  @improved(rooms, minimums, allowed, 0, Scored { choice: first, score: @score(first) }).choice
}

// How far a group is turned doesn't change the score. So each flat twist is a kind of its own, and
// all the others are one more.
fn Preferences.kind(self, site: SiteIndex, twist: Twist) -> Int { min(twist, @flat_counts[site]) }

fn Preferences.only_kind(self, allowed: Allowed, site: SiteIndex, kind: Int) -> Allowed {
  proved require site < @flat_counts.size and 0 <= kind <= @flat_counts[site]
  claim every other in 0..max_sites {
    every twist in 0..max_twists {
      result[other][twist]
        == (allowed[other][twist] and (other != site or @kind(site, twist) == kind))
    }
  }

  var narrowed = allowed
  if kind < @flat_counts[site] {
    narrowed[site] = [false; max_twists]
    narrowed[site][kind] = allowed[site][kind]
  } else {
    for flat in 0..kind { narrowed[site][flat] = false }
  }

  narrowed
}

// Whether each of the first `size` sites allows only one kind of twist.
spec fn Preferences.is_settled(self, allowed: Allowed, size: Int) -> Bool {
  size <= @flat_counts.size and size <= max_sites and every site in 0..size {
    every flat in 0..@flat_counts[site] {
      every twist in 0..max_twists {
        if allowed[site][flat] and allowed[site][twist] { twist == flat }
      }
    }
  }
}

data Scored { choice: Choice, score: Score }

// Whether this choice meets the minimums, and has its own score.
spec fn Preferences.is_candidate(self, rooms: Rooms, minimums: PairRooms, scored: Scored) -> Bool {
  rooms.meets(scored.choice, rooms.site_count, minimums) and scored.score == @score(scored.choice)
}

// Returns the best choice of allowed twists that meets the minimums, or `known` if none beats it
// (branch and bound). It tries each kind of twist at this site and the later ones.
fn Preferences.improved(
  self,
  rooms: Rooms,
  minimums: PairRooms,
  allowed: Allowed,
  site: Int,
  known: Scored,
) -> Scored {
  proved require 0 <= site <= rooms.site_count and @flat_counts.size == rooms.site_count
  proved require @is_candidate(rooms, minimums, known) and @is_settled(allowed, site)
  claim @is_candidate(rooms, minimums, result) and known.score <= result.score
  claim every other: Choice {
    if rooms.admits(allowed, other, minimums) { @score(other) <= result.score }
  }

  if @ceiling(allowed) <= known.score { return known }
  if site == rooms.site_count {
    choice = rooms.first_meeting(allowed, minimums) else return known
    return Scored { choice, score: @score(choice) }
  }

  var best = known
  for kind in 0..@flat_counts[site] + 1 {
    invariant every other: Choice {
      if rooms.admits(allowed, other, minimums) and @kind(site, other[site]) < kind {
        @score(other) <= best.score
      }
    }

    var narrowed = @only_kind(allowed, site, kind)
    if rooms.narrow_around(edit narrowed, site, minimums) {
      best = @improved(rooms, minimums, narrowed, site + 1, best)
    }
  }

  best
}
