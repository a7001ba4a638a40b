// The room that a molecule's groups leave each other, and the skeleton, at each of their twists.
part twist_search, twist_narrowing

import ./symmetry { SiteCount, max_sites }

pub const max_twists = 36  // The spec asks for a few, and this is one every 10 degrees.

// Room is a distance as a percentage of the shortest that's allowed.
pub const enough = 100
pub const ample = 120  // More than this is no better.

pub type Room = u8 where it <= ample
pub type TwistCount = Int where 1 <= it <= max_twists
pub type Twist = Int where 0 <= it < max_twists
pub type SiteIndex = Int where 0 <= it < max_sites

// A twist for each site.
pub type Choice = [Twist; max_sites]

// The room between two groups, for each twist of one and of the other.
pub type RoomTable = [[Room; max_twists]; max_twists]

// A room for every two groups, as `rooms[site][earlier]`. A group that's paired with itself has its
// room against the skeleton.
pub type PairRooms = [[Room; max_sites]; max_sites]

pub fn everywhere(room: Room) -> PairRooms { [[room; max_sites]; max_sites] }

pub data Rooms {
  site_count: SiteCount,
  twist_counts: [TwistCount; max_sites] = [1; max_sites],
  // The room between two twisted groups, as `between[site][earlier][twist][earlier_twist]`. A group
  // that's paired with itself has its room against the skeleton.
  between: [[RoomTable; max_sites]; max_sites] =
    [[[[ample; max_twists]; max_twists]; max_sites]; max_sites],
}

// Two twisted groups, in the order that the tables have them.
data Pair { site: SiteIndex, twist: Twist, earlier: SiteIndex, earlier_twist: Twist }

// The two may be given in either order.
fn Pair.new(a: SiteIndex, a_twist: Twist, b: SiteIndex, b_twist: Twist) -> Pair {
  if b < a {
    Pair { site: a, twist: a_twist, earlier: b, earlier_twist: b_twist }
  } else {
    Pair { site: b, twist: b_twist, earlier: a, earlier_twist: a_twist }
  }
}

fn Rooms.pair_room(self, pair: Pair) -> Room {
  @between[pair.site][pair.earlier][pair.twist][pair.earlier_twist]
}

fn Rooms.pair_meets(self, pair: Pair, minimums: PairRooms) -> Bool {
  @pair_room(pair) >= minimums[pair.site][pair.earlier]
}

fn Rooms.room(self, choice: Choice, a: SiteIndex, b: SiteIndex) -> Room {
  @pair_room(Pair(a, choice[a], b, choice[b]))
}

pub fn Rooms.left_by(self, choice: Choice) -> PairRooms {
  claim every site in 0..max_sites {
    every earlier in 0..max_sites {
      result[site][earlier]
        == if earlier <= site < @site_count { @room(choice, site, earlier) } else { ample }
    }
  }

  var left = everywhere(ample)
  for site in 0..@site_count {
    for earlier in 0..site + 1 { left[site][earlier] = @room(choice, site, earlier) }
  }

  left
}

// Whether the first `size` sites have real twists, that leave at least this room everywhere.
pub spec fn Rooms.leaves(self, choice: Choice, size: Int, room: Int) -> Bool {
  size <= max_sites and every site in 0..size {
    choice[site] < @twist_counts[site] and every earlier in 0..site + 1 {
      @between[site][earlier][choice[site]][choice[earlier]] >= room
    }
  }
}

// Whether the first `size` sites have real twists, that leave each pair at least its own minimum.
pub spec fn Rooms.meets(self, choice: Choice, size: Int, minimums: PairRooms) -> Bool {
  size <= max_sites and every site in 0..size {
    choice[site] < @twist_counts[site] and every earlier in 0..site + 1 {
      @between[site][earlier][choice[site]][choice[earlier]] >= minimums[site][earlier]
    }
  }
}

// Whether a choice has real twists, that leave at least the room that the other does between every
// two groups, and between each group and the skeleton.
pub spec fn Rooms.is_as_roomy(self, choice: Choice, other: Choice) -> Bool {
  every site in 0..@site_count {
    choice[site] < @twist_counts[site] and every earlier in 0..site + 1 {
      @between[site][earlier][choice[site]][choice[earlier]]
        >= @between[site][earlier][other[site]][other[earlier]]
    }
  }
}
