import random

fn Rooms.crowd(edit self, site: SiteIndex, earlier: SiteIndex, room: Room) {
  @between[site][earlier] = [[room; max_twists]; max_twists]
}

test "groups that aren't crowded keep their first twist" {
  expect open_rooms(8, 12).roomiest() == [0; 8]
}

test "finds room that takes two groups turning together" {
  var rooms = open_rooms(3, 12)
  rooms.crowd(2, 0, 50)
  rooms.between[2][0][0][0] = 99
  rooms.between[2][0][7][5] = 100
  expect rooms.roomiest()[..3] == [5, 0, 7]
}

test "a group away from the tightest spot still gets what room it can" {
  var rooms = open_rooms(2, 3)
  rooms.crowd(0, 0, 101)
  rooms.between[1][1][0][0] = 102
  expect rooms.roomiest()[..2] == [0, 1]
}

test "a hopeless pair is given up without trying all 36^8 twists" {
  var rooms = open_rooms(8, 36)
  rooms.crowd(7, each(0, 6, 7), 40)
  expect rooms.roomiest() == [0; 8]
}

// Two groups have room just if their twists add up to an even number, or else just if it's odd.
fn Rooms.tie(edit self, a: SiteIndex, b: SiteIndex, parity: Int) {
  for twist in 0..max_twists {
    for other in 0..max_twists {
      if (twist + other) % 2 != parity { @between[max(a, b)][min(a, b)][twist][other] = 40 }
    }
  }
}

// Every twist suits half of a neighbor's, so only the whole row or ring shows whether there's room.
test "a row or a ring of groups is settled quickly, whatever the order of the sites" {
  var rng = random.new(each(0..20)), rooms = open_rooms(8, 36)
  var sites = List.filled_by(8, site => SiteIndex(site))
  rng.shuffle(edit sites)
  size = each(3..=8)
  var parity = 0
  for at in 1..size {
    step = rng.below(2)
    rooms.tie(sites[at - 1], sites[at], step)
    parity += step
  }

  has_room = each(true, false)
  ends_parity = (parity + if has_room { 0 } else { 1 }) % 2
  is_ring = each(true, false)
  if is_ring {
    rooms.tie(sites[0], sites[size - 1], ends_parity)
  } else {
    // The skeleton crowds every other twist of the two groups at the ends.
    rooms.tie_to_skeleton(sites[0], 0)
    rooms.tie_to_skeleton(sites[size - 1], ends_parity)
  }

  choice = rooms.roomiest()
  tightest = List.filled_by(8, site => rooms.room_around(choice, site)).min()
  expect tightest == if has_room { 120 } else { 40 }
}

fn Rooms.tie_to_skeleton(edit self, site: SiteIndex, parity: Int) {
  for twist in 0..max_twists {
    if twist % 2 != parity { @between[site][site][twist][twist] = 40 }
  }
}
