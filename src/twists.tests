fn open_rooms(site_count: SiteCount, twists: TwistCount) -> Rooms {
  Rooms { site_count, twist_counts: [twists; max_sites] }
}

fn Rooms.crowd(edit self, site: SiteIndex, earlier: SiteIndex, room: Room) {
  @between[site][earlier] = [[room; max_twists]; max_twists]
}

test "groups that aren't crowded keep their first twist" {
  expect open_rooms(8, 12).roomiest() == [0; 8]
}

test "finds room that takes two groups turning together" {
  var rooms = open_rooms(3, 12)
  rooms.crowd(2, 0, 50)
  rooms.between[2][0][0][0] = 99
  rooms.between[2][0][7][5] = 100
  expect rooms.roomiest()[..3] == [5, 0, 7]
}

test "a group away from the tightest spot still gets what room it can" {
  var rooms = open_rooms(2, 3)
  rooms.crowd(0, 0, 101)
  rooms.between[1][1][0][0] = 102
  expect rooms.roomiest()[..2] == [0, 1]
}

test "a hopeless pair is given up without trying all 36^8 twists" {
  var rooms = open_rooms(8, 36)
  rooms.crowd(7, each(0, 6, 7), 40)
  expect rooms.roomiest() == [0; 8]
}
