import ./symmetry { SiteCount }
import ./twists { TwistCount }

const two_flat = Preferences { flat_counts: [2; max_sites] }

fn open_rooms(site_count: SiteCount, twist_count: TwistCount) -> Rooms {
  var rooms = Rooms { site_count }
  for site in 0..site_count { rooms.twist_counts[site] = twist_count }
  rooms
}

test "one group turns, if that lets two others lie flat" {
  var rooms = open_rooms(3, 12)
  for site in 1..3 {
    for flat in 0..2 { rooms.between[site][0][flat][..2].fill(119) }
  }

  expect two_flat.choose(rooms)[..3] == [2, 0, 0]
}

test "without ample room, flatness doesn't count" {
  var rooms = open_rooms(1, 3)
  for twist, room in [118, 118, 119] { rooms.between[0][0][twist][twist] = u8(room) }
  expect two_flat.choose(rooms)[0] == 2
}

test "a chain of groups that can't end flat is given up without trying every way to turn it" {
  // Beside a turned group, the next one has to be turned too, and the first can't be flat.
  var rooms = open_rooms(8, 36)
  for flat in 0..2 {
    rooms.between[0][0][flat][flat] = 119
    for site in 1..8 { rooms.between[site][site - 1][flat][2..].fill(119) }
  }

  expect two_flat.choose(rooms) == [2; 8]
}
