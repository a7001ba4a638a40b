import ./twists { open_rooms }

fn choose(rooms: Rooms, hydrogens: List<List<Bond>> = []) -> Choice {
  Preferences { flat_counts: List.filled(rooms.site_count, FlatCount(2)), hydrogens }.choose(rooms)
}

test "one group turns, if that lets two others lie flat" {
  var rooms = open_rooms(3, 12)
  for site in 1..3 {
    for flat in 0..2 { rooms.between[site][0][flat][..2].fill(119) }
  }

  expect choose(rooms)[..3] == [2, 0, 0]
}

test "flatness never costs room" {
  var rooms = open_rooms(1, 3)
  for twist, room in [118, 118, 119] { rooms.between[0][0][twist][twist] = u8(room) }
  expect choose(rooms)[0] == 2
}

test "a chain of groups that can't end flat is given up without trying every way to turn it" {
  // Beside a turned group, the next one has to be turned too, and the first can't be flat.
  var rooms = open_rooms(8, 36)
  for flat in 0..2 {
    rooms.between[0][0][flat][flat] = 119
    for site in 1..8 { rooms.between[site][site - 1][flat][2..].fill(119) }
  }

  expect choose(rooms) == [2; 8]
}

fn bond(donor: Part, acceptor: Part) -> Bond { Bond { donor, acceptor } }

test "a flat group counts for more than two hydrogen bonds" {
  var rooms = open_rooms(2, 3)
  for flat in 0..2 { rooms.between[1][0][flat][0] = 119 }
  to_skeleton = bond(:flat_group(0, 0), :skeleton)
  expect choose(rooms, [[to_skeleton], [to_skeleton]])[..2] == [1, 0]
}

test "more hydrogens in a bond come first, and then those bonded to the skeleton" {
  from_skeleton = bond(:skeleton, :flat_group(0, 0))
  to_skeleton = bond(:flat_group(0, 1), :skeleton)
  expect choose(open_rooms(1, 2), [[from_skeleton], [from_skeleton], [to_skeleton]])[0] == 0
  expect choose(open_rooms(1, 2), [[from_skeleton], [to_skeleton]])[0] == 1
}

test "a hydrogen with two partners counts once" {
  forked = [bond(:skeleton, :flat_group(0, 0)), bond(:skeleton, :flat_group(1, 0))]
  expect choose(open_rooms(2, 2), [
    [forked[0], forked[1]],
    [bond(:flat_group(1, 1), :flat_group(0, 0))],
  ])[..2] == [0, 1]
}

test "a tight spot elsewhere costs no hydrogen bond, unless the molecule is set aside" {
  (room, twist) = each((119, 1), (100, 1), (99, 0))
  var rooms = open_rooms(2, 2)
  for flat in 0..2 { rooms.between[1][1][flat][flat] = u8(room) }
  expect choose(rooms, [[bond(:flat_group(0, 1), :skeleton)]])[..2] == [twist, 0]
}
