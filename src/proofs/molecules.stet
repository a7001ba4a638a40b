// Why the room that's measured between the parts of a molecule tells whether it's crowded.
part of molecules

// The members of a site's group at one of its options.
spec fn option(options: [List<Pose>], site: Int, twist: Int) -> [Member] {
  if options.get(site) is some(own) and own.get(twist) is some(pose) { pose.members } else { [] }
}

// Whether the table has enough room just where no pair of atoms is too close.
spec fn is_table_for(rooms: RoomTable, own: [Pose], earlier: [Pose], clearance: Clearance) -> Bool {
  every twist in 0..twists.max_twists {
    every other in 0..twists.max_twists {
      if twist < own.size and other < earlier.size {
        (rooms[twist][other] >= enough)
          == crowding.clears(own[twist].members, earlier[other].members, clearance)
      }
    }
  }
}

// The same for one site, against the skeleton and each earlier site.
spec fn is_measured(
  between: [RoomTable; max_sites],
  skeleton: [Member],
  options: [List<Pose>],
  site: SiteIndex,
  clearance: Clearance,
) -> Bool {
  site < options.size
    and (every earlier in 0..site {
      is_table_for(between[earlier], options[site], options[earlier], clearance)
    })
    and every twist, pose in options[site] {
      twist < twists.max_twists
        and (between[site][twist][twist] >= enough)
          == crowding.clears(pose.members, skeleton, clearance)
    }
}

spec fn are_measured(
  rooms: Rooms,
  skeleton: [Member],
  options: [List<Pose>],
  size: Int,
  clearance: Clearance,
) -> Bool {
  size <= options.size and rooms.site_count == options.size and every site in 0..size {
    rooms.twist_counts[site] == options[site].size
      and is_measured(rooms.between[site], skeleton, options, site, clearance)
  }
}

// The skeleton, and the chosen options of the first `size` sites.
spec fn joined(skeleton: [Member], options: [List<Pose>], choice: Choice, size: Int) -> [Member] {
  decreases size

  if size <= 0 or size > max_sites { return skeleton }
  joined(skeleton, options, choice, size - 1) + option(options, size - 1, choice[size - 1])
}

proof fn clears_each_clears_all(
  part: [Member],
  skeleton: [Member],
  options: [List<Pose>],
  choice: Choice,
  size: Int,
  clearance: Clearance,
) {
  require 0 <= size <= max_sites, crowding.clears(part, skeleton, clearance)
  require every site in 0..size {
    crowding.clears(part, option(options, site, choice[site]), clearance)
  }

  decreases size
  claim crowding.clears(part, joined(skeleton, options, choice, size), clearance)

  if size > 0 {
    clears_each_clears_all(part, skeleton, options, choice, size - 1, clearance)
  }
}

proof fn part_is_added(earlier: [Member], part: [Member], site: SiteIndex?, clearance: Clearance) {
  require every member in part { member.site == site }
  require crowding.is_clear(earlier, clearance), crowding.clears(part, earlier, clearance)
  claim crowding.is_clear(earlier + part, clearance)
}

proof fn room_everywhere_is_clear(
  rooms: Rooms,
  skeleton: [Member],
  options: [List<Pose>],
  choice: Choice,
  size: Int,
  clearance: Clearance,
) {
  require are_measured(rooms, skeleton, options, options.size, clearance), 0 <= size <= options.size
  require every member in skeleton { member.site is none }
  require every site, own in options {
    every pose in own {
      every member in pose.members { member.site == site }
    }
  }

  decreases size
  claim if rooms.leaves(choice, size, enough) {
    crowding.is_clear(joined(skeleton, options, choice, size), clearance)
  }

  if size == 0 {
    part_is_added([], skeleton, none, clearance)  // No pair within one part has a limit.
  } else if rooms.leaves(choice, size, enough) {
    last = size - 1
    part = option(options, last, choice[last])
    room_everywhere_is_clear(rooms, skeleton, options, choice, last, clearance)
    clears_each_clears_all(part, skeleton, options, choice, last, clearance)

    // Every new pair has one atom in this part, and one in an earlier part.
    part_is_added(joined(skeleton, options, choice, last), part, last, clearance)
  }
}

// Where a group that's turned by these steps is among its site's options.
spec fn place_of(
  family: Family,
  chosen: [Int],
  options: [List<Pose>],
  site: SiteIndex,
  steps: Choice,
) -> Twist {
  own = options.get(site) else return 0
  at = own.find_where(pose => identical(pose.members, turned(family, chosen, site, steps[site])))
    else return 0
  Twist.of(at) else 0
}

spec fn choice_of(family: Family, chosen: [Int], options: [List<Pose>], steps: Choice) -> Choice {
  claim every site in 0..max_sites {
    result[site] == place_of(family, chosen, options, site, steps)
  }

  var choice = steps
  for site in 0..max_sites {
    choice[site] = place_of(family, chosen, options, site, steps)
  }

  choice
}

spec fn has_every_twist(family: Family, chosen: [Int], options: [List<Pose>]) -> Bool {
  options.size == chosen.size <= max_sites and every site, own in options {
    every steps: Twist {
      any pose in own { identical(pose.members, turned(family, chosen, site, steps)) }
    }
  }
}

proof fn room_is_found(
  rooms: Rooms,
  family: Family,
  chosen: [Int],
  options: [List<Pose>],
  steps: Choice,
) {
  require has_every_twist(family, chosen, options), makes_room(family, chosen, steps)
  require are_measured(rooms, remaining_skeleton(family), options, options.size, family.clearance)
  claim rooms.leaves(choice_of(family, chosen, options, steps), chosen.size, enough)

  choice = choice_of(family, chosen, options, steps)
  prove every site in 0..chosen.size {
    choice[site] < options[site].size
      and identical(options[site][choice[site]].members, turned(family, chosen, site, steps[site]))
  }
}

// Whether this member is marked as the anchor of only those sites that are on its atom.
spec fn has_true_anchors(family: Family, member: Member) -> Bool {
  every index in 0..max_sites {
    if crowding.has_site(member.anchor_of, index) {
      member.site is none
        and family.sites.get(index) is some(site)
        and identical(family.skeleton.get(site.anchor), some(member.atom))
    }
  }
}
