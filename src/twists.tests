// Every group has ample room, at every twist.
pub fn open_rooms(site_count: SiteCount, twist_count: TwistCount) -> Rooms {
  Rooms { site_count, twist_counts: [twist_count; max_sites] }
}
