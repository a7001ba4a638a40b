// Why a ceiling can count every flat twist that's still allowed.
part of preferences

spec fn is_subset(fewer: Flats, more: Flats) -> Bool {
  every site in 0..max_sites {
    every twist in 0..max_flat {
      if fewer[site][twist] { more[site][twist] }
    }
  }
}

proof fn more_flats_score_no_less(preferences: Preferences, fewer: Flats, more: Flats) {
  require is_subset(fewer, more)
  claim preferences.tally(fewer) <= preferences.tally(more)
}
