// The four parts of a pet's day.
pub table Part | label: Str {
  morning      | "Morning"
  afternoon    | "Afternoon"
  evening      | "Evening"
  night        | "Night"
}

// The part that's under way when a clock shows this hour.
pub table part_by_clock(hour: Int) -> Part {
  7..=11  => :morning
  12..=16 => :afternoon
  17..=21 => :evening
  else    => :night
}
