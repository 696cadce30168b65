// The four parts of a pet's day.
pub table Part | label: Str  | during: Str {
  morning      | "Morning"   | "in the morning"
  afternoon    | "Afternoon" | "in the afternoon"
  evening      | "Evening"   | "in the evening"
  night        | "Night"     | "at night"
}

// The part that's under way when a clock shows this hour.
pub table part_by_clock(hour: Int) -> Part {
  7..=11  => :morning
  12..=16 => :afternoon
  17..=21 => :evening
  else    => :night
}

// One value for each part of the day.
pub data ByPart<T> { morning: T, afternoon: T, evening: T, night: T }

pub fn by_part<T>(value_for: fn(Part) -> T) -> ByPart<T> {
  ByPart {
    morning: value_for(:morning),
    afternoon: value_for(:afternoon),
    evening: value_for(:evening),
    night: value_for(:night),
  }
}

pub fn ByPart.at(self, part: Part) -> edit T {
  match part {
    :morning => @morning
    :afternoon => @afternoon
    :evening => @evening
    :night => @night
  }
}

// Whether an activity is allowed in each part of the day.
pub type Ticks = ByPart<Bool>

pub const all_day: Ticks = ByPart { morning: true, afternoon: true, evening: true, night: true }
