// Hours are numbered from the start of 1970 in UTC, so no change of clocks skips or repeats one.
// The pet's time zone only decides which day's page an hour is on, and its part of the day.
import time
import tzdata
import zone { Zone }
import ../share/day { Part, part_by_clock }

pub fn hour_at(moment: Moment) -> Int {
  claim result * 3_600 <= moment.seconds() < (result + 1) * 3_600

  moment.seconds().floor_div(3_600)
}

pub fn start_of(hour: Int) -> Moment { Moment.from_seconds(hour * 3_600) }

pub fn zone_named(name: Str) -> Zone { tzdata.load(name) else panic("only known zones are saved") }

// The pet's window shows the moon from late in the evening.
pub fn is_dark(home: Zone, now: Moment) -> Bool { home.to_local(now).time.hour is not 7..=19 }

pub fn clock_at(home: Zone, hour: Int) -> time.TimeOfDay { home.to_local(start_of(hour)).time }

// An hour belongs to the part of the day in which it begins.
pub fn part_of(home: Zone, hour: Int) -> Part {
  spec clock = clock_at(home, hour).hour
  claim match result {
    :morning => 7 <= clock < 12
    :afternoon => 12 <= clock < 17
    :evening => 17 <= clock < 22
    :night => clock >= 22 or clock < 7
  }

  part_by_clock(clock_at(home, hour).hour)
}

// An hour belongs to the day on which it begins.
pub fn day_of(home: Zone, hour: Int) -> time.Date { home.to_local(start_of(hour)).date }

// The hour is between 1970 and about 9950, and the zone is then less than a day away from UTC.
pub fn is_near_utc(home: Zone, hour: Int) -> Bool {
  0 <= hour <= 70_000_000 and home.offset_at(start_of(hour)).seconds.abs() < 86_400
}

// No zone is a whole day away from UTC, so only the days on either side need to be searched.
pub fn hours_on(home: Zone, day: time.Date) -> List<Int> {
  claim every i, hour in result {
    day_of(home, hour) == day and every j in 0..i { result[j] < hour }
  }

  claim every hour: Int {
    if is_near_utc(home, hour) and day_of(home, hour) == day { result.has(hour) }
  }

  earliest = hour_at(day.start_of_day()) - 24
  nearby = List.filled_by(72, i => earliest + i)
  prove every hour: Int {
    if is_near_utc(home, hour) and day_of(home, hour) == day {
      earliest <= hour < earliest + 72 and nearby[hour - earliest] == hour
    }
  } by {
    is_near_its_day(home, hour)
  }

  nearby.filter(hour => day_of(home, hour) == day)
}

proof fn is_near_its_day(home: Zone, hour: Int) {
  require is_near_utc(home, hour)
  claim -24 <= hour - hour_at(day_of(home, hour).start_of_day()) < 48
}
