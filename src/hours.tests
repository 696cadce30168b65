fn hours_in(zone_name: Str, day: Str) -> List<Int> {
  hours_on(zone_named(zone_name), time.Date.parse(day) else never)
}

test "a day has 23 or 25 hours when the clocks change" {
  expect hours_in("America/New_York", "2027-03-13").size == 24
  expect hours_in("America/New_York", "2027-03-14").size == 23
  expect hours_in("America/New_York", "2027-11-07").size == 25
}

// The parts of the 24 hours that begin with this one, by their first letters.
fn parts_from(zone_name: Str, first: Str) -> Text {
  hour = hour_at(time.parse(first) else never)
  List.filled_by(24, i => Text(part_of(zone_named(zone_name), hour + i).name[..1])).join("")
}

test "an hour belongs to the part of the day in which it begins" {
  expect parts_from("UTC", "2027-03-01T00:00:00Z") == "nnnnnnnmmmmmaaaaaeeeeenn"
  expect parts_from("Asia/Kolkata", "2027-03-01T06:30:00+05:30") == "nmmmmmaaaaaeeeeennnnnnnn"
}

test "a night has eight or ten hours when the clocks change" {
  expect parts_from("Europe/London", "2027-03-27T21:00:00Z") == "ennnnnnnnmmmmmaaaaaeeeee"
  expect parts_from("Europe/London", "2027-10-30T21:00:00+01:00") == "ennnnnnnnnnmmmmmaaaaaeee"
}

test "a year's days have each of its hours exactly once" {
  name =
    each("UTC", "Asia/Kolkata", "Australia/Lord_Howe", "America/Santiago", "Pacific/Kiritimati")
  home = zone_named(name)
  new_year = time.Date.parse("2027-01-01") else never
  var hours = List<Int>()
  for days in 0..365 {
    hours.append(hours_on(home, new_year.plus_days(days) else never))
  }

  expect hours == List.filled_by(365 * 24, i => hours[0] + i)
}

// The proof that no page leaves out an hour supposes `is_near_utc`. And the pages only run from a
// pet's first day to its latest, so an hour would be lost if a zone ever went back to the day
// before.
test "until 2100, every zone is within a day of UTC, and its days follow one another" {
  set_time_limit(2m)
  (first, last) = (499_656, 1_139_568)  // the first hours of 2027 and 2100
  expect tzdata.names().size > 400
  for name in tzdata.names() {
    home = zone_named(name)
    var moment = start_of(first)
    while hour_at(moment) < last {
      for hour in hour_at(moment) - 1..=hour_at(moment) + 1 {
        (day, next) = (day_of(home, hour), day_of(home, hour + 1))
        expect is_near_utc(home, hour) and (next == day or next == day.plus_days(1))
      }

      moment = home.next_change(moment) else break
    }
  }
}
