fn hours_in(zone_name: Str, day: Str) -> List<Int> {
  hours_on(zone_named(zone_name), time.Date.parse(day) else never)
}

test "a day has 23 or 25 hours when the clocks change" {
  expect hours_in("America/New_York", "2027-03-13").size == 24
  expect hours_in("America/New_York", "2027-03-14").size == 23
  expect hours_in("America/New_York", "2027-11-07").size == 25
}

test "a year's days have each of its hours exactly once" {
  name =
    each("UTC", "Asia/Kolkata", "Australia/Lord_Howe", "America/Santiago", "Pacific/Kiritimati")
  home = zone_named(name)
  new_year = time.Date.parse("2027-01-01") else never
  var hours = List<Int>()
  for days in 0..365 {
    hours.append(hours_on(home, new_year.plus_days(days) else never))
  }

  expect hours == List.filled_by(365 * 24, i => hours[0] + i)
}
