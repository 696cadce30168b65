import ./samples { newborn, one_of_each }

test "any pattern of visits gives the same pet and the same diary" (seed: Int, looks: List<u8>) {
  var alone = newborn(seed), watched = newborn(seed), diary = List<Entry>()
  for look in looks { diary.append(watched.live_through(1_000 + Int(look))) }
  diary.append(watched.live_through(1_300))
  expect diary == alone.live_through(1_300) and diary.size == 300
  expect watched == alone
}

test "pets with different seeds lead different lives" {
  var one = newborn(1), other = newborn(2)
  expect one.live_through(1_050) != other.live_through(1_050)
}

test "hunger grows by 3 an hour, and stops at 100" {
  var life = newborn()
  hungers = life.live_through(1_030).map(entry => Int(entry.hunger))
  expect hungers[..2] == [33, 36] and hungers[22..25] == [99, 100, 100]
}

test "treats are eaten in order, one an hour, and never by a full pet" {
  var life = Life { ..newborn(), hunger: 27, jar: ["gus", "bo", "ann"] }
  entries = life.live_through(1_005)
  expect entries.map(entry => entry.treat_from else "") == ["gus", "bo", "", "", "ann"]
  expect entries.map(entry => Int(entry.hunger)) == [20, 13, 16, 19, 12]
  expect life.habits == one_of_each()
}

test "habits fade once in every 24 hours of the pet's life" {
  var life = newborn()
  life.habits[0] = life.habits[0].praised("bo", :morning)
  (hour, strength) = each((1_023, 30), (1_024, 29), (1_047, 29), (1_048, 28))
  _ = life.live_through(hour)
  expect life.habits[0].strength(:night) == strength
}

test "an entry names those who praised its own activity, and no other" {
  var life = newborn()
  life.habits[2] = life.habits[2].praised("bo", :morning)
  entries = life.live_through(1_100)
  expect entries.any(entry => entry.habit_id == 2)
  for entry in entries {
    expect entry.encouraged_by.join(",") == (if entry.habit_id == 2 { "bo" } else { "" })
  }
}

fn hours_scrounging(is_fed: Bool) -> Int {
  var life = Life { ..newborn(), sleeps_at_night: false }, hours = 0
  for _ in 0..1_000 {
    if is_fed { life.hunger = 0 }
    life = life.an_hour_later(life.home())
    if life.doing.activity.kind is :scrounging { hours += 1 }
  }

  hours
}

test "a pet that goes unfed scrounges far more than one that's kept full" {
  expect 50 < hours_scrounging(is_fed: true) < 105    // Its odds are 1 in 13.
  expect 420 < hours_scrounging(is_fed: false) < 520  // They soon reach 8 in 17.
}
