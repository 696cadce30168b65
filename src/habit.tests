fn napping() -> Habit {
  Habit { id: 1, activity: Activity { name: "napping", kind: :rest } }
}

test "praise adds up for each person, and whoever has given most comes first" {
  habit = napping().praised("ann", :morning).praised("bo", :morning).praised("bo", :morning)
  expect habit.strength(:night) == 50
  expect habit.encouragers(:night) == ["bo", "ann"]
  expect napping().encouragers(:night).is_empty()
}

test "a scolding takes a quarter of each part, rounded against the habit" {
  expect napping().scolded().strength(:night) == 15
  expect napping()
      .praised("ann", :morning)
      .praised("bo", :morning)
      .praised("bo", :morning)
      .scolded()
      .strength(:night)
    == 15 + 7 + 15
}

test "no amount of scolding ends a habit, and it recovers to where it began" {
  var habit = napping().praised("ann", :morning)
  for _ in 0..50 { habit = habit.scolded() }
  expect habit.strength(:night) == 1 and habit.encouragers(:night).is_empty()
  expect habit.a_day_later().strength(:night) == 2
  for _ in 0..50 { habit = habit.a_day_later() }
  expect habit == napping()
}

test "one praise is forgotten on the tenth day" {
  var habit = napping().praised("ann", :morning)
  for _ in 0..9 { habit = habit.a_day_later() }
  expect habit.strength(:night) == 21 and habit.encouragers(:night) == ["ann"]
  expect habit.a_day_later() == napping()
}

test "a strong habit loses a tenth of its praise in a day" {
  var habit = napping()
  for _ in 0..10 { habit = habit.praised("ann", :morning) }
  expect habit.a_day_later().strength(:night) == 20 + 90
}

fn strengths(habit: Habit) -> List<Int> { Part.all.map(part => habit.strength(part)) }

test "praise counts four times over in its own part of the day, and once in the others" {
  expect strengths(napping().praised("ann", :morning)) == [60, 30, 30, 30]
  expect strengths(napping().praised("ann", :night).praised("ann", :evening)) == [40, 40, 70, 70]
}

// Taken together, 20 would be cut to 15, and would take longer to fade.
test "each share is rounded by itself" {
  habit = napping().praised("ann", :morning).praised("ann", :evening)
  expect strengths(habit.scolded()) == [15 + 28 + 7, 15 + 14, 15 + 28 + 7, 15 + 14]
  var faded = habit
  for _ in 0..9 { faded = faded.a_day_later() }
  expect strengths(faded) == [25, 22, 25, 22]
  expect faded.a_day_later() == napping()
}

test "of two who tie, the first is the one who has had some praise there for longer" {
  var habit = napping().praised("ann", :morning)
  for _ in 0..9 { habit = habit.a_day_later() }
  habit = habit.praised("bo", :evening).praised("ann", :evening).a_day_later()
  expect strengths(habit) == [38, 38, 92, 38]  // Ann's first share has gone.
  expect Part.all.all(part => habit.encouragers(part) == ["ann", "bo"])
}
