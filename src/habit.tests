fn napping() -> Habit {
  Habit { id: 1, activity: Activity { name: "napping", kind: :rest } }
}

test "praise adds up for each person, and whoever has given most comes first" {
  habit = napping().praised("ann").praised("bo").praised("bo")
  expect habit.strength() == 50
  expect habit.encouragers() == ["bo", "ann"]
  expect napping().encouragers().is_empty()
}

test "a scolding takes a quarter of each part, rounded against the habit" {
  expect napping().scolded().strength() == 15
  expect napping().praised("ann").praised("bo").praised("bo").scolded().strength() == 15 + 7 + 15
}

test "no amount of scolding ends a habit, and it recovers to where it began" {
  var habit = napping().praised("ann")
  for _ in 0..50 { habit = habit.scolded() }
  expect habit.strength() == 1 and habit.encouragers().is_empty()
  expect habit.a_day_later().strength() == 2
  for _ in 0..50 { habit = habit.a_day_later() }
  expect habit == napping()
}

test "one praise is forgotten on the tenth day" {
  var habit = napping().praised("ann")
  for _ in 0..9 { habit = habit.a_day_later() }
  expect habit.strength() == 21 and habit.encouragers() == ["ann"]
  expect habit.a_day_later() == napping()
}

test "a strong habit loses a tenth of its praise in a day" {
  var habit = napping()
  for _ in 0..10 { habit = habit.praised("ann") }
  expect habit.a_day_later().strength() == 20 + 90
}
