import ./samples { one_of_each }

fn tickets_held(
  habits: [Habit],
  hunger: Hunger,
  tickets: Size,
  part: Part = :morning,
  sleeps_at_night: Bool = true,
) -> List<Int> {
  mood = Mood { hunger, part, sleeps_at_night }
  winners = List.filled_by(tickets, ticket => winner(habits, mood, ticket).id)
  habits.map(habit => Int(winners.count(id => id == habit.id)))
}

test "hunger turns a pet from rest and play to mischief and scrounging" {
  expect tickets_held(one_of_each(), each(0, 19), 260) == [100, 100, 40, 20]
  expect tickets_held(one_of_each(), each(20, 49), 260) == [80, 80, 60, 40]
  expect tickets_held(one_of_each(), each(50, 79), 300) == [60, 60, 80, 100]
  expect tickets_held(one_of_each(), each(80, 100), 340) == [40, 40, 100, 160]
}

test "sleep makes rest five times as tempting at night, and changes nothing else" {
  expect tickets_held(one_of_each(), 30, 580, part: :night) == [400, 80, 60, 40]
  expect tickets_held(one_of_each(), 30, 260, part: :evening) == [80, 80, 60, 40]
  expect tickets_held(one_of_each(), 30, 260, part: :night, sleeps_at_night: false)
    == [80, 80, 60, 40]
}

fn hours_of_mischief(habits: [Habit], part: Part) -> Int {
  List
    .filled_by(
      1_000,
      hour => pick(habits, Mood { hunger: 0, part, sleeps_at_night: true }, 7, hour).id,
    )
    .count(id => id == 2)
}

test "a praised activity is picked more often" {
  var habits = one_of_each()
  expect 120 < hours_of_mischief(habits, :evening) < 190  // It has 40 tickets in 260.
  for _ in 0..9 { habits[2] = habits[2].praised("bo", :morning) }
  expect 450 < hours_of_mischief(habits, :evening) < 550  // It has 220 in 440.
  expect 735 < hours_of_mischief(habits, :morning) < 815  // It has 760 in 980.
}
