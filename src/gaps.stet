// Refusing a list that leaves a part of the day with no activity, or an activity with no part.
import calls
import ../share/day { Part }
import ../share/isolation { isolated }
import ./habit { Habit }
import ./life { Habits, has_no_gaps }

pub fn without_gaps(habits: [Habit]) -> Habits {
  claim succeeds == has_no_gaps(habits)
  claim if succeeds { identical(result[..], habits) }

  Habits.of(habits) else fail calls.invalid(explain_gaps(habits))
}

// Names each part of the day that has no activity, and each activity that has no part.
pub fn explain_gaps(habits: [Habit]) -> Text {
  idle = Part.all
    .filter(part => not habits.any(habit => habit.ticks.at(part)))
    .map(part => Text(part.during))
  unused = habits
    .filter(habit => not Part.all.any(part => habit.ticks.at(part)))
    .map(habit => Text("“{isolated(habit.activity.name)}”"))
  var gaps = List<Text>()
  if not idle.is_empty() { gaps.push("nothing to do {either(idle)}") }
  if not unused.is_empty() { gaps.push("no part of the day for {either(unused)}") }
  "That would leave {gaps.join(", and ")}."
}

// Gives "a, b or c".
fn either(items: [Text]) -> Text {
  last = items.size - 1
  if last == 0 { items[0] } else { "{items[..last].join(", ")} or {items[last]}" }
}
