// The list of things that a pet can do.
import calls
import unicode
import ../share/activity { Activity, max_activities }
import ./habit { Habit }
import ./life { Habits }

pub fn first_habits(activities: [Activity]) -> Habits {
  var habits = List<Habit>()
  for id, activity in activities { habits.push(new_habit(habits, id, activity)) }
  Habits.of(habits) else fail calls.invalid("List at least one thing that it can do.")
}

fn new_habit(others: [Habit], id: Int, activity: Activity) -> Habit {
  name = activity.name.trim()
  if others.any(other => unicode.name_key(other.activity.name) == unicode.name_key(name)) {
    fail calls.invalid("“{name}” is already on the list.")
  }

  if others.size >= max_activities {
    fail calls.invalid("A pet can only remember {max_activities} things to do.")
  }

  Habit { id, activity: Activity { name, kind: activity.kind } }
}
