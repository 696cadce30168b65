// The list of things that a pet can do, and the habits that it has formed for them.
import calls
import unicode
import server/backend { Tx, User }
import ../share/activity { Activity, max_activities }
import ./access
import ./account { name_of }
import ./choice { weight }
import ./habit { Habit }
import ./life { Habits }
import ./state { State }
import ./visits { present_pet }

pub data PraiseShare { key person_id: Text, name: Text, points: Int }

// `percent_chance` is how likely the pet would be to pick this, as hungry as it is now.
pub data HabitBar {
  key id: Int,
  activity: Activity,
  strength: Int,
  instinct: Int,
  praise: List<PraiseShare>,
  percent_chance: Int,
}

export query habits(user: User, db: State, pet_id: Text) -> List<HabitBar> {
  life = access.visitor(db, user, pet_id, :look).pet(db).life
  total = life.habits.sum(habit => weight(habit, life.hunger))
  life.habits.map(habit => HabitBar {
    id: habit.id,
    activity: habit.activity,
    strength: habit.strength(),
    instinct: habit.instinct,
    praise: habit.credits.map(credit => PraiseShare {
      person_id: credit.person_id,
      name: name_of(db, credit.person_id),
      points: credit.points,
    }),
    percent_chance: (weight(habit, life.hunger) * 100 + total / 2) / total,
  })
}

export mutation add(user: User, edit db: State, edit tx: Tx, pet_id: Text, activity: Activity) {
  var pet = present_pet(edit db, access.visitor(db, user, pet_id, :organize), tx.now)
  pet.life.habits.push(new_habit(pet.life.habits, pet.life.next_habit_id, activity))
  pet.life.next_habit_id += 1
  db.save_pet(pet_id, pet)
}

// If the pet is doing it, it finishes the hour.
export mutation remove(user: User, edit db: State, edit tx: Tx, pet_id: Text, id: Int) {
  var pet = present_pet(edit db, access.visitor(db, user, pet_id, :organize), tx.now)
  pet.life.habits = Habits.of(pet.life.habits.filter(habit => habit.id != id))
    else fail calls.invalid("A pet needs at least one thing to do. Add another first.")
  db.save_pet(pet_id, pet)
}

pub fn first_habits(activities: [Activity]) -> Habits {
  var listed = List<Habit>()
  for id, activity in activities { listed.push(new_habit(listed, id, activity)) }
  Habits.of(listed) else fail calls.invalid("List at least one thing that it can do.")
}

fn new_habit(others: [Habit], id: Int, activity: Activity) -> Habit {
  name = activity.name.trim()
  if others.any(other => unicode.name_key(other.activity.name) == unicode.name_key(name)) {
    fail calls.invalid("“{name}” is already on the list.")
  }

  if others.size >= max_activities {
    fail calls.invalid("A pet can only remember {max_activities} things to do.")
  }

  Habit { id, activity: Activity { name, kind: activity.kind } }
}
