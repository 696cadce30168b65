// The list of things that a pet can do, and the habits that it has formed for them.
import calls
import unicode
import server/backend { Tx, User }
import ../share/activity { Activity, max_activities }
import ../share/day { by_part, ByPart, Part }
import ./access
import ./choice { weight }
import ./habit { Habit }
import ./life { Habits, Life }
import ./life_rules { has_different_ids, is_fair_edit, is_routine_edit, is_untaught }
import ./state { State }
import ./visits { present_pet }

// How much one person's praise counts in each part of the day.
pub data PraiseShare { key person_id: Text, name: Text, points: ByPart<Int> }

// `percent_chance` is how likely the pet would be to pick this, as hungry as it is now.
pub data HabitBar {
  key id: Int,
  activity: Activity,
  strength: ByPart<Int>,
  instinct: Int,
  praise: List<PraiseShare>,
  percent_chance: ByPart<Int>,
}

export query habits(user: User, db: State, pet_id: Text) -> List<HabitBar> {
  life = access.visitor(db, user, pet_id, :look).pet(db).life
  totals = by_part(part => life.habits.sum(habit => weight(habit, life.mood(part))))
  life.habits.map(habit => HabitBar {
    id: habit.id,
    activity: habit.activity,
    strength: by_part(part => habit.strength(part)),
    instinct: habit.instinct,
    praise: habit.credits.map(credit => PraiseShare {
      person_id: credit.person_id,
      name: db.name_in(pet_id, credit.person_id),
      points: by_part(part => credit.worth(part)),
    }),
    percent_chance: by_part(part => percent(weight(habit, life.mood(part)), totals.at(part))),
  })
}

fn percent(share: Int, total: Int) -> Int { (share * 100 + total / 2) / total }

export mutation add(user: User, edit db: State, edit tx: Tx, pet_id: Text, activity: Activity) {
  var pet = present_pet(edit db, access.visitor(db, user, pet_id, :organize), tx.now)
  learn(edit pet.life, activity)
  db.save_pet(pet_id, pet)
}

fn learn(edit life: Life, activity: Activity) {
  claim if succeeds {
    is_routine_edit(old life, life) and is_fair_edit(old life, life)
  }

  life.habits.push(new_habit(life.habits, life.next_habit_id, activity))
  life.next_habit_id += 1
}

// If the pet is doing it, it finishes the hour.
export mutation remove(user: User, edit db: State, edit tx: Tx, pet_id: Text, id: Int) {
  var pet = present_pet(edit db, access.visitor(db, user, pet_id, :organize), tx.now)
  forget(edit pet.life, id)
  db.save_pet(pet_id, pet)
}

fn forget(edit life: Life, id: Int) {
  claim if succeeds {
    is_routine_edit(old life, life) and is_fair_edit(old life, life)
  }

  life.habits = Habits.of(life.habits.filter(habit => habit.id != id))
    else fail calls.invalid("A pet needs at least one thing to do. Add another first.")
}

pub fn first_habits(activities: [Activity]) -> Habits {
  claim if succeeds { result.all(is_untaught) and has_different_ids(result) }

  var listed = List<Habit>()
  for id, activity in activities {
    invariant listed.size == id
      and every i, habit in listed { habit.id == i and is_untaught(habit) }

    listed.push(new_habit(listed, id, activity))
  }

  Habits.of(listed) else fail calls.invalid("List at least one thing that it can do.")
}

fn new_habit(others: [Habit], id: Int, activity: Activity) -> Habit {
  claim if succeeds { result.id == id and is_untaught(result) }

  name = activity.name.trim()
  if others.any(other => unicode.name_key(other.activity.name) == unicode.name_key(name)) {
    fail calls.invalid("“{name}” is already on the list.")
  }

  if others.size >= max_activities {
    fail calls.invalid("A pet can only remember {max_activities} things to do.")
  }

  Habit { id, activity: Activity { name, kind: activity.kind } }
}
