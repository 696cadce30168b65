// The list of things that a pet can do and when, and the habits that it has formed for them.
import calls
import unicode
import server/backend { Tx, User }
import ../share/activity { Listing, renamed_elsewhere, TypedActivity }
import ../share/day { Part, Ticks }
import ../share/isolation { isolated }
import ../share/press { Press }
import ./access
import ./activity_names
import ./chart { HabitBar }
import ./gaps { explain_gaps, without_gaps }
import ./habit { Habit }
import ./life { Life }
import ./life_rules { got_new_routine, is_fair_edit }
import ./listings { new_habit }
import ./rewording { are_twins }
import ./state { State }
import ./visits { present_pet }

export query habits(user: User, db: State, pet_id: Text) -> List<HabitBar> {
  claim if succeeds {
    db.saved_pet(pet_id) is some(pet)
      and result.size == pet.life.habits.size
      and every i, bar in result { bar.shows(pet.life.habits[i], pet.life) }
  }

  life = access.visitor(db, user, pet_id, :look).pet(db).life
  chart.bars_for(db, pet_id, life)
}

export mutation add(
  user: User,
  edit db: State,
  edit tx: Tx,
  pet_id: Text,
  activity: TypedActivity,
  ticks: Ticks,
  _press: Press = "",
) {
  var pet = present_pet(edit db, access.visitor(db, user, pet_id, :organize), tx.now)
  learn(edit pet.life, Listing { activity, ticks })
  db.save_pet(pet_id, pet)
}

fn learn(edit life: Life, listing: Listing) {
  claim if succeeds {
    got_new_routine(old life, life) and is_fair_edit(old life, life)
  }

  var habits: List<Habit> = copy life.habits
  habits.push(new_habit(habits, life.next_habit_id, listing))
  life.habits = without_gaps(habits)
  life.next_habit_id += 1
}

// This changes just one tick, so that a screen that's out of date can't undo another.
export mutation set_tick(
  user: User,
  edit db: State,
  edit tx: Tx,
  pet_id: Text,
  id: Int,
  part: Part,
  is_allowed: Bool,
) {
  var pet = present_pet(edit db, access.visitor(db, user, pet_id, :organize), tx.now)
  reschedule(edit pet.life, id, part, is_allowed)
  db.save_pet(pet_id, pet)
}

fn reschedule(edit life: Life, id: Int, part: Part, is_allowed: Bool) {
  claim if succeeds {
    got_new_routine(old life, life) and is_fair_edit(old life, life)
  }

  var habits: List<Habit> = copy life.habits
  at = position_of(habits, id)
  habits[at].ticks.at(part) = is_allowed
  life.habits = without_gaps(habits)
}

// `seen_name` is what it was called when the control was opened. The pet catches up first, so that
// the hours that have begun keep the old name, whether or not anyone had looked at them.
//
// `name` is plain text, where `add` has a TypedName. A type would refuse it before we could say
// that the screen is out of date, and with one message for both a blank name and a long one.
export mutation rename(
  user: User,
  edit db: State,
  edit tx: Tx,
  pet_id: Text,
  id: Int,
  seen_name: Text,
  name: Text,
  _press: Press = "",
) {
  var pet = present_pet(edit db, access.visitor(db, user, pet_id, :organize), tx.now)
  reword(edit pet.life, id, seen_name, name)
  db.save_pet(pet_id, pet)
}

fn reword(edit life: Life, id: Int, seen_name: Str, typed: Str) {
  // That one habit gets the name that was typed, and nothing else changes.
  claim life.doing == old life.doing and are_twins(life, old life)
  claim if succeeds {
    any at, was in old life.habits {
      was.id == id
        and was.activity.name == seen_name
        and life.habits[at].activity.name == unicode.trim(typed)
        and every i, other in old life.habits { i == at or life.habits[i] == other }
    }
  }

  // This is what the store's rules ask of an edit.
  claim if succeeds {
    got_new_routine(old life, life) and is_fair_edit(old life, life)
  }

  at = position_of(life.habits, id)
  present_name = life.habits[at].activity.name
  if present_name != seen_name {
    fail calls.invalid("Another screen has renamed it “{isolated(present_name)}”.")
      .with_code(renamed_elsewhere)
  }

  life.habits[at].activity.name = activity_names.new_name_for(life.habits, at, typed)
}

fn position_of(habits: [Habit], id: Int) -> Size {
  habits.find_where(habit => habit.id == id)
    else fail calls.invalid("That's no longer on the list.")
}

// `seen_name` is what the question called it. If the pet is doing it, it finishes the hour.
export mutation remove(
  user: User,
  edit db: State,
  edit tx: Tx,
  pet_id: Text,
  id: Int,
  seen_name: Text,
) {
  var pet = present_pet(edit db, access.visitor(db, user, pet_id, :organize), tx.now)
  forget(edit pet.life, id, seen_name)
  db.save_pet(pet_id, pet)
}

fn forget(edit life: Life, id: Int, seen_name: Str) {
  claim if succeeds { lost_only(old life.habits, life.habits, id, seen_name) }

  // This is what the store's rules ask of an edit.
  claim if succeeds {
    got_new_routine(old life, life) and is_fair_edit(old life, life)
  }

  check_not_renamed(life.habits, id, seen_name)
  kept = life.habits.filter(habit => habit.id != id)
  if kept.is_empty() {
    fail calls.invalid("A pet needs at least one thing to do. {explain_gaps(kept)}")
  }

  life.habits = without_gaps(kept)
}

fn check_not_renamed(habits: [Habit], id: Int, seen_name: Str) {
  claim if succeeds {
    habits.any(habit => habit.id == id and habit.activity.name == seen_name)
  }

  name = habits[position_of(habits, id)].activity.name
  if name != seen_name {
    fail calls.invalid("Nothing was removed. Another screen has renamed it “{isolated(name)}”.")
  }
}

// The habit that has gone had this id and this name, and the others are as they were.
spec fn lost_only(was: [Habit], now: [Habit], id: Int, name: Str) -> Bool {
  opaque

  was.any(habit => habit.id == id and habit.activity.name == name)
    and now == was.filter(habit => habit.id != id)
}
