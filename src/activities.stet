// The list of things that a pet can do and when, and the habits that it has formed for them.
// routine_edits.stet has what each mutation does to the pet.
import server/backend { Tx, User }
import ../share/activity { Listing, TypedActivity }
import ../share/day { Part, Ticks }
import ../share/press { Press }
import ./access
import ./chart { HabitBar }
import ./routine_edits
import ./state { State }
import ./visits { present_pet }

export query habits(user: User, db: State, pet_id: Text) -> List<HabitBar> {
  claim if succeeds {
    db.saved_pet(pet_id) is some(pet)
      and result.size == pet.life.habits.size
      and every i, bar in result { bar.shows(pet.life.habits[i], pet.life) }
  }

  life = access.visitor(db, user, pet_id, :look).pet(db).life
  chart.bars_for(db, pet_id, life)
}

export mutation add(
  user: User,
  edit db: State,
  edit tx: Tx,
  pet_id: Text,
  activity: TypedActivity,
  ticks: Ticks,
  _press: Press = "",
) {
  var pet = present_pet(edit db, access.visitor(db, user, pet_id, :organize), tx.now)
  routine_edits.add(edit pet.life, Listing { activity, ticks })
  db.save_pet(pet_id, pet)
}

// This changes just one tick, so that a screen that's out of date can't undo another. It takes no
// Press, since the page doesn't wait for it, and Stet never takes such a call for a repeat.
export mutation set_tick(
  user: User,
  edit db: State,
  edit tx: Tx,
  pet_id: Text,
  id: Int,
  part: Part,
  is_allowed: Bool,
) {
  var pet = present_pet(edit db, access.visitor(db, user, pet_id, :organize), tx.now)
  routine_edits.set_tick(edit pet.life, id, part, is_allowed)
  db.save_pet(pet_id, pet)
}

// `seen_name` is what it was called when the control was opened. The pet catches up first, so that
// the hours that have begun keep the old name, whether or not anyone had looked at them.
//
// `name` is plain text, where `add` has a TypedName. A type would refuse it before we could say
// that the screen is out of date, and with one message for both a blank name and a long one.
export mutation rename(
  user: User,
  edit db: State,
  edit tx: Tx,
  pet_id: Text,
  id: Int,
  seen_name: Text,
  name: Text,
  _press: Press = "",
) {
  var pet = present_pet(edit db, access.visitor(db, user, pet_id, :organize), tx.now)
  routine_edits.rename(edit pet.life, id, seen_name, name)
  db.save_pet(pet_id, pet)
}

// `seen_name` is what the question called it. If the pet is doing it, it finishes the hour.
// It takes no Press, since an id never comes back, so the same call can only be a repeat.
export mutation remove(
  user: User,
  edit db: State,
  edit tx: Tx,
  pet_id: Text,
  id: Int,
  seen_name: Text,
) {
  var pet = present_pet(edit db, access.visitor(db, user, pet_id, :organize), tx.now)
  routine_edits.remove(edit pet.life, id, seen_name)
  db.save_pet(pet_id, pet)
}
