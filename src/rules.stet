// The rules that State holds every change to. Each compares the rows before a change with those
// after it.
import ./state { State }

pub fn has_one_organizer(before: State, after: State) -> Bool {
  after.pets.all_changes(before.pets, (pet_id, _, _) => is_organized(after, pet_id))
    and after.household.all_changes(before.household, (key, _, _) => is_organized(after, key.0))
}

fn is_organized(db: State, pet_id: Str) -> Bool {
  if db.pets.has(pet_id) {
    db.household.count_by(it => it.organizer_of, pet_id) == 1
  } else {
    db.household.count_under(pet_id) == 0
  }
}
