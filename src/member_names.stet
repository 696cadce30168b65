// Telling apart the people in a household, who only know each other by name.
import ./names { are_same }
import ./state { State }

// Whether someone else has this name in the household, or left with it. A person can always keep
// the name that the household knows them by, even if they already share it.
pub fn is_taken(db: State, pet_id: Str, person_id: Str, name: Str) -> Bool {
  claim result
    == (not goes_by(db, pet_id, person_id, name) and any id: Text { goes_by(db, pet_id, id, name) })

  everyone = db.household.keys_in(:under(pet_id)) + db.parting_names.keys_in(:under(pet_id))
  not goes_by(db, pet_id, person_id, name) and everyone.any(key => goes_by(db, pet_id, key.1, name))
}

fn goes_by(db: State, pet_id: Str, person_id: Str, name: Str) -> Bool {
  db.known_as(pet_id, person_id) is some(known) and are_same(known, name)
}
