// Comparing names, and telling apart the people in a household, who only know each other by name.
import unicode
import server/rules
import ./access
import ./state { database, State }

// Capitals don't count, and nor do spaces at either end, or the number or kind between words.
pub fn are_same(one: Str, other: Str) -> Bool { plain(one) == plain(other) }

fn plain(name: Str) -> Text { unicode.words(unicode.name_key(name)).join(" ") }

// Whether someone else has this name in the household, or left with it. A person can always keep
// the name that the household knows them by, even if they already share it.
pub fn is_taken(db: State, pet_id: Str, person_id: Str, name: Str) -> Bool {
  claim result
    == (not goes_by(db, pet_id, person_id, name) and any id: Text { goes_by(db, pet_id, id, name) })

  everyone = db.household.keys_in(:under(pet_id)) + db.parting_names.keys_in(:under(pet_id))
  not goes_by(db, pet_id, person_id, name) and everyone.any(key => goes_by(db, pet_id, key.1, name))
}

fn goes_by(db: State, pet_id: Str, person_id: Str, name: Str) -> Bool {
  db.known_as(pet_id, person_id) is some(known) and are_same(known, name)
}

// The first releases didn't save the name that someone left with, so their present one stands in.
pub fn save_missing_parting_names() {
  database.change(rules.no_caller(), (db, _) => {
    for key in access.unknown_diarists(db) { db.parting_names.put(key, db.present_name(key.1)) }
  })
}
