// The organizer's changes to a pet's name, looks, time zone and sleep, and deleting it.
import calls { Edit }
import tzdata
import server/backend { Tx, User }
import ../share/isolation { isolated }
import ../share/press { Press }
import ../share/profile { Profile }
import ./access
import ./routine_edits
import ./state { State }
import ./visits { present_pet }

export mutation update(
  user: User,
  edit db: State,
  pet_id: Text,
  change: Edit<Profile>,
  _press: Press = "",
) -> Profile {
  var pet = access.visitor(db, user, pet_id, :organize).pet(db)
  pet.profile = change.over(pet.profile).trimmed()
  db.save_pet(pet_id, pet)
  pet.profile
}

export query zones(_: User) -> List<Text> { tzdata.names() }

export mutation set_zone(
  user: User,
  edit db: State,
  edit tx: Tx,
  pet_id: Text,
  zone: Text,
  _press: Press = "",
) {
  var pet = present_pet(edit db, access.visitor(db, user, pet_id, :organize), tx.now)
  routine_edits.set_zone(edit pet.life, zone)
  db.save_pet(pet_id, pet)
}

// It takes no Press, since the page doesn't wait for it, and Stet never takes such a call for a
// repeat.
export mutation set_sleep(
  user: User,
  edit db: State,
  edit tx: Tx,
  pet_id: Text,
  sleeps_at_night: Bool,
) {
  var pet = present_pet(edit db, access.visitor(db, user, pet_id, :organize), tx.now)
  routine_edits.set_sleep(edit pet.life, sleeps_at_night)
  db.save_pet(pet_id, pet)
}

// `seen_name` is what the question called it. It takes no Press, since a deleted pet never comes
// back, so the same call can only be a repeat.
export mutation delete(user: User, edit db: State, pet_id: Text, seen_name: Text) {
  claim if succeeds { (old db).saved_pet(pet_id)?.profile.name == seen_name }

  name = access.visitor(db, user, pet_id, :organize).pet(db).profile.name
  if name != seen_name {
    fail calls.invalid("Nothing was deleted. Another screen has renamed it “{isolated(name)}”.")
  }

  db.pets.remove(pet_id)
  db.withdraw_invitations(pet_id)
  _ = db.household.remove_range(:under(pet_id))
  _ = db.parting_names.remove_range(:under(pet_id))
  _ = db.diary.remove_range(:under(pet_id))
  _ = db.deeds.remove_range(:under(pet_id))
}
