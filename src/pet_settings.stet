// The organizer's changes to a pet's name, looks and time zone, and deleting it.
import calls { Edit }
import tzdata
import server/backend { User }
import ../share/profile { Profile }
import ./access
import ./state { State }

export mutation update(user: User, edit db: State, pet_id: Text, change: Edit<Profile>) -> Profile {
  var pet = access.visitor(db, user, pet_id, :organize).pet(db)
  pet.profile = change.over(pet.profile).trimmed()
  db.save_pet(pet_id, pet)
  pet.profile
}

export query zones(_: User) -> List<Text> { tzdata.names() }

export mutation set_zone(user: User, edit db: State, pet_id: Text, zone: Text) {
  var pet = access.visitor(db, user, pet_id, :organize).pet(db)
  if tzdata.load(zone) is none { fail calls.invalid("That isn't a time zone.", field: "zone") }
  pet.zone = zone
  db.save_pet(pet_id, pet)
}

export mutation delete(user: User, edit db: State, pet_id: Text) {
  _ = access.visitor(db, user, pet_id, :organize)
  db.pets.remove(pet_id)
  db.withdraw_invitations(pet_id)
  _ = db.household.remove_range(:under(pet_id))
  _ = db.parting_names.remove_range(:under(pet_id))
  _ = db.diary.remove_range(:under(pet_id))
  _ = db.deeds.remove_range(:under(pet_id))
}
