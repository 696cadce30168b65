// Adopting a pet, and listing the ones that someone knows.
import calls
import server/backend { Tx, User }
import server/private_rows { Private }
import ../share/profile { Profile }
import ../share/standing { Standing }
import ./access
import ./state { Member, Pet, State }

// Every pet's diary grows by itself, so one account can't adopt without limit.
const max_pets = 10

pub data PetCard { key id: Text, profile: Profile, standing: Standing }

export query mine(user: User, db: State) -> List<PetCard> {
  access.pet_ids(db, user).map(id => {
    visitor = access.visitor(db, user, id, :look)
    PetCard { id, profile: visitor.pet(db).profile, standing: visitor.standing }
  })
}

// Returns the new pet's id. Whoever adopts it is its organizer.
export mutation adopt(user: User, edit db: State, edit tx: Tx, profile: Profile) -> Text {
  organized = access.pet_ids(db, user).count(id => db.standing(id, user.id) == :organizer)
  if organized >= max_pets {
    fail calls.invalid("You already organize {organized} pets, so you can't adopt another.")
  }

  id = tx.new_id()
  db.pets.insert(id, Private(id, Pet { profile: profile.trimmed() }))
  db.household.insert((id, user.id), Member { standing: :organizer })
  id
}
