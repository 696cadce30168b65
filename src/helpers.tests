// What the scenes share. Each scene starts on Monday, March 1, 2027, just after 09:00 UTC.
import server/scenarios { TestClient }
import ../share/activity { Activity }
import ../share/profile { Profile }
import ./pets { Adoption, Overview }
import ./visits

pub const napping = Activity { name: "napping", kind: :rest }
pub const chewing = Activity { name: "chewing slippers", kind: :mischief }

pub fn biscuit(activities: [Activity], zone: Str = "UTC") -> Adoption {
  Adoption { profile: Profile { name: "Biscuit" }, activities, zone }
}

pub fn adopt(organizer: TestClient, activities: [Activity], zone: Str = "UTC") -> Text {
  organizer.send(Server.pets.adopt(biscuit(activities, zone)))
}

// Visits the pet, as opening its page would.
pub fn look(person: TestClient, pet_id: Str) -> Overview {
  person.send(Server.visits.visit(pet_id))
  person.send(Server.pets.overview(pet_id))
}
