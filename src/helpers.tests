// What the scenes share. Each scene starts on Monday, March 1, 2027, just after 09:00 UTC.
import test_tabs { BrowserTab, open_blank_tab }
import server/scenarios { TestClient }
import ../share/activity { Activity }
import ../share/profile { Profile }
import ./account { sign_in_by_form }
import ./pets { Adoption, Overview }
import ./visits

pub const napping = Activity { name: "napping", kind: :rest }
pub const chewing = Activity { name: "chewing slippers", kind: :mischief }

pub fn biscuit(activities: [Activity], zone: Str = "UTC") -> Adoption {
  Adoption { profile: Profile { name: "Biscuit" }, activities, zone }
}

pub fn adopt(organizer: TestClient, activities: [Activity], zone: Str = "UTC") -> Text {
  organizer.send(Server.pets.adopt(biscuit(activities, zone)))
}

// Visits the pet, as opening its page would.
pub fn look(person: TestClient, pet_id: Str) -> Overview {
  person.send(Server.visits.visit(pet_id))
  person.send(Server.pets.overview(pet_id))
}

// Signs someone in on a device that's in another time zone.
pub fn open_abroad(name: Str, zone: Str, address: Str) -> BrowserTab {
  tab = open_blank_tab(browser: zone)
  tab.set_time_zone(zone)
  tab.visit(address)
  sign_in_by_form(tab, name, "a-password")
  tab
}
