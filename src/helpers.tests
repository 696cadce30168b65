// What the scenes share. Each scene starts on Monday, March 1, 2027, just after 09:00 UTC.
// Accounts come from account.tests and people.tests, and `play` from main.tests.
import calls { CallError, Edit }
import tasks
import test_tabs { BrowserTab, open_blank_tab }
import server/scenarios { read_file_bytes, send_sigterm, TestClient, wait }
import ../share/act { Act }
import ../share/activity { Activity, Listing, TypedActivity }
import ../share/day { by_part, Part }
import ../share/profile { Profile }
import ../share/standing { Standing }
import ./account { joined, sign_in_by_form }
import ./activities
import ./care
import ./chart { HabitBar }
import ./diary { Line }
import ./household
import ./invitations { OpenInvitation }
import ./pets { Adoption, Overview }
import ./visits

pub const napping = Activity { name: "napping", kind: :rest }
pub const chewing = Activity { name: "chewing slippers", kind: :mischief }
pub const chasing = Activity { name: "chasing a ball", kind: :play }

pub fn typed(activity: Activity) -> TypedActivity {
  TypedActivity { name: activity.name, kind: activity.kind }
}

pub fn only_in(activity: Activity, parts: [Part]) -> Listing {
  Listing { activity: typed(activity), ticks: by_part(part => parts.has(part)) }
}

// Each activity is allowed all day.
pub fn biscuit(activities: [Activity], zone: Str = "UTC") -> Adoption {
  listings = activities.map(activity => Listing { activity: typed(activity) })
  Adoption { profile: Profile { name: "Biscuit" }, activities: listings, zone }
}

// The ids of `biscuit_with_routine`'s activities.
pub const nap_id = 0
pub const ball_id = 1
pub const slippers_id = 2

// It naps from noon and through the night, chases a ball until 17:00, and chews slippers from then
// until 7:00.
pub fn biscuit_with_routine(zone: Str = "UTC") -> Adoption {
  Adoption {
    ..biscuit([], zone),
    activities: [
      only_in(napping, [:afternoon, :evening, :night]),
      only_in(chasing, [:morning, :afternoon]),
      only_in(chewing, [:evening, :night]),
    ],
  }
}

pub fn adopt(organizer: TestClient, activities: [Activity], zone: Str = "UTC") -> Text {
  organizer.send(Server.pets.adopt(biscuit(activities, zone)))
}

// The id of the one pet that this person knows.
pub fn only_pet(person: TestClient) -> Text {
  [pet] = person.send(Server.pets.mine()) else panic("they should know just one pet")
  pet.id
}

pub fn invitation_for(
  organizer: TestClient,
  pet_id: Str,
  name: Str,
  standing: Standing,
) -> OpenInvitation {
  organizer.send(Server.invitations.invite(pet_id, name, standing))
  organizer.send(Server.invitations.list(pet_id)).first_where(it => it.name == name) else never
}

pub fn let_in(organizer: TestClient, pet_id: Str, name: Str, standing: Standing) -> TestClient {
  newcomer = joined(name)
  code = invitation_for(organizer, pet_id, name, standing).code
  _ = newcomer.send(Server.invitations.accept(code))
  newcomer
}

// Ann organizes the pet that has this id. Bo is family, and Gus is a guest.
pub data Home { id: Text, ann: TestClient, bo: TestClient, gus: TestClient }

pub fn household(activities: [Activity]) -> Home { household_of(biscuit(activities)) }

pub fn household_of(adoption: Adoption) -> Home {
  ann = joined("ann")
  id = ann.send(Server.pets.adopt(adoption))
  Home { id, ann, bo: let_in(ann, id, "bo", :family), gus: let_in(ann, id, "gus", :guest) }
}

pub fn id_in(home: Home, name: Str) -> Text {
  people = home.ann.send(Server.household.everyone(home.id))
  (people.first_where(person => person.name == name) else never).id
}

pub fn change_name(person: TestClient, name: Str) {
  _ = person.send(Server.account.rename(Edit.of(person.send(Server.account.my_name()), name)))
}

// Scenes that start from a copy of one disk have a pet with the same seed.
pub fn stop_and_copy_disk() -> List<(Text, List<u8>)> {
  send_sigterm()
  ["0", "1", "end", "repeats"].map(name => {
    path: Text = "data/state.{name}"
    (path, read_file_bytes(path) else never)
  })
}

// Visits the pet, as opening its page would.
pub fn look(person: TestClient, pet_id: Str) -> Overview {
  _ = person.send(Server.visits.visit(pet_id))
  person.send(Server.pets.overview(pet_id))
}

pub fn care_for(person: TestClient, pet_id: Str, act: Act, note: Str = "") {
  person.send(Server.care.give(pet_id, act, look(person, pet_id).habit_id, note))
}

// Visits the pet, and returns all of its diary, oldest first.
pub fn whole_diary(person: TestClient, pet_id: Str) -> List<Line> {
  _ = look(person, pet_id)
  var read = person.send(Server.diary.page(pet_id, none)), lines = copy read.lines
  while read.day > read.first_day {
    read = person.send(Server.diary.page(pet_id, read.day.plus_days(-1)))
    lines.extend(read.lines)
  }

  lines.reversed()
}

pub fn is_hourly(lines: [Line]) -> Bool {
  every i in 1..lines.size { lines[i].starts - lines[i - 1].starts == 1h }
}

// The chart, as a guest is sent it.
pub fn bars(home: Home) -> List<HabitBar> { home.gus.send(Server.activities.habits(home.id)) }

pub fn names_on_list(person: TestClient, pet_id: Str) -> List<Text> {
  person.send(Server.activities.habits(pet_id)).map(bar => Text(bar.activity.name))
}

pub fn listed_names(home: Home) -> List<Text> { names_on_list(home.gus, home.id) }

pub fn set_tick(home: Home, id: Int, part: Part, is_allowed: Bool) fails CallError {
  home.ann.send(Server.activities.set_tick(home.id, id, part, is_allowed))
}

// Signs someone in on a device that's in another time zone.
pub fn open_abroad(name: Str, zone: Str, address: Str) -> BrowserTab {
  tab = open_blank_tab(browser: zone)
  tab.set_time_zone(zone)
  tab.visit(address)
  sign_in_by_form(tab, name, "a-password")
  tab
}

// Makes calls that start `gap_ms` apart, or in reverse if that's negative. One simulation only
// tries a scene in about ten orders, so each test runs with many gaps, and every gap gets its own
// orders.
pub fn race<T: Owned>(callers: Size, gap_ms: Int, call: concurrent fn(Int) -> T) -> List<T> {
  simulate(only: [], () => tasks.map_index(callers, i => {
    wait(1ms * (gap_ms.abs() * if gap_ms < 0 { callers - 1 - i } else { i }))
    call(i)
  }))
}
