// Adopting a pet, and seeing how it is.
import calls
import sha256
import tzdata
import server/backend { Now, Tx, User }
import server/private_rows { Private }
import ../share/activity { Activity, Listing }
import ../share/day { Part }
import ../share/hunger { Hunger }
import ../share/press { Press }
import ../share/profile { Profile }
import ../share/standing { Standing }
import ./access
import ./hours { hour_at, start_of }
import ./life { Life }
import ./life_rules { activities_stay_apart_for_claims, has_no_repeats, is_newborn }
import ./listings { first_habits }
import ./state { max_pets, Member, Pet, State }

pub data PetCard { key id: Text, profile: Profile, standing: Standing, hours_unseen: Int }

export query mine(user: User, db: State, now: Now) -> List<PetCard> {
  access.pet_ids(db, user).map(id => {
    visitor = access.visitor(db, user, id, :look)
    PetCard {
      id,
      profile: visitor.pet(db).profile,
      standing: visitor.standing,
      hours_unseen: max(0, hour_at(now) - visitor.last_visit),
    }
  })
}

// How a pet is in the latest hour that has been worked out, which may be `hours_behind` the clock.
pub data Overview {
  key id: Text,
  profile: Profile,
  zone: Text,
  sleeps_at_night: Bool,
  standing: Standing,
  household_size: Int,
  hours_behind: Int,
  is_visit_due: Bool,
  habit_id: Int,
  activity: Activity,
  part: Part,
  until: Moment,
  hunger: Hunger,
  treats: Int,
  is_dark: Bool,
}

export query overview(user: User, db: State, now: Now, pet_id: Text) -> Overview {
  visitor = access.visitor(db, user, pet_id, :look)
  Pet { profile, life } = visitor.pet(db)
  Overview {
    id: pet_id,
    profile,
    zone: life.zone,
    sleeps_at_night: life.sleeps_at_night,
    standing: visitor.standing,
    household_size: visitor.housemates(db).size,
    hours_behind: max(0, hour_at(now) - life.hour),
    is_visit_due: min(life.hour, visitor.last_visit) < hour_at(now),
    habit_id: life.doing.habit_id,
    activity: life.present_activity(),
    part: life.part,
    until: start_of(life.hour + 1),
    hunger: life.hunger,
    treats: life.jar.size,
    is_dark: hours.is_dark(life.home(), now),
  }
}

pub data Adoption { profile: Profile, activities: List<Listing>, zone: Text }

// Returns the new pet's id. Whoever adopts it is its organizer.
export mutation adopt(
  user: User,
  edit db: State,
  edit tx: Tx,
  adoption: Adoption,
  _press: Press = "",
) -> Text {
  organized = db.pets_organized_by(user.id)
  if organized >= max_pets {
    fail calls.invalid("You already organize {organized} pets, so you can't adopt another.")
  }

  id = tx.new_id()
  life = new_life(adoption, secret_seed(edit tx), hour_at(tx.now))
  db.diary.insert((id, life.hour), Private(id, life.doing))
  db.pets.insert(id, Private(id, Pet { profile: adoption.profile.trimmed(), life }))
  db.household.insert((id, user.id), Member { standing: :organizer, last_visit: hour_at(tx.now) })
  id
}

fn new_life(adoption: Adoption, seed: Int, hour: Int) -> Life {
  // This is what the store's rules ask of a new pet.
  claim if succeeds { result.first_hour == hour and result.hour == hour }
  claim if succeeds { is_newborn(result, hour) and has_no_repeats(result) }
  claim if succeeds { activities_stay_apart_for_claims([], result.habits) }

  // The zone is the device's, which may be one that the server doesn't know.
  zone: Text = if tzdata.load(adoption.zone) is none { "UTC" } else { adoption.zone }
  Life(seed, zone, hour, first_habits(adoption.activities))
}

// Nobody is shown the seed, so the pet's next hour is a surprise. It guards nothing, and is short
// enough that a member could search for the one that fits the diary.
fn secret_seed(edit tx: Tx) -> Int { sha256.sha256(tx.new_id()).load_le32(0) }
