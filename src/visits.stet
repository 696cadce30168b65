// Bringing a pet up to the present. Nothing runs while nobody is there, and queries only show hours
// that have been saved, so nobody ever reads an hour that could still turn out differently.
import calls
import server/backend { Tx, User }
import server/private_rows { Private }
import ./access { Visitor }
import ./hours { hour_at }
import ./state { Pet, State }

// Other people's saves wait for this one, so a very long absence takes several calls.
const max_hours_at_once = 90 * 24

// What someone has missed since their own last visit.
pub data Absence { hours: Int, hours_of_mischief: Int }

// Returns none if the pet hasn't reached the present yet.
export mutation visit(user: User, edit db: State, edit tx: Tx, pet_id: Text) -> Absence? {
  visitor = access.visitor(db, user, pet_id, :look)
  hour = catch_up(edit db, visitor, tx.now).life.hour
  if hour < hour_at(tx.now) { return none }
  _ = db.household.update((pet_id, visitor.id), member => { member.last_visit = hour })
  absence_of(db, visitor)
}

fn absence_of(db: State, visitor: Visitor) -> Absence {
  missed = visitor.entries_after(db, visitor.last_visit)
  Absence {
    hours: missed.size,
    hours_of_mischief: missed.count(it => it.activity.kind is :mischief),
  }
}

// Whatever changes a pet starts from this, so that it can't affect an hour that has already begun.
pub fn present_pet(edit db: State, visitor: Visitor, now: Moment) -> Pet {
  claim if succeeds { result.life.hour >= hour_at(now) }

  pet = catch_up(edit db, visitor, now)
  if pet.life.hour < hour_at(now) {
    fail calls.invalid("{pet.profile.name}'s diary is still catching up. Try again in a moment.")
  }

  pet
}

fn catch_up(edit db: State, visitor: Visitor, now: Moment) -> Pet {
  pet_id = visitor.pet_id()
  var pet = visitor.pet(db)
  last_saved = pet.life.hour
  if last_saved >= hour_at(now) { return pet }

  entries = pet.life.live_through(min(hour_at(now), last_saved + max_hours_at_once))
  for i, entry in entries {
    invariant every key: (Text, Int) {
      if key.0 == pet_id and last_saved < key.1 <= last_saved + i {
        db.diary.row(key) is not none
      } else {
        identical(db.diary.row(key), (old db).diary.row(key))
      }
    }

    db.diary.insert((pet_id, last_saved + 1 + i), Private(pet_id, entry))
  }

  db.save_pet(pet_id, pet)
  pet
}
