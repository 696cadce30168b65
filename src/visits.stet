// Bringing a pet up to the present. Nothing runs while nobody is there, and queries only show hours
// that have been saved, so nobody ever reads an hour that could still turn out differently.
import calls
import server/backend { Tx, User }
import server/private_rows { Private }
import ../share/isolation { isolated }
import ./access { Visitor }
import ./hours { hour_at }
import ./life { watched_hourly, watching_adds_up }
import ./life_rules { has_no_repeats }
import ./state { Pet, State }

// Other people's saves wait for this one, so a very long absence takes several calls.
const max_hours_at_once = 90 * 24

// What someone has missed since their own last visit.
pub data Absence { hours: Int, hours_of_mischief: Int }

// Returns none if the pet hasn't reached the present yet.
export mutation visit(user: User, edit db: State, edit tx: Tx, pet_id: Text) -> Absence? {
  claim succeeds == ((old db).standing(pet_id, user.id) is not none)
  claim if succeeds {
    (old db).saved_pet(pet_id) is some(was)
      and db.saved_pet(pet_id) is some(pet)
      and pet.life.hour == max(was.life.hour, min(hour_at(old tx.now), was.life.hour + 90 * 24))
      and (result is none) == (pet.life.hour < hour_at(old tx.now))
      and only_time_passed(old db, db, pet_id, was, pet)
  }

  visitor = access.visitor(db, user, pet_id, :look)
  hour = catch_up(edit db, visitor, tx.now).life.hour
  if hour < hour_at(tx.now) { return none }
  _ = db.household.update((pet_id, visitor.id), member => { member.last_visit = hour })
  absence_of(db, visitor)
}

fn absence_of(db: State, visitor: Visitor) -> Absence {
  missed = visitor.entries_after(db, visitor.last_visit)
  Absence {
    hours: missed.size,
    hours_of_mischief: missed.count(it => it.activity.kind is :mischief),
  }
}

// Whatever changes a pet starts from this, so that it can't affect an hour that has already begun.
pub fn present_pet(edit db: State, visitor: Visitor, now: Moment) -> Pet {
  claim if succeeds { result.life.hour >= hour_at(now) }
  claim if succeeds { has_caught_up(old db, db, visitor.pet_id(), now, result) }

  pet = catch_up(edit db, visitor, now)
  if pet.life.hour < hour_at(now) {
    fail calls.invalid(
      "{isolated(pet.profile.name)}'s diary is still catching up. Try again in a moment."
    )
  }

  pet
}

fn catch_up(edit db: State, visitor: Visitor, now: Moment) -> Pet {
  claim has_caught_up(old db, db, visitor.pet_id(), now, result)

  pet_id = visitor.pet_id()
  var pet = visitor.pet(db)
  last_saved = pet.life.hour
  if last_saved >= hour_at(now) { return pet }

  entries = pet.life.live_through(min(hour_at(now), last_saved + max_hours_at_once))
  for i, entry in entries {
    invariant every key: (Text, Int) {
      if key.0 == pet_id and last_saved < key.1 <= last_saved + i {
        (old db).diary.row(key) is none
          and db.diary.row(key) == Private(pet_id, entries[key.1 - last_saved - 1])
      } else {
        identical(db.diary.row(key), (old db).diary.row(key))
      }
    }

    db.diary.insert((pet_id, last_saved + 1 + i), Private(pet_id, entry))
  }

  db.save_pet(pet_id, pet)
  pet
}

// All that catching up does. The proofs of the store's rules rest on this.
spec fn has_caught_up(before: State, after: State, pet_id: Str, now: Moment, pet: Pet) -> Bool {
  was = before.saved_pet(pet_id) else return false
  identical(after, State { ..before, pets: after.pets, diary: after.diary })
    and (every id: Text {
      id == pet_id or identical(after.pets.row(id), before.pets.row(id))
    })
    and identical(after.saved_pet(pet_id), some(pet))
    and pet.life.hour == max(was.life.hour, min(hour_at(now), was.life.hour + 90 * 24))
    and pet.life.first_hour == was.life.first_hour
    and pet.life.has_same_routine(was.life)
    and (has_no_repeats(pet.life) or not has_no_repeats(was.life))
    and only_time_passed(before, after, pet_id, was, pet)
}

// The pet and the diary are as if it had been watched every hour, and no other entry has changed.
spec fn only_time_passed(before: State, after: State, pet_id: Str, was: Pet, pet: Pet) -> Bool {
  identical(pet, Pet { ..was, life: watched_hourly(was.life, pet.life.hour - was.life.hour) })
    and after.has_hourly_entries(pet_id, was.life, pet.life.hour)
    and every key: (Text, Int) {
      if key.0 == pet_id and was.life.hour < key.1 <= pet.life.hour {
        before.diary.row(key) is none and after.diary.row(key) is not none
      } else {
        identical(after.diary.row(key), before.diary.row(key))
      }
    }
}

// Looking more often never changes what's saved. One server gets a visit that brings the pet up to
// date, and its twin first gets another, from anyone. They end up with the same pet and diary.
// Nothing calls this, which is only proved.
pub fn an_extra_visit_changes_nothing(
  edit alone: State,
  edit watched: State,
  pet_id: Text,
  looker: User,
  edit early: Tx,
  visitor: User,
  edit late: Tx,
) -> ProofOnly<Bool> {
  require hour_at(early.now) <= hour_at(late.now)
  claim if succeeds { result }

  watched = copy alone
  spec start = alone
  if visit(visitor, edit alone, edit late, pet_id) is none { return proof_only(true) }
  _ = visit(looker, edit watched, edit early, pet_id)
  spec midway = watched
  _ = visit(visitor, edit watched, edit late, pet_id)
  proof {
    if start.saved_pet(pet_id) is some(first)
        and midway.saved_pet(pet_id) is some(second)
        and watched.saved_pet(pet_id) is some(third) {
      time_adds_up(start, midway, watched, pet_id, first, second, third)
    }
  }

  proof_only(
    watched.saved_pet(pet_id) == alone.saved_pet(pet_id)
      and every key: (Text, Int) { watched.diary.row(key) == alone.diary.row(key) }
  )
}

proof fn time_adds_up(
  start: State,
  midway: State,
  end: State,
  pet_id: Str,
  first: Pet,
  second: Pet,
  third: Pet,
) {
  require first.life.hour <= second.life.hour <= third.life.hour
  require only_time_passed(start, midway, pet_id, first, second)
  require only_time_passed(midway, end, pet_id, second, third)
  claim only_time_passed(start, end, pet_id, first, third)

  gap = second.life.hour - first.life.hour
  prove every hour: Int {
    if hour >= second.life.hour {
      identical(
        watched_hourly(second.life, hour - second.life.hour),
        watched_hourly(first.life, hour - first.life.hour),
      )
    }
  } by {
    watching_adds_up(first.life, gap, hour - second.life.hour)
  }
}
