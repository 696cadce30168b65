// The rules about a pet and its diary. Each compares the rows before a change with those after.
import server/private_rows
import ../share/activity { Activity }
import ./hours { hour_at }
import ./life { Life }
import ./state { Pet, State }

pub fn only_organizer_defines_pet(before: State, after: State, user_id: Str) -> Bool {
  after.pets.all_changes(before.pets, (pet_id, _, _) => {
    was = pet_in(before, pet_id) else return true
    if before.standing(pet_id, user_id) == :organizer { return true }
    pet = pet_in(after, pet_id) else return false
    pet.profile == was.profile and pet.zone == was.zone and listed(pet.life) == listed(was.life)
  })
}

fn listed(life: Life) -> List<(Int, Activity)> {
  life.habits.map(habit => (habit.id, habit.activity))
}

// Every new hour is the one that the pet would have had if this change had never come, and nothing
// else happens to it until it has reached the present.
pub fn hours_pass_untouched(before: State, after: State, now: Moment) -> Bool {
  after.pets.all_changes(before.pets, (pet_id, _, _) => {
    var alone = pet_in(before, pet_id)?.life else return true
    life = pet_in(after, pet_id)?.life else return true
    while alone.hour < life.hour {
      alone = alone.an_hour_later()
      if after.diary.get((pet_id, alone.hour)) != private_rows.Private(pet_id, copy alone.doing) {
        return false
      }
    }

    (life.seed, life.hour, life.doing) == (alone.seed, alone.hour, alone.doing)
      and (life == alone or life.hour >= hour_at(now))
  })
}

pub fn only_present_habit_grows(before: State, after: State) -> Bool {
  all_interventions(before, after, (_, alone, life) => {
    life.habits.all(habit => match alone.habits.first_where(it => it.id == habit.id) {
      some(was) => habit == was or habit.id == alone.doing.habit_id
      none => habit.credits.is_empty()
    })
  })
}

pub fn guests_only_leave_treats(before: State, after: State, user_id: Str) -> Bool {
  all_interventions(before, after, (pet_id, alone, life) => match before.standing(pet_id, user_id) {
    some(:organizer) | some(:family) => true
    some(:guest) => life == alone or life == Life { ..alone, jar: alone.jar + [Text(user_id)] }
    none => false
  })
}

pub fn deeds_are_truthful(before: State, after: State, user_id: Str) -> Bool {
  after.deeds.all_changes(before.deeds, (key, _, new_row) => {
    (pet_id, hour, _) = key
    row = new_row else return true
    deed = row.read(private_rows.read_as(pet_id)) else return false
    standing = before.standing(pet_id, user_id) else return false
    deed.person_id == user_id
      and (standing is not :guest or deed.act is :treat)
      and pet_in(after, pet_id)?.life.hour == hour
  })
}

// Gives `rule` each edited pet's id, what time alone would have made of it, and what was saved.
fn all_interventions(before: State, after: State, rule: fn(Str, Life, Life) -> Bool) -> Bool {
  after.pets.all_changes(before.pets, (pet_id, _, _) => {
    var alone = pet_in(before, pet_id)?.life else return true
    life = pet_in(after, pet_id)?.life else return true
    _ = alone.live_through(life.hour)
    rule(pet_id, alone, life)
  })
}

// No two entries can have the same key. So if each is for an hour of the pet's life, and there are
// as many as it has lived, then every hour has exactly one.
pub fn covers_every_hour(before: State, after: State) -> Bool {
  after.pets.all_changes(before.pets, (pet_id, _, _) => has_whole_diary(after, pet_id))
    and after.diary.all_new_values(before.diary, row => row.owner, id => has_whole_diary(after, id))
    and after.diary.all_changes(before.diary, (key, _, entry) => match entry {
      some(row) => row.owner == key.0
      none => has_whole_diary(after, key.0)
    })
}

fn has_whole_diary(db: State, pet_id: Str) -> Bool {
  entries = db.diary.count_under(pet_id)
  life = pet_in(db, pet_id)?.life else return entries == 0
  in_lifetime = db.diary.all().from((pet_id, life.first_hour)).through((pet_id, life.hour)).count()
  entries == in_lifetime and entries == life.hour - life.first_hour + 1
}

fn pet_in(db: State, pet_id: Str) -> Pet? {
  row = try db.pets.get(pet_id)
  row.read(private_rows.read_as(pet_id))
}
