// The rules about a pet and its diary. Each compares the rows before a change with those after.
import server/private_rows
import ../share/activity { Activity }
import ./hours { hour_at }
import ./life { Life }
import ./life_rules { follows_from_act, is_list_edit, is_newborn }
import ./state { Pet, State }

pub fn only_organizer_defines_pet(before: State, after: State, user_id: Str) -> Bool {
  after.pets.all_changes(before.pets, (pet_id, _, _) => {
    was = pet_in(before, pet_id) else return true
    if before.standing(pet_id, user_id) == :organizer { return true }
    pet = pet_in(after, pet_id) else return false
    pet.profile == was.profile and pet.zone == was.zone and listed(pet.life) == listed(was.life)
  })
}

fn listed(life: Life) -> List<(Int, Activity)> {
  life.habits.map(habit => (habit.id, habit.activity))
}

// Every new hour is the one that the pet would have had if this change had never come, and nothing
// else happens to it until it has reached the present.
pub fn hours_pass_untouched(before: State, after: State, now: Moment) -> Bool {
  after.pets.all_changes(before.pets, (pet_id, _, _) => {
    var alone = pet_in(before, pet_id)?.life else return true
    life = pet_in(after, pet_id)?.life else return true
    while alone.hour < life.hour {
      alone = alone.an_hour_later()
      if after.diary.get((pet_id, alone.hour)) != private_rows.Private(pet_id, copy alone.doing) {
        return false
      }
    }

    (life.seed, life.hour, life.doing) == (alone.seed, alone.hour, alone.doing)
      and (life == alone or life.hour >= hour_at(now))
  })
}

pub fn only_present_habit_grows(before: State, after: State) -> Bool {
  all_interventions(before, after, (_, alone, life) => {
    life.habits.all(habit => match alone.habits.first_where(it => it.id == habit.id) {
      some(was) => habit == was or habit.id == alone.doing.habit_id
      none => habit.credits.is_empty()
    })
  })
}

pub fn guests_only_leave_treats(before: State, after: State, user_id: Str) -> Bool {
  all_interventions(before, after, (pet_id, alone, life) => match before.standing(pet_id, user_id) {
    some(:organizer) | some(:family) => true
    some(:guest) => life == alone or life == Life { ..alone, jar: alone.jar + [Text(user_id)] }
    none => false
  })
}

pub fn deeds_are_truthful(before: State, after: State, user_id: Str) -> Bool {
  after.deeds.all_changes(before.deeds, (key, _, new_row) => {
    (pet_id, hour, _) = key
    row = new_row else return true
    deed = row.read(private_rows.read_as(pet_id)) else return false
    standing = before.standing(pet_id, user_id) else return false
    deed.person_id == user_id
      and (standing is not :guest or deed.act is :treat)
      and pet_in(after, pet_id)?.life.hour == hour
  })
}

// Apart from the organizer's edits to its list, a pet only changes by time or by an act.
pub fn changes_are_in_diary(before: State, after: State, user_id: Str) -> Bool {
  all_interventions(before, after, (pet_id, alone, life) => {
    life == alone
      or has_new_deed(before, after, pet_id, life.hour)
      or (before.standing(pet_id, user_id) == :organizer and is_list_edit(alone, life))
  })
}

// A change has only one act for a pet, so that one treat can't be written down as two.
fn has_new_deed(before: State, after: State, pet_id: Str, hour: Int) -> Bool {
  after.deeds.count_under((pet_id, hour)) - 1 == before.deeds.count_under((pet_id, hour))
}

pub fn deeds_take_effect(before: State, after: State) -> Bool {
  after.deeds.all_changes(before.deeds, (key, _, new_row) => {
    (pet_id, hour, _) = key
    row = new_row else return true
    deed = row.read(private_rows.read_as(pet_id)) else return false
    var alone = pet_in(before, pet_id)?.life else return false
    life = pet_in(after, pet_id)?.life else return false
    _ = alone.live_through(hour)
    has_new_deed(before, after, pet_id, hour)
      and follows_from_act(alone, life, deed.person_id, deed.act)
  })
}

pub fn new_pets_start_afresh(before: State, after: State, now: Moment) -> Bool {
  after.pets.all_changes(before.pets, (pet_id, old_row, _) => {
    if old_row is not none { return true }
    life = pet_in(after, pet_id)?.life else return false
    is_newborn(life, hour_at(now))
      and after.diary.get((pet_id, life.hour)) == private_rows.Private(pet_id, copy life.doing)
  })
}

// Gives `rule` each edited pet's id, what time alone would have made of it, and what was saved.
fn all_interventions(before: State, after: State, rule: fn(Str, Life, Life) -> Bool) -> Bool {
  after.pets.all_changes(before.pets, (pet_id, _, _) => {
    var alone = pet_in(before, pet_id)?.life else return true
    life = pet_in(after, pet_id)?.life else return true
    _ = alone.live_through(life.hour)
    rule(pet_id, alone, life)
  })
}

pub fn diary_only_grows(before: State, after: State) -> Bool {
  entries_stand = after.diary.all_changes(before.diary, (key, old_entry, new_entry) => {
    old_entry is none or (new_entry is none and not after.pets.has(key.0))
  })

  deeds_stand = after.deeds.all_changes(before.deeds, (key, old_deed, new_deed) => {
    old_deed is none or (new_deed is none and not after.pets.has(key.0))
  })

  entries_stand and deeds_stand
}

pub fn new_hours_have_begun(before: State, after: State, now: Moment) -> Bool {
  after.diary.all_changes(before.diary, (key, _, entry) => entry is none or key.1 <= hour_at(now))
}

// An entry's key is its hour, so no hour can have two. The next two rules leave each with one.
pub fn entries_match_lifetime(before: State, after: State) -> Bool {
  after.diary.all_changes(before.diary, (key, _, entry) => {
    (pet_id, hour) = key
    pet = pet_in(after, pet_id) else return entry is none
    entry is not none and pet.life.first_hour <= hour <= pet.life.hour
  })
}

pub fn covers_every_hour(before: State, after: State) -> Bool {
  after.pets.all_changes(before.pets, (pet_id, _, _) => has_new_hours(before, after, pet_id))
}

fn has_new_hours(before: State, after: State, pet_id: Str) -> Bool {
  life = pet_in(after, pet_id)?.life else return after.diary.count_under(pet_id) == 0
  was = pet_in(before, pet_id)?.life
    else return has_hours(after, pet_id, life.first_hour, life.hour)
  life.first_hour == was.first_hour
    and (life.hour == was.hour
      or (life.hour > was.hour and has_hours(after, pet_id, was.hour + 1, life.hour)))
}

fn has_hours(db: State, pet_id: Str, first: Int, last: Int) -> Bool {
  every hour in first..=last { db.diary.has((pet_id, hour)) }
}

fn pet_in(db: State, pet_id: Str) -> Pet? {
  row = try db.pets.get(pet_id)
  row.read(private_rows.read_as(pet_id))
}
