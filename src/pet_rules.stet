// The rules about a pet and its diary. Each compares the rows before a change with those after.
// Under each heading, a `check_…` function lists its rules, which then follow in the same order.
import server/private_rows
import server/saved_state { Tx }
import ../share/activity { Activity }
import ../share/day { Ticks }
import ./hours { hour_at }
import ./life { Life, watched_hourly }
import ./life_rules {
  activities_stay_apart_for_rules, activities_stay_apart_since_saved, follows_from_act,
  has_no_repeats, is_newborn, is_routine_edit, spares_other_habits,
}
import ./state { Pet, State }

// ---- The diary

pub fn check_diary(before: State, after: State, edit tx: Tx) {
  kept_diary_only_grows =
    tx.keeps_rule("the diary is never rewritten", diary_only_grows(before, after))
  proved require kept_diary_only_grows

  kept_new_hours_have_begun = tx.keeps_rule(
    "the diary never runs ahead of the clock",
    new_hours_have_begun(before, after, tx.now),
  )
  proved require kept_new_hours_have_begun

  kept_deeds_are_truthful = tx.keeps_rule(
    "the diary says truly who did what, and when",
    deeds_are_truthful(before, after, tx.user_id),
  )
  proved require kept_deeds_are_truthful
}

fn diary_only_grows(before: State, after: State) -> Bool {
  entries_stand = after.diary.all_changes(before.diary, (key, old_entry, new_entry) => {
    old_entry is none or (new_entry is none and not after.pets.has(key.0))
  })

  deeds_stand = after.deeds.all_changes(before.deeds, (key, old_deed, new_deed) => {
    old_deed is none or (new_deed is none and not after.pets.has(key.0))
  })

  entries_stand and deeds_stand
}

fn new_hours_have_begun(before: State, after: State, now: Moment) -> Bool {
  after.diary.all_changes(before.diary, (key, _, entry) => entry is none or key.1 <= hour_at(now))
}

fn deeds_are_truthful(before: State, after: State, user_id: Str) -> Bool {
  after.deeds.all_changes(before.deeds, (key, _, new_row) => {
    (pet_id, hour, _) = key
    row = new_row else return true
    deed = row.read(private_rows.read_as(pet_id)) else return false
    standing = before.standing(pet_id, user_id) else return false
    deed.person_id == user_id
      and (standing is not :guest or deed.act is :treat)
      and pet_in(after, pet_id)?.life.hour == hour
  })
}

// ---- The passing of time

pub fn check_time(before: State, after: State, edit tx: Tx) {
  kept_hours_pass_untouched = tx.keeps_rule(
    "a visit never changes how the pet spent its hours",
    hours_pass_untouched(before, after),
  )
  proved require kept_hours_pass_untouched

  kept_hour_under_way_is_untouched = tx.keeps_rule(
    "nothing changes an hour that has begun",
    hour_under_way_is_untouched(before, after, tx.now),
  )
  proved require kept_hour_under_way_is_untouched
}

// Every new hour is the one that the pet would have had if this change had never come.
fn hours_pass_untouched(before: State, after: State) -> Bool {
  after.pets.all_changes(before.pets, (pet_id, _, _) => {
    was = pet_in(before, pet_id)?.life else return true
    life = pet_in(after, pet_id)?.life else return true
    has_untouched_entries(after, pet_id, was, life.hour)
  })
}

fn has_untouched_entries(db: State, pet_id: Str, was: Life, hour: Int) -> Bool {
  claim result == db.has_hourly_entries(pet_id, was, hour)

  home = was.home()
  var alone = was
  while alone.hour < hour {
    invariant was.hour <= alone.hour <= max(hour, was.hour)
    invariant identical(alone, watched_hourly(was, alone.hour - was.hour))
    invariant alone.zone == was.zone
    invariant db.has_hourly_entries(pet_id, was, alone.hour)

    alone = alone.an_hour_later(home)
    if db.diary.get((pet_id, alone.hour)) != private_rows.Private(pet_id, copy alone.doing) {
      return false
    }
  }

  true
}

// Nothing is done to a pet until it has reached the present, and that leaves its hour as it began.
fn hour_under_way_is_untouched(before: State, after: State, now: Moment) -> Bool {
  all_interventions(before, after, (_, alone, life) => {
    life.seed == alone.seed
      and life.hour == alone.hour
      and life.part == alone.part
      and life.doing == alone.doing
      and (life.hour >= hour_at(now) or life == alone)
  })
}

// ---- Who may change what

pub fn check_rights(before: State, after: State, edit tx: Tx) {
  kept_only_organizer_defines_pet = tx.keeps_rule(
    "only the organizer names a pet, lists what it can do or deletes it",
    only_organizer_defines_pet(before, after, tx.user_id),
  )
  proved require kept_only_organizer_defines_pet

  kept_only_present_habit_grows = tx.keeps_rule(
    "praise and scolding only shape what the pet is doing",
    only_present_habit_grows(before, after),
  )
  proved require kept_only_present_habit_grows

  kept_guests_only_leave_treats = tx.keeps_rule(
    "guests can only leave treats, and strangers can do nothing",
    guests_only_leave_treats(before, after, tx.user_id),
  )
  proved require kept_guests_only_leave_treats
}

fn only_organizer_defines_pet(before: State, after: State, user_id: Str) -> Bool {
  after.pets.all_changes(before.pets, (pet_id, _, _) => {
    was = pet_in(before, pet_id) else return true
    if before.standing(pet_id, user_id) == :organizer { return true }
    pet = pet_in(after, pet_id) else return false
    pet.profile == was.profile
      and pet.life.zone == was.life.zone
      and pet.life.sleeps_at_night == was.life.sleeps_at_night
      and listed(pet.life) == listed(was.life)
  })
}

fn listed(life: Life) -> List<(Int, Activity, Ticks)> {
  life.habits.map(habit => (habit.id, habit.activity, habit.ticks))
}

fn only_present_habit_grows(before: State, after: State) -> Bool {
  all_interventions(before, after, (_, alone, life) => spares_other_habits(alone, life))
}

fn guests_only_leave_treats(before: State, after: State, user_id: Str) -> Bool {
  all_interventions(before, after, (pet_id, alone, life) => match before.standing(pet_id, user_id) {
    some(:organizer) | some(:family) => true
    some(:guest) => follows_from_act(alone, life, user_id, :treat) or life == alone
    none => false
  })
}

// ---- Acts

pub fn check_acts(before: State, after: State, edit tx: Tx) {
  kept_changes_are_in_diary = tx.keeps_rule(
    "whatever is done to a pet is in its diary",
    changes_are_in_diary(before, after, tx.user_id),
  )
  proved require kept_changes_are_in_diary

  kept_deeds_take_effect =
    tx.keeps_rule("an act does just what the diary says", deeds_take_effect(before, after))
  proved require kept_deeds_take_effect

  kept_new_deeds_are_timely = tx.keeps_rule(
    "no act is added to an hour that's over",
    new_deeds_are_timely(before, after, tx.now),
  )
  proved require kept_new_deeds_are_timely
}

// Apart from the organizer's edits to its routine, a pet only changes by time or by an act.
fn changes_are_in_diary(before: State, after: State, user_id: Str) -> Bool {
  all_interventions(before, after, (pet_id, alone, life) => {
    has_new_deed(before, after, pet_id, life.hour)
      or (before.standing(pet_id, user_id) == :organizer and is_routine_edit(alone, life))
      or life == alone
  })
}

// A change has only one act for a pet, so that one treat can't be written down as two.
fn has_new_deed(before: State, after: State, pet_id: Str, hour: Int) -> Bool {
  after.deeds.count_under((pet_id, hour)) - 1 == before.deeds.count_under((pet_id, hour))
}

// This makes two passes, since the prover loses its way if it has to show both in one.
fn deeds_take_effect(before: State, after: State) -> Bool {
  are_single = after.deeds.all_changes(before.deeds, (key, _, new_row) => {
    new_row is none or has_new_deed(before, after, key.0, key.1)
  })

  are_done = after.deeds.all_changes(before.deeds, (key, _, new_row) => {
    (pet_id, hour, _) = key
    row = new_row else return true
    deed = row.read(private_rows.read_as(pet_id)) else return false
    was = pet_in(before, pet_id)?.life else return false
    life = pet_in(after, pet_id)?.life else return false
    follows_from_act(left_alone(was, hour), life, deed.person_id, deed.act)
  })

  are_single and are_done
}

fn new_deeds_are_timely(before: State, after: State, now: Moment) -> Bool {
  after.deeds.all_changes(before.deeds, (key, _, deed) => deed is none or key.1 >= hour_at(now))
}

// ---- New pets

pub fn check_new_pets(before: State, after: State, edit tx: Tx) {
  kept_new_pets_start_afresh = tx.keeps_rule(
    "a new pet has no past, and its diary begins with what it's doing",
    new_pets_start_afresh(before, after, tx.now),
  )
  proved require kept_new_pets_start_afresh
}

fn new_pets_start_afresh(before: State, after: State, now: Moment) -> Bool {
  after.pets.all_changes(before.pets, (pet_id, old_row, _) => {
    if old_row is not none { return true }
    life = pet_in(after, pet_id)?.life else return false
    is_newborn(life, hour_at(now))
      and after.diary.get((pet_id, life.hour)) == private_rows.Private(pet_id, copy life.doing)
  })
}

// ---- Activities' names

pub fn check_names(before: State, after: State, edit tx: Tx) {
  kept_activity_names_stay_apart = tx.keeps_rule(
    "no two of a pet's activities come to share a name",
    activity_names_stay_apart(before, after),
  )
  proved require kept_activity_names_stay_apart
}

fn activity_names_stay_apart(before: State, after: State) -> Bool {
  after.pets.all_changes(before.pets, (pet_id, _, _) => {
    life = pet_in(after, pet_id)?.life else return true
    was = pet_in(before, pet_id)?.life else return activities_stay_apart_for_rules([], life.habits)
    activities_stay_apart_since_saved(was, life)
  })
}

// ---- For `State.invariants`

// An entry's key is its hour, so no hour can have two. The next two rules leave each with one.
pub fn entries_match_lifetime(before: State, after: State) -> Bool {
  after.diary.all_changes(before.diary, (key, _, entry) => {
    (pet_id, hour) = key
    if entry is none { pet_in(after, pet_id) is none } else { has_lived(after, pet_id, hour) }
  })
}

fn has_lived(db: State, pet_id: Str, hour: Int) -> Bool {
  claim result
    == (db.saved_pet(pet_id) is some(pet) and pet.life.first_hour <= hour <= pet.life.hour)

  pet_in(db, pet_id)?.life.has_lived(hour) == true
}

// A start tests every row as a new one, so only a proof ever meets an old row that has repeats.
pub fn habits_are_told_apart(before: State, after: State) -> Bool {
  after.pets.all_changes(before.pets, (pet_id, _, _) => {
    life = pet_in(after, pet_id)?.life else return true
    has_no_repeats(life) or (pet_in(before, pet_id) is some(was) and not has_no_repeats(was.life))
  })
}

pub fn covers_every_hour(before: State, after: State) -> Bool {
  after.pets.all_changes(before.pets, (pet_id, _, _) => has_new_hours(before, after, pet_id))
}

fn has_new_hours(before: State, after: State, pet_id: Str) -> Bool {
  life = pet_in(after, pet_id)?.life else return after.diary.count_under(pet_id) == 0
  was = pet_in(before, pet_id)?.life
    else return has_hours(after, pet_id, life.first_hour, life.hour)
  life.first_hour == was.first_hour and has_hours_since(after, pet_id, was, life.hour)
}

fn has_hours_since(db: State, pet_id: Str, was: Life, last: Int) -> Bool {
  claim if last >= was.hour and db.has_hourly_entries(pet_id, was, last) { result }

  last == was.hour or (last > was.hour and has_hours(db, pet_id, was.hour + 1, last))
}

fn has_hours(db: State, pet_id: Str, first: Int, last: Int) -> Bool {
  every hour in first..=last { db.diary.has((pet_id, hour)) }
}

// ---- What the rules share

// Gives `rule` each edited pet's id, what time alone would have made of it, and what was saved.
fn all_interventions(before: State, after: State, rule: fn(Str, Life, Life) -> Bool) -> Bool {
  after.pets.all_changes(before.pets, (pet_id, _, _) => {
    was = pet_in(before, pet_id)?.life else return true
    life = pet_in(after, pet_id)?.life else return true
    rule(pet_id, left_alone(was, life.hour), life)
  })
}

fn left_alone(life: Life, hour: Int) -> Life {
  claim identical(result, watched_hourly(life, hour - life.hour))
  claim if hour <= life.hour { identical(result, life) }

  home = life.home()
  var alone = life
  while alone.hour < hour { alone = alone.an_hour_later(home) }
  alone
}

fn pet_in(db: State, pet_id: Str) -> Pet? {
  claim identical(result, db.saved_pet(pet_id))

  row = try db.pets.get(pet_id)
  row.read(private_rows.read_as(pet_id))
}
