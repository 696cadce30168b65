// The rules that State holds every change to. Each compares the rows before a change with those
// after it.
import server/private_rows
import ../share/standing { Standing }
import ./state { Pet, State }

pub fn has_one_organizer(before: State, after: State) -> Bool {
  after.pets.all_changes(before.pets, (pet_id, _, _) => is_organized(after, pet_id))
    and after.household.all_changes(before.household, (key, _, _) => is_organized(after, key.0))
}

fn is_organized(db: State, pet_id: Str) -> Bool {
  if db.pets.has(pet_id) {
    db.household.count_by(it => it.organizer_of, pet_id) == 1
  } else {
    db.household.count_under(pet_id) == 0
  }
}

// Whoever adopts a pet needs no invitation.
pub fn newcomers_were_invited(before: State, after: State, user_id: Str, now: Moment) -> Bool {
  after.household.all_changes(before.household, (key, old_member, new_member) => {
    (pet_id, person_id) = key
    member = new_member else return true
    if old_member is not none { return true }
    person_id == user_id
      and (not before.pets.has(pet_id) or uses_invitation(before, after, pet_id, member.standing, now))
  })
}

fn uses_invitation(before: State, after: State, pet_id: Str, standing: Standing, now: Moment) -> Bool {
  uses_none = after.invitations.all_changes(before.invitations, (_, old_row, new_row) => {
    row = old_row else return true
    invitation = row.read(private_rows.read_as(pet_id)) else return true
    new_row is not none or invitation.standing != standing or now >= invitation.expires
  })

  not uses_none
}

pub fn only_organizer_changes_standings(before: State, after: State, user_id: Str) -> Bool {
  after.household.all_changes(before.household, (key, old_member, new_member) => {
    (pet_id, person_id) = key
    is_leaving = person_id == user_id and new_member is none
    old_member is none
      or old_member?.standing == new_member?.standing
      or is_leaving
      or before.standing(pet_id, user_id) == :organizer
  })
}

// No two entries can have the same key. So if each is for an hour of the pet's life, and there are
// as many as it has lived, then every hour has exactly one.
pub fn covers_every_hour(before: State, after: State) -> Bool {
  after.pets.all_changes(before.pets, (pet_id, _, _) => has_whole_diary(after, pet_id))
    and after.diary.all_new_values(before.diary, row => row.owner, id => has_whole_diary(after, id))
    and after.diary.all_changes(before.diary, (key, _, entry) => match entry {
      some(row) => row.owner == key.0
      none => has_whole_diary(after, key.0)
    })
}

fn has_whole_diary(db: State, pet_id: Str) -> Bool {
  entries = db.diary.count_under(pet_id)
  life = pet_in(db, pet_id)?.life else return entries == 0
  in_lifetime = db.diary.all().from((pet_id, life.first_hour)).through((pet_id, life.hour)).count()
  entries == in_lifetime and entries == life.hour - life.first_hour + 1
}

fn pet_in(db: State, pet_id: Str) -> Pet? {
  row = try db.pets.get(pet_id)
  row.read(private_rows.read_as(pet_id))
}
