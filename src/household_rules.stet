// The rules about who is in a household. Each compares the rows before a change with those after.
import server/private_rows
import ../share/standing { Standing }
import ./state { State }

pub fn has_one_organizer(before: State, after: State) -> Bool {
  after.pets.all_changes(before.pets, (pet_id, _, _) => is_organized(after, pet_id))
    and after.household.all_changes(before.household, (key, _, _) => is_organized(after, key.0))
}

fn is_organized(db: State, pet_id: Str) -> Bool {
  if db.pets.has(pet_id) {
    db.household.count_by(it => it.organizer_of, pet_id) == 1
  } else {
    db.household.count_under(pet_id) == 0
  }
}

pub fn only_organizer_invites(before: State, after: State, user_id: Str) -> Bool {
  after.invitations.all_changes(before.invitations, (_, _, new_row) => {
    row = new_row else return true
    before.standing(row.owner, user_id) == :organizer
  })
}

// Whoever adopts a pet needs no invitation.
pub fn newcomers_were_invited(before: State, after: State, user_id: Str, now: Moment) -> Bool {
  after.household.all_changes(before.household, (key, old_member, new_member) => {
    (pet_id, person_id) = key
    member = new_member else return true
    if old_member is not none { return true }
    person_id == user_id
      and (not before.pets.has(pet_id)
        or uses_invitation(before, after, pet_id, member.standing, now))
  })
}

fn uses_invitation(
  before: State,
  after: State,
  pet_id: Str,
  standing: Standing,
  now: Moment,
) -> Bool {
  uses_none = after.invitations.all_changes(before.invitations, (_, old_row, new_row) => {
    row = old_row else return true
    invitation = row.read(private_rows.read_as(pet_id)) else return true
    new_row is not none or invitation.standing != standing or now >= invitation.expires
  })

  not uses_none
}

pub fn only_organizer_changes_standings(before: State, after: State, user_id: Str) -> Bool {
  after.household.all_changes(before.household, (key, old_member, new_member) => {
    (pet_id, person_id) = key
    is_leaving = person_id == user_id and new_member is none
    old_member is none
      or old_member?.standing == new_member?.standing
      or is_leaving
      or before.standing(pet_id, user_id) == :organizer
  })
}
