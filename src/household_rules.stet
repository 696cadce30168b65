// The rules about who is in a household. Each compares the rows before a change with those after.
// Under each heading, a `check_…` function lists its rules, which then follow in the same order.
import server/private_rows { Private }
import server/saved_state { Tx }
import ../share/standing { Standing }
import ./names
import ./state { Invitation, max_pets, State }

// ---- Invitations

pub fn check_invitations(before: State, after: State, edit tx: Tx) {
  kept_only_organizer_invites = tx.keeps_rule(
    "only the organizer invites people",
    only_organizer_invites(before, after, tx.user_id),
  )
  proved require kept_only_organizer_invites

  kept_newcomers_were_invited = tx.keeps_rule(
    "nobody joins without using up an invitation",
    newcomers_were_invited(before, after, tx.user_id, tx.now),
  )
  proved require kept_newcomers_were_invited

  kept_only_organizer_withdraws = tx.keeps_rule(
    "only the organizer withdraws an invitation",
    only_organizer_withdraws(before, after, tx.user_id),
  )
  proved require kept_only_organizer_withdraws
}

fn only_organizer_invites(before: State, after: State, user_id: Str) -> Bool {
  after.invitations.all_changes(before.invitations, (_, _, new_row) => {
    row = new_row else return true
    before.standing(row.owner, user_id) == :organizer
  })
}

// Whoever adopts a pet needs no invitation.
fn newcomers_were_invited(before: State, after: State, user_id: Str, now: Moment) -> Bool {
  after.household.all_changes(before.household, (key, old_member, new_member) => {
    (pet_id, person_id) = key
    member = new_member else return true
    if old_member is not none { return true }
    person_id == user_id
      and (not before.pets.has(pet_id)
        or uses_invitation(before, after, pet_id, member.standing, now))
  })
}

fn uses_invitation(
  before: State,
  after: State,
  pet_id: Str,
  standing: Standing,
  now: Moment,
) -> Bool {
  uses_none = after.invitations.all_changes(before.invitations, (_, old_row, new_row) => {
    row = old_row else return true
    invitation = row.read(private_rows.read_as(pet_id)) else return true
    new_row is not none or invitation.standing != standing or now >= invitation.expires
  })

  not uses_none
}

// Anyone else can only use one up, by joining.
fn only_organizer_withdraws(before: State, after: State, user_id: Str) -> Bool {
  after.invitations.all_old_rows(before.invitations, row => {
    match before.standing(row.owner, user_id) {
      some(standing) => standing is :organizer
      none => after.standing(row.owner, user_id) is not none
        and invitations_to(after, row.owner) >= invitations_to(before, row.owner) - 1
    }
  })
}

fn invitations_to(db: State, pet_id: Str) -> Int { db.invitations.count_by(it => it.pet, pet_id) }

// ---- Roles and removals

pub fn check_roles(before: State, after: State, edit tx: Tx) {
  kept_only_organizer_changes_standings = tx.keeps_rule(
    "only the organizer changes a role, or removes someone else",
    only_organizer_changes_standings(before, after, tx.user_id),
  )
  proved require kept_only_organizer_changes_standings

  kept_removals_leave_no_links = tx.keeps_rule(
    "no invitation outlasts someone's removal",
    removals_leave_no_links(before, after, tx.user_id),
  )
  proved require kept_removals_leave_no_links

  // The proof needs to know that no saved invitation is to be an organizer.
  have_room = new_organizers_have_room(before, after)
  tx.guard_rule("nobody takes on more than ten pets", have_room)
  if not tx.skips_proof {
    proved require if all_are_organized(before) { have_room }
  }

  tx.guard_rule(
    "nobody whose account is disabled becomes an organizer",
    all_new_organizers(before, after, id => tx.members.get(id)?.disabled != true),
  )
}

fn only_organizer_changes_standings(before: State, after: State, user_id: Str) -> Bool {
  after.household.all_changes(before.household, (key, old_member, new_member) => {
    (pet_id, person_id) = key
    is_leaving = person_id == user_id and new_member is none
    old_member is none
      or old_member?.standing == new_member?.standing
      or is_leaving
      or before.standing(pet_id, user_id) == :organizer
  })
}

// Whoever is removed may have seen any of the links, and could use one from another account.
fn removals_leave_no_links(before: State, after: State, user_id: Str) -> Bool {
  after.household.all_changes(before.household, (key, _, new_member) => {
    (pet_id, person_id) = key
    new_member is not none or person_id == user_id or invitations_to(after, pet_id) == 0
  })
}

fn new_organizers_have_room(before: State, after: State) -> Bool {
  all_new_organizers(before, after, id => after.pets_organized_by(id) <= max_pets)
}

// Gives `rule` the id of each person who has become a pet's organizer.
pub fn all_new_organizers(before: State, after: State, rule: fn(Str) -> Bool) -> Bool {
  after.household.all_changes(before.household, (key, old_member, new_member) => {
    new_member?.standing != :organizer or old_member?.standing == :organizer or rule(key.1)
  })
}

// ---- Members' names

pub fn check_names(before: State, after: State, edit tx: Tx) {
  kept_leavers_keep_their_names = tx.keeps_rule(
    "someone who has left keeps the name that they left with",
    leavers_keep_their_names(before, after, tx.user_id),
  )
  proved require kept_leavers_keep_their_names

  kept_member_names_stay_apart = tx.keeps_rule(
    "no two people in a household come to share a name",
    member_names_stay_apart(before, after),
  )
  proved require kept_member_names_stay_apart
}

// A parting name is saved just when its owner leaves, and is only removed along with the pet.
// The server itself may also fill in one that's missing, with the name that's already shown.
fn leavers_keep_their_names(before: State, after: State, user_id: Str) -> Bool {
  are_saved = after.household.all_changes(before.household, (key, _, new_member) => {
    new_member is not none
      or not after.pets.has(key.0)
      or after.parting_names.get(key) == before.names.get(key.1)
  })

  stand = after.parting_names.all_changes(before.parting_names, (key, old_name, new_name) => {
    if new_name is none { return not after.pets.has(key.0) }
    is_filled_in = user_id == "" and old_name is none and new_name == before.names.get(key.1)
    (before.household.has(key) or is_filled_in) and not after.household.has(key)
  })

  are_saved and stand
}

// Two people who shared a name before this was a rule may go on sharing it.
fn member_names_stay_apart(before: State, after: State) -> Bool {
  on_joining = after.household.all_changes(before.household, (key, old_member, new_member) => {
    is_joining = old_member is none and new_member is not none and before.pets.has(key.0)
    not is_joining or member_gains_no_namesake(before, after, key.0, key.1)
  })

  on_renaming = after.names.all_changes(before.names, (person_id, old_name, new_name) => {
    if old_name is none or new_name is none { return true }
    places = after.household.all_with_key(it => it.person, person_id).keys()
    places.all(key => member_gains_no_namesake(before, after, key.0, person_id))
  })

  on_joining and on_renaming
}

fn member_gains_no_namesake(before: State, after: State, pet_id: Str, person_id: Str) -> Bool {
  claim result == every other: Text {
    if are_namesakes(after, pet_id, person_id, other) {
      are_namesakes(before, pet_id, person_id, other)
    }
  }

  everyone = after.household.keys_in(:under(pet_id)) + after.parting_names.keys_in(:under(pet_id))
  everyone.all(key => {
    not are_namesakes(after, pet_id, person_id, key.1)
      or are_namesakes(before, pet_id, person_id, key.1)
  })
}

fn are_namesakes(db: State, pet_id: Str, one: Str, other: Str) -> Bool {
  one != other
    and db.known_as(pet_id, one) is some(name)
    and db.known_as(pet_id, other) is some(other_name)
    and names.are_same(name, other_name)
}

// ---- For `State.invariants`

pub fn has_one_organizer(before: State, after: State) -> Bool {
  after.pets.all_changes(before.pets, (pet_id, _, _) => is_organized(after, pet_id))
    and after.household.all_changes(before.household, (key, _, _) => is_organized(after, key.0))
}

fn is_organized(db: State, pet_id: Str) -> Bool {
  if db.pets.has(pet_id) {
    db.household.count_by(it => it.organizer_of, pet_id) == 1
  } else {
    db.household.count_under(pet_id) == 0
  }
}

pub fn nobody_is_invited_to_organize(before: State, after: State) -> Bool {
  after.invitations.all_changes(before.invitations, (_, _, new_row) => {
    not is_to_organize(new_row else return true)
  })
}

fn is_to_organize(row: Private<Invitation>) -> Bool {
  row.read(private_rows.read_as(row.owner))?.standing == :organizer
}

// What `has_one_organizer` and `nobody_is_invited_to_organize` guard, said of all the rows.
pub spec fn all_are_organized(db: State) -> Bool {
  (every pet_id: Text {
    if db.pets.row(pet_id) is not none {
      any id: Text { organizes(db, (pet_id, id)) }
    }
  })
    and (every one: (Text, Text) {
      every other: (Text, Text) {
        if one.0 == other.0 and organizes(db, one) and organizes(db, other) { one.1 == other.1 }
      }
    })
    and (every key: (Text, Text) {
      if db.household.row(key) is not none { db.pets.row(key.0) is not none }
    })
    and (every id: Text {
      if db.invitations.row(id) is some(row) { not is_to_organize(row) }
    })
}

spec fn organizes(db: State, key: (Text, Text)) -> Bool {
  db.household.row(key)?.standing == :organizer
}

pub proof fn a_new_store_is_organized() { claim all_are_organized(State {}) }
