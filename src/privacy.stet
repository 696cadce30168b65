// Proves that someone outside a household learns nothing by asking about its pet, not even that
// there is one. Nothing calls this code, which is only proved.
import calls { Edit }
import time
import server/backend { Now, Tx, User }
import ../share/act { Act, Note }
import ../share/activity { TypedActivity }
import ../share/day { Part, Ticks }
import ../share/profile { Profile }
import ../share/standing { Standing }
import ./activities
import ./care
import ./diary
import ./household
import ./invitations
import ./pet_settings
import ./pets
import ./state { State, UserName }
import ./visits

// Every export that takes a pet's id, with its other arguments. Add a case for each new one.
pub type Request =
  | overview(now: Now)
  | diary_page(day: time.Date?)
  | week
  | options
  | habits
  | everyone
  | list_invitations(now: Now)
  | visit
  | give(act: Act, seen_habit_id: Int, note: Note)
  | add_activity(activity: TypedActivity, ticks: Ticks)
  | set_tick(id: Int, part: Part, is_allowed: Bool)
  | rename_activity(id: Int, seen_name: Text, name: Text)
  | remove_activity(id: Int, seen_name: Text)
  | update(change: Edit<Profile>)
  | set_zone(zone: Text)
  | set_sleep(sleeps_at_night: Bool)
  | delete(seen_name: Text)
  | set_standing(id: Text, standing: Standing)
  | remove_member(id: Text, counted_links: List<Text>)
  | leave
  | invite(name: UserName, standing: Standing)
  | withdraw(id: Text)

// Whatever is stored, a stranger gets this one refusal.
pub fn strangers_learn_nothing(
  user: User,
  edit db: State,
  edit tx: Tx,
  pet_id: Text,
  request: Request,
) -> ProofOnly<Bool> fails nothing {
  claim result

  if db.household.has((pet_id, user.id)) { return proof_only(true) }
  expected = calls.not_found("This pet isn't here, or you aren't in its household.")
  send(user, edit db, edit tx, pet_id, request) catch refusal {
    return proof_only(refusal is calls.CallError(sent) and identical(sent, expected))
  }

  proof_only(false)
}

fn send(user: User, edit db: State, edit tx: Tx, pet_id: Text, request: Request) {
  match request {
    :overview(now) => _ = pets.overview(user, db, now, pet_id)
    :diary_page(day) => _ = diary.page(user, db, pet_id, day)
    :week => _ = diary.week(user, db, pet_id)
    :options => _ = care.options(user, db, pet_id)
    :habits => _ = activities.habits(user, db, pet_id)
    :everyone => _ = household.everyone(user, db, pet_id)
    :list_invitations(now) => _ = invitations.list(user, db, now, pet_id)
    :visit => _ = visits.visit(user, edit db, edit tx, pet_id)
    :give(act, seen, note) => care.give(user, edit db, edit tx, pet_id, act, seen, note)
    :add_activity(activity, ticks) =>
      activities.add(user, edit db, edit tx, pet_id, activity, ticks)
    :set_tick(id, part, is_allowed) =>
      activities.set_tick(user, edit db, edit tx, pet_id, id, part, is_allowed)
    :rename_activity(id, seen_name, name) =>
      activities.rename(user, edit db, edit tx, pet_id, id, seen_name, name)
    :remove_activity(id, seen_name) =>
      activities.remove(user, edit db, edit tx, pet_id, id, seen_name)
    :update(change) => _ = pet_settings.update(user, edit db, pet_id, change)
    :set_zone(zone) => pet_settings.set_zone(user, edit db, edit tx, pet_id, zone)
    :set_sleep(is_on) => pet_settings.set_sleep(user, edit db, edit tx, pet_id, is_on)
    :delete(seen_name) => pet_settings.delete(user, edit db, pet_id, seen_name)
    :set_standing(id, standing) =>
      household.set_standing(user, edit db, edit tx, pet_id, id, standing)
    :remove_member(id, counted) => household.remove(user, edit db, edit tx, pet_id, id, counted)
    :leave => household.leave(user, edit db, pet_id)
    :invite(name, standing) => invitations.invite(user, edit db, edit tx, pet_id, name, standing)
    :withdraw(id) => invitations.withdraw(user, edit db, pet_id, id)
  }
}
