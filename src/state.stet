// What the server saves, and the rules that it follows. Rows are held in memory, and each change is
// synced to a log on disk before the reply is sent.
import codec
import sha256
import server/members
import server/private_rows { Private }
import server/saved_state
import server/store
import ../share/act { Act, Note }
import ../share/profile { Profile }
import ../share/standing { Standing }
import ./household_rules { all_are_organized }
import ./life { Entry, Life, watched_hourly }
import ./old_pets { PetV1 }
import ./pet_rules
import ./roles { Role }

// A form shows the message that follows each `where`.
pub type UserName = Text
  where not it.is_blank() and it.char_count() <= 100, "Enter a name of up to 100 characters."

pub data Pet { profile: Profile, life: Life }

pub Pet is store.Row {
  version = 2
  fn upgrade(take old: PetV1) -> Pet { old.upgraded() }
}

// `last_visit` is the hour in which they last saw the pet, or else in which they joined.
pub data Member { standing: Standing, last_visit: Int }

pub data MemberIndexes {
  person: store.Index<Text>,
  organizer_of: store.Index<Text>,
  organized_by: store.Index<Text>,
}

pub MemberIndexes is store.Indexes<(Text, Text), Member> {
  fn add_keys(edit self, key: (Text, Text), member: Member) {
    (pet_id, person_id) = key
    @person.add(person_id)
    if member.standing is :organizer {
      @organizer_of.add(pet_id)
      @organized_by.add(person_id)
    }
  }
}

// `name` only reminds the organizer whom it's for. Whoever has the code can accept it.
pub data Invitation { code: Text, name: UserName, standing: Standing, expires: Moment }

// A table's keys aren't private, so an invitation is filed under the hash of its code.
pub fn invitation_id(code: Str) -> Text { codec.hex(sha256.sha256(code)) }

pub data InvitationIndexes { pet: store.Index<Text> }

pub InvitationIndexes is store.Indexes<Text, Private<Invitation>> {
  fn add_keys(edit self, _id: Text, row: Private<Invitation>) { @pet.add(row.owner) }
}

// Something that a person did for a pet.
pub data Deed { person_id: Text, act: Act, note: Note }

// The owner of each Private row is its pet's id. access.stet says who may look inside.
pub type State {
  // By user id. Show these to others, and not email addresses.
  pub names: store.Table<Text, UserName> = store.Table(),

  // By pet id.
  pub pets: store.Table<Text, Private<Pet>> = store.Table(),

  // By pet id and user id.
  pub household: store.Table<(Text, Text), Member, store.InMemory, MemberIndexes> = store.Table(),

  // By pet id and user id: what someone was called when they last left that household.
  pub parting_names: store.Table<(Text, Text), UserName> = store.Table(),

  // By `invitation_id`.
  pub invitations: store.Table<Text, Private<Invitation>, store.InMemory, InvitationIndexes> =
    store.Table(),

  // By pet id and hour.
  pub diary: store.Table<(Text, Int), Private<Entry>> = store.Table(),

  // By pet id, hour and an id that puts them in order.
  pub deeds: store.Table<(Text, Int, Text), Private<Deed>> = store.Table(),
}

// Returns none for a stranger.
pub fn State.standing(self, pet_id: Str, person_id: Str) -> Standing? {
  @household.get((pet_id, person_id))?.standing
}

// Every pet's diary grows by itself, so one account can't have pets without limit.
pub const max_pets = 10

pub fn State.pets_organized_by(self, person_id: Str) -> Int {
  @household.count_by(it => it.organized_by, person_id)
}

// What a household calls someone. Once they've left, a change of name no longer reaches its diary.
pub fn State.name_in(self, pet_id: Str, person_id: Str) -> Text {
  @known_as(pet_id, person_id) else @present_name(person_id)
}

// Returns none for someone who isn't in the household, and has left no name there.
pub fn State.known_as(self, pet_id: Str, person_id: Str) -> UserName? {
  key = (pet_id, person_id)
  if @household.has(key) { @names.get(person_id) } else { @parting_names.get(key) }
}

pub fn State.present_name(self, person_id: Str) -> UserName {
  @names.get(person_id) else panic("every account has a name")
}

// Claims read the private rows through these three, which code can't call.
pub spec fn State.saved_pet(self, pet_id: Str) -> Pet? {
  (try @pets.row(pet_id)).read(private_rows.read_as(pet_id))
}

pub spec fn State.saved_entry(self, pet_id: Str, hour: Int) -> Entry? {
  (try @diary.row((pet_id, hour))).read(private_rows.read_as(pet_id))
}

pub spec fn State.has_working_link(self, pet_id: Str, id: Str, now: Moment) -> Bool {
  opaque

  @invitations.row(id) is some(row)
    and row.read(private_rows.read_as(pet_id)) is some(invitation)
    and now < invitation.expires
}

// From `was` up to `last`, the diary is that of a pet which was looked at every hour.
pub spec fn State.has_hourly_entries(self, pet_id: Str, was: Life, last: Int) -> Bool {
  every hour: Int {
    if was.hour < hour <= last {
      @diary.row((pet_id, hour)) == Private(pet_id, watched_hourly(was, hour - was.hour).doing)
    }
  }
}

pub fn State.save_pet(edit self, pet_id: Str, take pet: Pet) {
  @pets.put(pet_id, Private(pet_id, pet))
}

pub fn State.remove_member(edit self, pet_id: Str, person_id: Str) {
  @household.remove((pet_id, person_id))
  @parting_names.put((pet_id, person_id), @present_name(person_id))
}

pub fn State.withdraw_invitations(edit self, pet_id: Str) {
  claim @invitations.count_by(it => it.pet, pet_id) == 0

  ids = @invitations.all_with_key(it => it.pet, pet_id).keys()
  for done, id in ids {
    invariant every i in 0..done { @invitations.row(ids[i]) is none }
    invariant every other: Text {
      identical(@invitations.row(other), (old @invitations).row(other))
        or (@invitations.row(other) is none and (old @invitations).row(other)?.owner == pet_id)
    }

    @invitations.remove(id)
  }
}

pub State is store.Tables

pub const database = saved_state.Database<State>.new()

// Users sign in with an email address that they've shown is theirs. Their session is in a cookie.
pub const store_options: saved_state.Options = saved_state.Options {
  members: members.Options {
    token_transport: :cookie,
    names: :confirmed_emails,
    // So that an admin who leaves can be removed by another. Any admin can then demote or disable
    // the rest, so say that in your README.
    top_role: Role.admin.rank(),
  },
}

pub State is saved_state.Stored {
  keeps_members = true
  keeps_jobs = true
  staff_role = Role.staff.rank()  // The lowest rank for an export that takes `Staff`.

  // This runs after every change, whichever mutation, job or sign-up made it. If a rule is broken,
  // nothing is saved. Those that have a `proved require` are also proved for every mutation.
  fn rules(before: State, after: State, edit tx: saved_state.Tx) {
    // A new table won't compile until it's listed here, as a reminder to give it a rule.
    State { names, pets: _, household: _, parting_names: _, invitations: _, diary: _, deeds: _ } =
      after

    only_own_name = names.all_changes(before.names, (member_id, _, _) => member_id == tx.user_id)
    tx.guard_rule(
      "only staff can set someone else's name",
      only_own_name or tx.role >= Role.staff.rank(),
    )

    kept_inviting = tx.keeps_rule(
      "only the organizer invites people",
      household_rules.only_organizer_invites(before, after, tx.user_id),
    )
    proved require kept_inviting

    kept_joining = tx.keeps_rule(
      "nobody joins without using up an invitation",
      household_rules.newcomers_were_invited(before, after, tx.user_id, tx.now),
    )
    proved require kept_joining

    kept_withdrawing = tx.keeps_rule(
      "only the organizer withdraws an invitation",
      household_rules.only_organizer_withdraws(before, after, tx.user_id),
    )
    proved require kept_withdrawing

    // `invariants` guards this, and tests it on the rows that a release starts with.
    if not tx.skips_proof {
      proved require if all_are_organized(before) { all_are_organized(after) }
    }

    kept_standings = tx.keeps_rule(
      "only the organizer changes a role, or removes someone else",
      household_rules.only_organizer_changes_standings(before, after, tx.user_id),
    )
    proved require kept_standings

    kept_out = tx.keeps_rule(
      "no invitation outlasts someone's removal",
      household_rules.removals_leave_no_links(before, after, tx.user_id),
    )
    proved require kept_out

    // The proof needs to know that no saved invitation is to be an organizer.
    have_room = household_rules.new_organizers_have_room(before, after)
    tx.guard_rule("nobody takes on more than ten pets", have_room)
    if not tx.skips_proof {
      proved require if all_are_organized(before) { have_room }
    }

    tx.guard_rule(
      "nobody whose account is disabled becomes an organizer",
      household_rules.all_new_organizers(before, after, id => tx.members.get(id)?.disabled != true),
    )

    kept_names = tx.keeps_rule(
      "someone who has left keeps the name that they left with",
      household_rules.leavers_keep_their_names(before, after, tx.user_id),
    )
    proved require kept_names

    kept_apart = tx.keeps_rule(
      "no two people in a household come to share a name",
      household_rules.member_names_stay_apart(before, after),
    )
    proved require kept_apart

    kept_history =
      tx.keeps_rule("the diary is never rewritten", pet_rules.diary_only_grows(before, after))
    proved require kept_history

    kept_time = tx.keeps_rule(
      "the diary never runs ahead of the clock",
      pet_rules.new_hours_have_begun(before, after, tx.now),
    )
    proved require kept_time

    kept_deeds = tx.keeps_rule(
      "the diary says truly who did what, and when",
      pet_rules.deeds_are_truthful(before, after, tx.user_id),
    )
    proved require kept_deeds

    kept_hours = tx.keeps_rule(
      "a visit never changes how the pet spent its hours",
      pet_rules.hours_pass_untouched(before, after),
    )
    proved require kept_hours

    kept_present = tx.keeps_rule(
      "nothing changes an hour that has begun",
      pet_rules.hour_under_way_is_untouched(before, after, tx.now),
    )
    proved require kept_present

    kept_definition = tx.keeps_rule(
      "only the organizer names a pet, lists what it can do or deletes it",
      pet_rules.only_organizer_defines_pet(before, after, tx.user_id),
    )
    proved require kept_definition

    kept_habits = tx.keeps_rule(
      "praise and scolding only shape what the pet is doing",
      pet_rules.only_present_habit_grows(before, after),
    )
    proved require kept_habits

    kept_guests = tx.keeps_rule(
      "guests can only leave treats, and strangers can do nothing",
      pet_rules.guests_only_leave_treats(before, after, tx.user_id),
    )
    proved require kept_guests

    kept_record = tx.keeps_rule(
      "whatever is done to a pet is in its diary",
      pet_rules.changes_are_in_diary(before, after, tx.user_id),
    )
    proved require kept_record

    kept_effects = tx.keeps_rule(
      "an act does just what the diary says",
      pet_rules.deeds_take_effect(before, after),
    )
    proved require kept_effects

    kept_past = tx.keeps_rule(
      "no act is added to an hour that's over",
      pet_rules.new_deeds_are_timely(before, after, tx.now),
    )
    proved require kept_past

    kept_start = tx.keeps_rule(
      "a new pet has no past, and its diary begins with what it's doing",
      pet_rules.new_pets_start_afresh(before, after, tx.now),
    )
    proved require kept_start

    kept_wording = tx.keeps_rule(
      "no two of a pet's activities come to share a name",
      pet_rules.activity_names_stay_apart(before, after),
    )
    proved require kept_wording
  }

  // These also run on all the stored rows when a new release starts.
  fn invariants(before: State, after: State, edit checks: saved_state.Checks) {
    checks.guard_rule(
      "a pet has exactly one organizer",
      household_rules.has_one_organizer(before, after),
    )

    kept_invitations = checks.keeps_rule(
      "nobody is invited to be a second organizer",
      household_rules.nobody_is_invited_to_organize(before, after),
    )
    proved require kept_invitations

    kept_lifetime = checks.keeps_rule(
      "the diary's hours are those that the pet has lived",
      pet_rules.entries_match_lifetime(before, after),
    )
    proved require kept_lifetime

    kept_ids = checks.keeps_rule(
      "no two habits share an id, and no habit credits a person twice",
      pet_rules.habits_are_told_apart(before, after),
    )
    proved require kept_ids

    kept_coverage = checks.keeps_rule(
      "the diary covers every hour exactly once",
      pet_rules.covers_every_hour(before, after),
    )
    proved require kept_coverage
  }
}
