// What the server saves, and the rules that it follows. Rows are held in memory, and each change is
// synced to a log on disk before the reply is sent.
import codec
import sha256
import server/members
import server/private_rows { Private }
import server/saved_state
import server/store
import ../share/act { Act, Note }
import ../share/profile { Profile }
import ../share/standing { Standing }
import ./household_rules { all_are_organized }
import ./life { Entry, Life, watched_hourly }
import ./old_pets { PetV1 }
import ./pet_rules
import ./roles { Role }

// A form shows the message that follows each `where`.
pub type UserName = Text
  where not it.is_blank() and it.char_count() <= 100, "Enter a name of up to 100 characters."

pub data Pet { profile: Profile, life: Life }

pub Pet is store.Row {
  version = 2
  fn upgrade(take old: PetV1) -> Pet { old.upgraded() }
}

// `last_visit` is the hour in which they last saw the pet, or else in which they joined.
pub data Member { standing: Standing, last_visit: Int }

pub data MemberIndexes {
  person: store.Index<Text>,
  organizer_of: store.Index<Text>,
  organized_by: store.Index<Text>,
}

pub MemberIndexes is store.Indexes<(Text, Text), Member> {
  fn add_keys(edit self, key: (Text, Text), member: Member) {
    (pet_id, person_id) = key
    @person.add(person_id)
    if member.standing is :organizer {
      @organizer_of.add(pet_id)
      @organized_by.add(person_id)
    }
  }
}

// `name` only reminds the organizer whom it's for. Whoever has the code can accept it.
pub data Invitation { code: Text, name: UserName, standing: Standing, expires: Moment }

// A table's keys aren't private, so an invitation is filed under the hash of its code.
pub fn invitation_id(code: Str) -> Text { codec.hex(sha256.sha256(code)) }

pub data InvitationIndexes { pet: store.Index<Text> }

pub InvitationIndexes is store.Indexes<Text, Private<Invitation>> {
  fn add_keys(edit self, _id: Text, row: Private<Invitation>) { @pet.add(row.owner) }
}

// Something that a person did for a pet.
pub data Deed { person_id: Text, act: Act, note: Note }

// The owner of each Private row is its pet's id. access.stet says who may look inside.
pub type State {
  // By user id. Show these to others, and not email addresses.
  pub names: store.Table<Text, UserName> = store.Table(),

  // By pet id.
  pub pets: store.Table<Text, Private<Pet>> = store.Table(),

  // By pet id and user id.
  pub household: store.Table<(Text, Text), Member, store.InMemory, MemberIndexes> = store.Table(),

  // By pet id and user id: what someone was called when they last left that household.
  pub parting_names: store.Table<(Text, Text), UserName> = store.Table(),

  // By `invitation_id`.
  pub invitations: store.Table<Text, Private<Invitation>, store.InMemory, InvitationIndexes> =
    store.Table(),

  // By pet id and hour.
  pub diary: store.Table<(Text, Int), Private<Entry>> = store.Table(),

  // By pet id, hour and an id that puts them in order.
  pub deeds: store.Table<(Text, Int, Text), Private<Deed>> = store.Table(),
}

// Returns none for a stranger.
pub fn State.standing(self, pet_id: Str, person_id: Str) -> Standing? {
  @household.get((pet_id, person_id))?.standing
}

// Every pet's diary grows by itself, so one account can't have pets without limit.
pub const max_pets = 10

pub fn State.pets_organized_by(self, person_id: Str) -> Int {
  @household.count_by(it => it.organized_by, person_id)
}

// What a household calls someone. Once they've left, a change of name no longer reaches its diary.
pub fn State.name_in(self, pet_id: Str, person_id: Str) -> Text {
  @known_as(pet_id, person_id) else @present_name(person_id)
}

// Returns none for someone who isn't in the household, and has left no name there.
pub fn State.known_as(self, pet_id: Str, person_id: Str) -> UserName? {
  key = (pet_id, person_id)
  if @household.has(key) { @names.get(person_id) } else { @parting_names.get(key) }
}

pub fn State.present_name(self, person_id: Str) -> UserName {
  @names.get(person_id) else panic("every account has a name")
}

// Claims read the private rows through these three, which code can't call.
pub spec fn State.saved_pet(self, pet_id: Str) -> Pet? {
  (try @pets.row(pet_id)).read(private_rows.read_as(pet_id))
}

pub spec fn State.saved_entry(self, pet_id: Str, hour: Int) -> Entry? {
  (try @diary.row((pet_id, hour))).read(private_rows.read_as(pet_id))
}

pub spec fn State.has_working_link(self, pet_id: Str, id: Str, now: Moment) -> Bool {
  opaque

  @invitations.row(id) is some(row)
    and row.read(private_rows.read_as(pet_id)) is some(invitation)
    and now < invitation.expires
}

// From `was` up to `last`, the diary is that of a pet which was looked at every hour.
pub spec fn State.has_hourly_entries(self, pet_id: Str, was: Life, last: Int) -> Bool {
  every hour: Int {
    if was.hour < hour <= last {
      @diary.row((pet_id, hour)) == Private(pet_id, watched_hourly(was, hour - was.hour).doing)
    }
  }
}

pub fn State.save_pet(edit self, pet_id: Str, take pet: Pet) {
  @pets.put(pet_id, Private(pet_id, pet))
}

pub fn State.remove_member(edit self, pet_id: Str, person_id: Str) {
  @household.remove((pet_id, person_id))
  @parting_names.put((pet_id, person_id), @present_name(person_id))
}

pub fn State.withdraw_invitations(edit self, pet_id: Str) {
  claim @invitations.count_by(it => it.pet, pet_id) == 0

  ids = @invitations.all_with_key(it => it.pet, pet_id).keys()
  for done, id in ids {
    invariant every i in 0..done { @invitations.row(ids[i]) is none }
    invariant every other: Text {
      identical(@invitations.row(other), (old @invitations).row(other))
        or (@invitations.row(other) is none and (old @invitations).row(other)?.owner == pet_id)
    }

    @invitations.remove(id)
  }
}

pub State is store.Tables

pub const database = saved_state.Database<State>.new()

// Users sign in with an email address that they've shown is theirs. Their session is in a cookie.
pub const store_options: saved_state.Options = saved_state.Options {
  members: members.Options {
    token_transport: :cookie,
    names: :confirmed_emails,
    // So that an admin who leaves can be removed by another. Any admin can then demote or disable
    // the rest, so say that in your README.
    top_role: Role.admin.rank(),
  },
}

pub State is saved_state.Stored {
  keeps_members = true
  keeps_jobs = true
  staff_role = Role.staff.rank()  // The lowest rank for an export that takes `Staff`.

  // This runs after every change, whichever mutation, job or sign-up made it. If a rule is broken,
  // nothing is saved. Those that have a `proved require` are also proved for every mutation.
  fn rules(before: State, after: State, edit tx: saved_state.Tx) {
    // A new table won't compile until it's listed here, as a reminder to give it a rule.
    State { names, pets: _, household: _, parting_names: _, invitations: _, diary: _, deeds: _ } =
      after

    // Accounts.
    only_own_name = names.all_changes(before.names, (member_id, _, _) => member_id == tx.user_id)
    tx.guard_rule(
      "only staff can set someone else's name",
      only_own_name or tx.role >= Role.staff.rank(),
    )

    // Who is in a household.
    household_rules.check_invitations(before, after, edit tx)
    household_rules.check_roles(before, after, edit tx)
    household_rules.check_names(before, after, edit tx)

    // A pet and its diary.
    pet_rules.check_diary(before, after, edit tx)
    pet_rules.check_time(before, after, edit tx)
    pet_rules.check_rights(before, after, edit tx)
    pet_rules.check_acts(before, after, edit tx)
    pet_rules.check_new_pets(before, after, edit tx)
    pet_rules.check_names(before, after, edit tx)

    // Each pet has one organizer. `invariants` guards this, and here it's proved.
    if not tx.skips_proof {
      proved require if all_are_organized(before) { all_are_organized(after) }
    }
  }

  // These also run on all the stored rows when a new release starts.
  fn invariants(before: State, after: State, edit checks: saved_state.Checks) {
    checks.guard_rule(
      "a pet has exactly one organizer",
      household_rules.has_one_organizer(before, after),
    )

    kept_nobody_is_invited_to_organize = checks.keeps_rule(
      "nobody is invited to be a second organizer",
      household_rules.nobody_is_invited_to_organize(before, after),
    )
    proved require kept_nobody_is_invited_to_organize

    kept_entries_match_lifetime = checks.keeps_rule(
      "the diary's hours are those that the pet has lived",
      pet_rules.entries_match_lifetime(before, after),
    )
    proved require kept_entries_match_lifetime

    kept_habits_are_told_apart = checks.keeps_rule(
      "no two habits share an id, and no habit credits a person twice",
      pet_rules.habits_are_told_apart(before, after),
    )
    proved require kept_habits_are_told_apart

    kept_covers_every_hour = checks.keeps_rule(
      "the diary covers every hour exactly once",
      pet_rules.covers_every_hour(before, after),
    )
    proved require kept_covers_every_hour
  }
}
