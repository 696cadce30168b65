// These tests break each rule in `State.rules` on purpose. The mutations never do, so nothing else
// would notice if a rule were weakened or removed.
import ../share/activity { Activity, Kind }
import ../share/day { ByPart }
import ./habit { Credit, Habit, Instinct }
import ./hours { start_of }
import ./samples { newborn }

// Ann organizes the pet "p", which was adopted in hour 1,000. Bo is family, Gus is a guest, and
// Di has left.
fn sample() -> State {
  var db = State {}
  db.pets.insert("p", Private("p", biscuit()))
  db.diary.insert(("p", 1_000), Private("p", newborn().doing))
  seat(edit db, "ann", :organizer)
  seat(edit db, "bo", :family)
  seat(edit db, "gus", :guest)
  db.names.insert("bo", "Bo")
  db.parting_names.insert(("p", "di"), "Di")
  record(edit db, "first", "bo", :praise)
  invite(edit db, "open", 1_003)
  invite(edit db, "expired", 1_002)
  db
}

fn biscuit() -> Pet {
  Pet { profile: Profile { name: "Biscuit" }, life: newborn() }
}

// Saves the pet as it is in `hour`, and writes entries for the hours that are listed.
fn age(edit db: State, hour: Int, written: [Int]) {
  var pet = biscuit()
  _ = pet.life.live_through(hour)
  db.save_pet("p", pet)
  for at in written {
    var life = newborn()
    _ = life.live_through(at)
    db.diary.put(("p", at), Private("p", life.doing))
  }
}

fn invite(edit db: State, id: Str, expiry_hour: Int, standing: Standing = :guest) {
  invitation = Invitation { code: id, name: "Cy", standing, expires: start_of(expiry_hour) }
  db.invitations.put(id, Private("p", invitation))
}

fn record(edit db: State, id: Str, person_id: Str, act: Act, hour: Int = 1_000) {
  db.deeds.put(("p", hour, id), Private("p", Deed { person_id, act, note: "" }))
}

fn seat(edit db: State, person_id: Str, standing: Standing) {
  db.household.put(("p", person_id), Member { standing, last_visit: 1_000 })
}

// Returns the name of the first rule that this edit breaks in hour 1,002, or "" if it breaks none.
fn broken_by(user_id: Str, role: Int = 0, make_edit: fn(edit State)) -> Text {
  broken_from(sample(), user_id, role, make_edit)
}

fn broken_from(before: State, user_id: Str, role: Int = 0, make_edit: fn(edit State)) -> Text {
  var after = copy before, tx = saved_state.fake_tx(user_id, start_of(1_002), role)
  make_edit(edit after)
  saved_state.run_rules(before, after, edit tx)
  if tx.broken_rule is some(rule) { "{rule.text()}" } else { "" }
}

test "only staff can set someone else's name" {
  rule = "only staff can set someone else's name"
  expect broken_by("ann", db => db.names.put("ann", "Ann")) == ""
  expect broken_by("bo", db => db.names.put("ann", "Ann")) == rule
  expect broken_by("bo", Role.staff.rank(), db => db.names.put("ann", "Ann")) == ""
}

test "a pet has exactly one organizer" {
  rule = "a pet has exactly one organizer"
  expect broken_by("ann", db => seat(edit db, "bo", :organizer)) == rule
  expect broken_by("ann", db => seat(edit db, "ann", :family)) == rule
  expect broken_by("ann", db => db.household.remove(("p", "ann"))) == rule
}

test "nobody takes on more than ten pets" {
  (pets, rule) = each((10, ""), (11, "nobody takes on more than ten pets"))
  life = Life(7, "UTC", 1_002, newborn().habits)
  expect broken_by("mal", db => {
    for n in 0..pets { adopt_another(edit db, life, life.doing, id: "q{n}") }
  }) == rule
}

// A fake change has no accounts, so this says for itself that Bo's is disabled.
test "nobody whose account is disabled becomes an organizer" {
  (heir, is_allowed) = each(("bo", false), ("gus", true))
  var db = sample()
  seat(edit db, heir, :organizer)
  expect household_rules.all_new_organizers(sample(), db, id => id != "bo") == is_allowed
}

test "only the organizer invites people" {
  expect broken_by("ann", db => invite(edit db, "new", 2_000)) == ""
  expect broken_by(each("bo", "gus", "mal"), db => invite(edit db, each("new", "expired"), 2_000))
    == "only the organizer invites people"
}

test "nobody is invited to be a second organizer" {
  expect broken_by("ann", db => invite(edit db, "new", 2_000, :organizer))
    == "nobody is invited to be a second organizer"
}

test "only the organizer withdraws an invitation" {
  expect broken_by("ann", db => db.invitations.remove("open")) == ""
  expect broken_by(each("bo", "gus", "mal"), db => db.invitations.remove("open"))
    == "only the organizer withdraws an invitation"
}

fn let_cy_in(edit db: State, invitation: Str, standing: Standing) {
  db.invitations.remove(invitation)
  seat(edit db, "cy", standing)
}

test "someone who joins doesn't take other people's invitations with them" {
  expect broken_by("cy", db => {
    let_cy_in(edit db, "open", :guest)
    db.withdraw_invitations("p")
  }) == "only the organizer withdraws an invitation"
}

test "nobody joins without using up an invitation" {
  rule = "nobody joins without using up an invitation"
  expect broken_by("cy", db => let_cy_in(edit db, "open", :guest)) == ""
  expect broken_by("cy", db => let_cy_in(edit db, "open", :family)) == rule
  expect broken_by("cy", db => let_cy_in(edit db, each("expired", "made up"), :guest)) == rule
  expect broken_by("ann", db => let_cy_in(edit db, "open", :guest)) == rule
}

test "only the organizer changes a role, or removes someone else" {
  rule = "only the organizer changes a role, or removes someone else"
  expect broken_by("ann", db => seat(edit db, "gus", :family)) == ""
  expect broken_by(each("bo", "gus"), db => seat(edit db, "gus", :family)) == rule
  expect broken_by("gus", db => db.household.remove(("p", "gus"))) == ""
  expect broken_by("ann", db => put_out(edit db, "gus")) == ""
  expect broken_by("bo", db => db.household.remove(("p", "gus"))) == rule
}

// Takes away their seat and every invitation, but doesn't save their name.
fn put_out(edit db: State, person_id: Str) {
  db.household.remove(("p", person_id))
  db.withdraw_invitations("p")
}

test "no invitation outlasts someone's removal" {
  expect broken_by("ann", db => {
    db.remove_member("p", "bo")
    db.invitations.remove(each("open", "expired", "made up"))
  }) == "no invitation outlasts someone's removal"
}

test "someone who has left keeps the name that they left with" {
  rule = "someone who has left keeps the name that they left with"
  expect broken_by("bo", db => db.remove_member("p", "bo")) == ""
  expect broken_by("ann", db => {
    db.remove_member("p", "bo")
    db.withdraw_invitations("p")
  }) == ""

  expect broken_by("ann", db => put_out(edit db, "bo")) == rule
  expect broken_by("di", db => db.parting_names.put(("p", "di"), "Someone else")) == rule
  expect broken_by("ann", db => db.parting_names.remove(("p", "di"))) == rule
}

test "only the server fills in a parting name, and only a missing one, with the name that's shown" {
  rule = "someone who has left keeps the name that they left with"
  var db = sample()
  for id in ["di", "ed"] { db.names.put(id, "Ed") }
  expect broken_from(db, "", after => after.parting_names.put(("p", "ed"), "Ed")) == ""
  expect broken_from(db, "ed", after => after.parting_names.put(("p", "ed"), "Ed")) == rule
  expect broken_from(db, "", after => after.parting_names.put(("p", "ed"), "Ann")) == rule
  expect broken_from(db, "", after => after.parting_names.put(("p", "di"), "Ed")) == rule
}

test "no two people in a household come to share a name" {
  rule = "no two people in a household come to share a name"
  (name, broken) = each(("Sam", ""), ("bo ", rule), ("DI", rule))
  var db = sample()
  db.names.put("gus", "Gus")
  db.names.put("cy", name)
  expect broken_from(db, "gus", after => after.names.put("gus", name)) == broken
  expect broken_from(db, "cy", after => let_cy_in(edit after, "open", :guest)) == broken
}

test "the diary covers every hour exactly once" {
  expect broken_by("gus", db => age(edit db, 1_002, [1_001, 1_002])) == ""
  expect broken_by("gus", db => age(edit db, 1_000, [each(999, 1_001)]))
    == "the diary's hours are those that the pet has lived"

  // Another rule would stop a gap first, so these ask this one directly.
  expect is_covered(1_002, [1_001, 1_002])
  expect not is_covered(1_002, [1_002])
  expect not is_covered(1_002, [999, 1_002])
  expect not is_covered(1_001, [1_002])
}

fn is_covered(hour: Int, written: [Int]) -> Bool {
  var db = sample()
  age(edit db, hour, written)
  pet_rules.covers_every_hour(sample(), db)
}

test "the diary is never rewritten, and never runs ahead of the clock" {
  rule = "the diary is never rewritten"
  expect broken_by("ann", db => db.diary.put(("p", 1_000), Private("p", Entry {
    ..newborn().doing,
    hunger: 0,
  }))) == rule

  expect broken_by("ann", db => db.diary.remove(("p", 1_000))) == rule
  expect broken_by("ann", db => age(edit db, 1_003, [1_001, 1_002, 1_003]))
    == "the diary never runs ahead of the clock"
}

test "what someone did is never rewritten either" {
  rule = "the diary is never rewritten"
  expect broken_by("bo", db => record(edit db, "first", "bo", :scolding)) == rule
  expect broken_by("ann", db => db.deeds.remove(("p", 1_000, "first"))) == rule
}

// Brings the pet up to `hour` as a visit would, and then edits it.
fn tamper(edit db: State, hour: Int = 1_002, make_edit: fn(edit Pet)) {
  var pet = biscuit()
  for i, entry in pet.life.live_through(hour) {
    db.diary.put(("p", 1_001 + i), Private("p", entry))
  }

  make_edit(edit pet)
  db.save_pet("p", pet)
}

// Edits the pet in hour 1,002, and writes that down as this person's act.
fn act_out(edit db: State, person_id: Str, act: Act, make_edit: fn(edit Pet)) {
  tamper(edit db, make_edit)
  record(edit db, "new", person_id, act, 1_002)
}

fn feed(edit pet: Pet) { pet.life.hunger = 0 }

fn keep_awake(edit pet: Pet) { pet.life.sleeps_at_night = false }

fn untick(edit pet: Pet) { pet.life.habits[0].ticks.night = false }

fn rename(edit pet: Pet) { pet.life.habits[0].activity.name = "snoozing" }

test "a visit never changes how the pet spent its hours" {
  expect broken_by("ann", db => tamper(edit db, _ => {})) == ""
  expect broken_by("ann", db => {
    tamper(edit db, _ => {})
    db.diary.put(("p", each(1_001, 1_002)), Private("p", newborn().doing))
  }) == "a visit never changes how the pet spent its hours"
}

test "nothing changes an hour that has begun" {
  rule = "nothing changes an hour that has begun"
  expect broken_by("ann", db => act_out(edit db, "ann", :meal, feed)) == ""
  expect broken_by("ann", db => tamper(edit db, 1_001, feed)) == rule
  expect broken_by("ann", db => tamper(edit db, 1_001, untick)) == rule
  expect broken_by("ann", db => tamper(edit db, 1_001, rename)) == rule
  expect broken_by("ann", db => tamper(edit db, 1_001, keep_awake)) == rule
  expect broken_by("ann", db => tamper(edit db, 1_001, pet => { pet.life.zone = "Asia/Tokyo" }))
    == rule
  expect broken_by("ann", db => tamper(edit db, pet => { pet.life.part = :night })) == rule
  expect broken_by("ann", db => tamper(edit db, pet => { pet.life.seed += 1 })) == rule
  expect broken_by("ann", db => tamper(edit db, pet => { pet.life.doing.hunger = 0 })) == rule
}

test "only the organizer names a pet, lists what it can do or deletes it" {
  rule = "only the organizer names a pet, lists what it can do or deletes it"
  expect broken_by("ann", db => tamper(edit db, pet => { pet.profile.name = "Rex" })) == ""
  expect broken_by("bo", db => tamper(edit db, pet => { pet.profile.name = "Rex" })) == rule
  expect broken_by("bo", db => tamper(edit db, pet => { pet.life.zone = "Asia/Tokyo" })) == rule
  expect broken_by("bo", db => tamper(edit db, pet => pet.life.habits.truncate(1))) == rule
  expect broken_by("bo", db => tamper(edit db, untick)) == rule
  expect broken_by("bo", db => tamper(edit db, rename)) == rule
  expect broken_by("bo", db => tamper(edit db, keep_awake)) == rule
  expect broken_by("bo", db => db.pets.remove("p")) == rule
}

// Praises the habit that's `offset` places after the one that the pet is acting on.
fn praise(edit pet: Pet, offset: Int, credited: Str = "bo") {
  at = (pet.life.doing.habit_id + offset) % 4
  pet.life.habits[at] = pet.life.habits[at].praised(credited, pet.life.part)
  pet.life.judged_by = ["bo"]
}

test "praise and scolding only shape what the pet is doing" {
  expect broken_by("bo", db => act_out(edit db, "bo", :praise, pet => praise(edit pet, 0))) == ""
  expect broken_by("bo", db => tamper(edit db, pet => praise(edit pet, each(1, 2, 3))))
    == "praise and scolding only shape what the pet is doing"
}

fn leave_treat(edit db: State, person_id: Str) {
  act_out(edit db, person_id, :treat, pet => pet.life.jar.push(person_id))
}

test "guests can only leave treats, and strangers can do nothing" {
  rule = "guests can only leave treats, and strangers can do nothing"
  expect broken_by("gus", db => leave_treat(edit db, "gus")) == ""
  expect broken_by("gus", db => tamper(edit db, pet => pet.life.jar.push("bo"))) == rule
  expect broken_by("gus", db => tamper(edit db, feed)) == rule
  expect broken_by("gus", db => tamper(edit db, pet => praise(edit pet, 0))) == rule
  expect broken_by("mal", db => tamper(edit db, pet => pet.life.jar.push("mal"))) == rule
}

test "the diary says truly who did what, and when" {
  rule = "the diary says truly who did what, and when"
  expect broken_by("gus", db => leave_treat(edit db, "gus")) == ""
  expect broken_by("gus", db => record(edit db, "new", "gus", :meal)) == rule
  expect broken_by("ann", db => record(edit db, "new", "bo", :praise)) == rule
  expect broken_by("mal", db => record(edit db, "new", "mal", :treat)) == rule
  expect broken_by("bo", db => {
    tamper(edit db, _ => {})
    record(edit db, "backdated", "bo", :praise)
  }) == rule
}

// This meal would leave the pet as it is, so the rules about the pet would let it through.
test "a second meal isn't added to an hour that's over" {
  var fed = sample()
  tamper(edit fed, 1_000, feed)
  expect broken_from(fed, "bo", db => record(edit db, "backdated", "bo", :meal))
    == "no act is added to an hour that's over"
}

// What Bo might do to the pet. The first four are what the acts of the same names do.
type Meddling =
  | praise
  | scolding
  | meal
  | treat
  | praise_for_ann
  | praise_for_morning
  | double_praise
  | uncounted_praise
  | treat_for_ann
  | snack
  | feast

fn meddle(edit pet: Pet, meddling: Meddling) {
  match meddling {
    :praise => praise(edit pet, 0)
    :scolding => {
      at = pet.life.doing.habit_id
      pet.life.habits[at] = pet.life.habits[at].scolded()
      pet.life.judged_by = ["bo"]
    }
    :meal => feed(edit pet)
    :treat => pet.life.jar.push("bo")
    :praise_for_ann => praise(edit pet, 0, credited: "ann")
    :praise_for_morning => {
      at = pet.life.doing.habit_id
      pet.life.habits[at] = pet.life.habits[at].praised("bo", :morning)  // It's 18:00.
      pet.life.judged_by = ["bo"]
    }
    :double_praise => for _ in 0..2 { praise(edit pet, 0) }
    :uncounted_praise => {
      praise(edit pet, 0)
      pet.life.judged_by.clear()
    }
    :treat_for_ann => pet.life.jar.push("ann")
    :snack => pet.life.hunger -= 1
    :feast => {
      feed(edit pet)
      pet.life.jar.push("bo")
    }
  }
}

test "whatever is done to a pet is in its diary" {
  person_id = each("ann", "bo")
  for meddling in Meddling.all {
    expect broken_by(person_id, db => tamper(edit db, pet => meddle(edit pet, meddling)))
      == "whatever is done to a pet is in its diary"
  }
}

fn add_habit(edit pet: Pet, id: Int, instinct: Instinct = 20) {
  activity = Activity { name: "digging hole {pet.life.habits.size}" }
  pet.life.habits.push(Habit { id, activity, instinct })
  pet.life.next_habit_id += 1
}

test "an edit to the list needs no act, but can't shape a habit or bring back an id" {
  rule = "whatever is done to a pet is in its diary"
  expect broken_by("ann", db => tamper(edit db, pet => pet.life.habits.truncate(1))) == ""
  expect broken_by("ann", db => tamper(edit db, untick)) == ""
  expect broken_by("ann", db => tamper(edit db, pet => add_habit(edit pet, 4))) == ""
  expect broken_by("ann", db => tamper(edit db, pet => add_habit(edit pet, -1)))
    == "praise and scolding only shape what the pet is doing"
  expect broken_by("ann", db => tamper(edit db, pet => add_habit(edit pet, 4, instinct: 5))) == rule
  expect broken_by("ann", db => tamper(edit db, pet => {
    pet.life.habits.truncate(1)
    pet.life.next_habit_id = 1
  })) == rule
}

test "a new name can't bring another kind or strength with it" {
  expect broken_by("ann", db => tamper(edit db, rename)) == ""
  var life = newborn()
  _ = life.live_through(1_002)
  for at in 0..4 {
    expect broken_by("ann", db => tamper(edit db, pet => {
      edit habit = pet.life.habits[at]
      habit.activity.name = "snoozing"
      if each(true, false) {
        habit.instinct = 5
      } else {
        habit.activity.kind = Kind.all[(at + 1) % 4]
      }
    }))
      == if at == life.doing.habit_id {
        "whatever is done to a pet is in its diary"
      } else {
        "praise and scolding only shape what the pet is doing"
      }
  }
}

test "no two of a pet's activities come to share a name" {
  rule = "no two of a pet's activities come to share a name"
  (name, broken) = each(("snoozing", ""), ("Rest", ""), ("play", rule), ("SCROUNGING", rule))
  expect broken_by("ann", db => tamper(edit db, pet => { pet.life.habits[0].activity.name = name }))
    == broken

  var habits = newborn().habits
  habits[0].activity.name = name
  life = Life(7, "UTC", 1_002, habits)
  expect broken_by("mal", db => adopt_another(edit db, life, life.doing)) == broken
}

test "two activities that already share a name excuse no others" {
  rule = "no two of a pet's activities come to share a name"
  (name, broken) = each(("snoozing", ""), ("a  b", rule), ("A\u{a0}b", rule), ("Scrounging", rule))
  var db = sample(), pet = biscuit()
  pet.life.habits[0].activity.name = "a b"
  pet.life.habits[1].activity.name = "a  b"
  db.save_pet("p", pet)
  expect broken_from(db, "ann", after => {
    var edited = pet
    for i, entry in edited.life.live_through(1_002) {
      after.diary.put(("p", 1_001 + i), Private("p", entry))
    }

    edited.life.habits[2].activity.name = name
    after.save_pet("p", edited)
  }) == broken
}

test "no two habits share an id, and no habit credits a person twice" {
  rule = "no two habits share an id, and no habit credits a person twice"
  expect broken_by("ann", db => tamper(edit db, pet => add_habit(edit pet, 5))) == rule
  expect broken_by("ann", db => tamper(edit db, pet => {
    add_habit(edit pet, 4)
    add_habit(edit pet, 4)
  })) == rule

  // Another rule would stop this first, so it asks this one directly.
  var db = sample()
  tamper(edit db, pet => {
    pet.life.habits[0].credits = List.filled(2, Credit { person_id: "bo", untimed: 10 })
  })

  expect not pet_rules.habits_are_told_apart(sample(), db)
}

test "an act does just what the diary says" {
  rule = "an act does just what the diary says"
  for act in Act.all {
    for meddling in Meddling.all {
      expect broken_by("bo", db => act_out(edit db, "bo", act, pet => meddle(edit pet, meddling)))
        == (if meddling.name == act.name { "" } else { rule })
    }

    expect broken_by("bo", db => record(edit db, "new", "bo", act)) == rule
  }
}

test "one act isn't written down twice" {
  expect broken_by("bo", db => {
    leave_treat(edit db, "bo")
    record(edit db, "again", "bo", :treat, 1_002)
  }) == "whatever is done to a pet is in its diary"
}

// Mal adopts a pet whose diary begins with `entry`.
fn adopt_another(edit db: State, life: Life, entry: Entry, id: Str = "q") {
  db.save_pet(id, Pet { ..biscuit(), life })
  db.diary.put((id, life.hour), Private(id, copy entry))
  db.household.put((id, "mal"), Member { standing: :organizer, last_visit: life.hour })
}

// Unticks the evening for what the pet is doing.
fn not_now(habit: Habit, life: Life) -> Habit {
  Habit { ..habit, ticks: ByPart { ..habit.ticks, evening: habit.id != life.doing.habit_id } }
}

test "a new pet has no past, and its diary begins with what it's doing" {
  rule = "a new pet has no past, and its diary begins with what it's doing"
  habits = newborn().habits
  life = Life(7, "UTC", 1_002, habits)
  expect broken_by("mal", db => adopt_another(edit db, life, life.doing)) == ""

  digging = Entry { ..life.doing, activity: Activity { name: "digging" } }
  expect broken_by("mal", db => adopt_another(edit db, life, digging)) == rule
  for odd in [
    Life { ..life, doing: digging },
    Life { ..life, doing: Entry { ..life.doing, encouraged_by: ["bo"] } },
    Life { ..life, habits: habits.map(habit => habit.praised("bo", :morning)) },
    Life { ..life, jar: ["gus"] },
    Life { ..life, part: :night },
    Life { ..life, sleeps_at_night: false },
    Life { ..life, habits: habits.map(habit => not_now(habit, life)) },
    Life(7, "UTC", 1_001, habits),
  ] {
    expect broken_by("mal", db => adopt_another(edit db, odd, odd.doing)) == rule
  }
}
