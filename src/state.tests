// These tests break each rule in `State.rules` on purpose. The mutations never do, so nothing else
// would notice if a rule were weakened or removed.
import ./hours { start_of }
import ./life { newborn }

// Ann organizes the pet "p", which was adopted in hour 1,000. Bo is family, and Gus is a guest.
fn sample() -> State {
  var db = State {}
  db.pets.insert("p", Private("p", biscuit()))
  db.diary.insert(("p", 1_000), Private("p", newborn().doing))
  seat(edit db, "ann", :organizer)
  seat(edit db, "bo", :family)
  seat(edit db, "gus", :guest)
  record(edit db, "first", "bo", :praise)
  invite(edit db, "open", 1_003)
  invite(edit db, "expired", 1_002)
  db
}

fn biscuit() -> Pet {
  Pet { profile: Profile { name: "Biscuit" }, zone: "UTC", life: newborn() }
}

// Saves the pet as it is in `hour`, and writes entries for the hours that are listed.
fn age(edit db: State, hour: Int, written: [Int]) {
  var pet = biscuit()
  _ = pet.life.live_through(hour)
  for at in written { db.diary.put(("p", at), Private("p", pet.life.doing)) }
  db.save_pet("p", pet)
}

fn invite(edit db: State, id: Str, expiry_hour: Int) {
  invitation = Invitation { code: id, name: "Cy", standing: :guest, expires: start_of(expiry_hour) }
  db.invitations.put(id, Private("p", invitation))
}

fn record(edit db: State, id: Str, person_id: Str, act: Act) {
  db.deeds.put(("p", 1_000, id), Private("p", Deed { person_id, act, note: "" }))
}

fn seat(edit db: State, person_id: Str, standing: Standing) {
  db.household.put(("p", person_id), Member { standing })
}

// Returns the name of the first rule that this edit breaks in hour 1,002, or "" if it breaks none.
fn broken_by(user_id: Str, role: Int = 0, make_edit: fn(edit State)) -> Text {
  before = sample()
  var after = copy before, tx = saved_state.fake_tx(user_id, start_of(1_002), role)
  make_edit(edit after)
  saved_state.run_rules(before, after, edit tx)
  if tx.broken_rule is some(rule) { "{rule.text()}" } else { "" }
}

test "only staff can set someone else's name" {
  rule = "only staff can set someone else's name"
  expect broken_by("ann", db => db.names.put("ann", "Ann")) == ""
  expect broken_by("bo", db => db.names.put("ann", "Ann")) == rule
  expect broken_by("bo", Role.staff.rank(), db => db.names.put("ann", "Ann")) == ""
}

test "a pet has exactly one organizer" {
  rule = "a pet has exactly one organizer"
  expect broken_by("ann", db => seat(edit db, "bo", :organizer)) == rule
  expect broken_by("ann", db => seat(edit db, "ann", :family)) == rule
  expect broken_by("ann", db => db.household.remove(("p", "ann"))) == rule
}

test "only the organizer invites people" {
  expect broken_by("ann", db => invite(edit db, "new", 2_000)) == ""
  expect broken_by(each("bo", "gus", "mal"), db => invite(edit db, each("new", "expired"), 2_000))
    == "only the organizer invites people"
}

fn let_cy_in(edit db: State, invitation: Str, standing: Standing) {
  db.invitations.remove(invitation)
  seat(edit db, "cy", standing)
}

test "nobody joins without using up an invitation" {
  rule = "nobody joins without using up an invitation"
  expect broken_by("cy", db => let_cy_in(edit db, "open", :guest)) == ""
  expect broken_by("cy", db => let_cy_in(edit db, "open", :family)) == rule
  expect broken_by("cy", db => let_cy_in(edit db, each("expired", "made up"), :guest)) == rule
  expect broken_by("ann", db => let_cy_in(edit db, "open", :guest)) == rule
}

test "only the organizer changes a role, or removes someone else" {
  rule = "only the organizer changes a role, or removes someone else"
  expect broken_by("ann", db => seat(edit db, "gus", :family)) == ""
  expect broken_by(each("bo", "gus"), db => seat(edit db, "gus", :family)) == rule
  expect broken_by(each("ann", "gus"), db => db.household.remove(("p", "gus"))) == ""
  expect broken_by("bo", db => db.household.remove(("p", "gus"))) == rule
}

test "the diary covers every hour exactly once" {
  rule = "the diary covers every hour exactly once"
  expect broken_by("gus", db => age(edit db, 1_002, [1_001, 1_002])) == ""
  expect broken_by("gus", db => age(edit db, 1_002, [1_002])) == rule
  expect broken_by("gus", db => age(edit db, 1_002, [999, 1_002])) == rule
  expect broken_by("gus", db => age(edit db, 1_001, [1_002])) == rule
  expect broken_by("gus", db => age(edit db, 1_000, [1_001])) == rule
}

test "the diary is never rewritten, and never runs ahead of the clock" {
  rule = "the diary is never rewritten"
  expect broken_by("ann", db => age(edit db, 1_001, [1_000, 1_001])) == rule
  expect broken_by("ann", db => db.diary.remove(("p", 1_000))) == rule
  expect broken_by("ann", db => age(edit db, 1_003, [1_001, 1_002, 1_003]))
    == "the diary never runs ahead of the clock"
}

test "what someone did is never rewritten either" {
  rule = "the diary is never rewritten"
  expect broken_by("bo", db => record(edit db, "first", "bo", :scolding)) == rule
  expect broken_by("ann", db => db.deeds.remove(("p", 1_000, "first"))) == rule
}
