// These tests break each rule in `State.rules` on purpose. The mutations never do, so nothing else
// would notice if a rule were weakened or removed.

// Ann organizes the pet "p". Bo is family, and Gus is a guest.
fn sample() -> State {
  var db = State {}
  db.pets.insert("p", Private("p", Pet { profile: Profile { name: "Biscuit" } }))
  seat(edit db, "ann", :organizer)
  seat(edit db, "bo", :family)
  seat(edit db, "gus", :guest)
  db
}

fn seat(edit db: State, person_id: Str, standing: Standing) {
  db.household.put(("p", person_id), Member { standing })
}

// Returns the name of the first rule that this edit breaks, or "" if it breaks none.
fn broken_by(user_id: Str, role: Int = 0, make_edit: fn(edit State)) -> Text {
  before = sample()
  var after = copy before, tx = saved_state.fake_tx(user_id, Moment.epoch(), role)
  make_edit(edit after)
  saved_state.run_rules(before, after, edit tx)
  if tx.broken_rule is some(rule) { "{rule.text()}" } else { "" }
}

test "only staff can set someone else's name" {
  rule = "only staff can set someone else's name"
  expect broken_by("ann", db => db.names.put("ann", "Ann")) == ""
  expect broken_by("bo", db => db.names.put("ann", "Ann")) == rule
  expect broken_by("bo", Role.staff.rank(), db => db.names.put("ann", "Ann")) == ""
}

test "a pet has exactly one organizer" {
  rule = "a pet has exactly one organizer"
  expect broken_by("ann", db => seat(edit db, "bo", :organizer)) == rule
  expect broken_by("ann", db => seat(edit db, "ann", :family)) == rule
  expect broken_by("ann", db => db.household.remove(("p", "ann"))) == rule
}
