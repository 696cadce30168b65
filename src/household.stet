// The people who share a pet, and the organizer's changes to them.
import calls
import fields
import server/backend { Tx, User }
import ../share/isolation { isolated }
import ../share/press { Press }
import ../share/refusals { uncounted_link }
import ../share/standing { Standing }
import ./access { Visitor }
import ./state { max_pets, State }

// The counts are for the last seven days.
pub data Housemate {
  key id: Text,
  name: Text,
  is_you: Bool,
  standing: Standing,
  praises: Int,
  scoldings: Int,
  meals: Int,
  treats: Int,
}

pub Housemate is fields.Fields

export query everyone(user: User, db: State, pet_id: Text) -> List<Housemate> {
  visitor = access.visitor(db, user, pet_id, :look)
  recent = visitor.deeds_after(db, visitor.pet(db).life.hour - 7 * 24)
  visitor.housemates(db).map(((id, standing)) => {
    acts = recent.filter(deed => deed.person_id == id).map(deed => deed.act)
    Housemate {
      id,
      name: db.name_in(pet_id, id),
      is_you: id == visitor.id,
      standing,
      praises: acts.count(act => act is :praise),
      scoldings: acts.count(act => act is :scolding),
      meals: acts.count(act => act is :meal),
      treats: acts.count(act => act is :treat),
    }
  })
}

// There's only one organizer, so making someone the organizer hands the job over.
export mutation set_standing(
  user: User,
  edit db: State,
  edit tx: Tx,
  pet_id: Text,
  id: Text,
  standing: Standing,
  _press: Press = "",
) {
  organizer = access.visitor(db, user, pet_id, :organize)
  if id == organizer.id { fail calls.invalid(hand_over_first) }
  is_found = db.household.update((pet_id, id), member => { member.standing = standing })
  if not is_found { fail calls.not_found("They're no longer in the household.") }
  if standing is :organizer {
    // The reason is the other person's business, so the message doesn't give it.
    if db.pets_organized_by(id) > max_pets or tx.members.get(id)?.disabled == true {
      fail calls.invalid("{isolated(db.name_in(pet_id, id))} can't take on a pet just now.")
    }

    step_down(edit db, organizer)
  }
}

// The old organizer knows the open invitations' links, so those are withdrawn.
fn step_down(edit db: State, organizer: Visitor) {
  pet_id = organizer.pet_id()
  _ = db.household.update((pet_id, organizer.id), member => { member.standing = :family })
  db.withdraw_invitations(pet_id)
}

// `counted_links` has the ids of the invitations that the question said would be withdrawn.
export mutation remove(
  user: User,
  edit db: State,
  edit tx: Tx,
  pet_id: Text,
  id: Text,
  counted_links: List<Text>,
  _press: Press = "",
) {
  // It only succeeds by removing someone, and only if every link that worked had been counted.
  claim if succeeds {
    (old db).standing(pet_id, id) is not none and db.standing(pet_id, id) is none
  }

  claim if succeeds {
    every link: Text {
      if (old db).has_working_link(pet_id, link, old tx.now) { counted_links.has(link) }
    }
  }

  organizer = access.visitor(db, user, pet_id, :organize)
  if id == organizer.id { fail calls.invalid(hand_over_first) }
  links = organizer.working_links(db, tx.now)
  if db.standing(pet_id, id) is none {
    fail calls.invalid("They had already left, so nothing was withdrawn. {still_work(links.size)}")
  }

  if links.any(link => not counted_links.has(link)) {
    fail calls.invalid("They haven't been removed yet, since there's a new invitation.")
      .with_code(uncounted_link)
  }

  db.remove_member(pet_id, id)
  db.withdraw_invitations(pet_id)
}

table still_work(links: Int) -> Text {
  0    => "No invitations still work."
  1    => "1 invitation still works."
  else => "{links} invitations still work."
}

export mutation leave(user: User, edit db: State, pet_id: Text, _press: Press = "") {
  visitor = access.visitor(db, user, pet_id, :look)
  if visitor.standing is :organizer { fail calls.invalid(hand_over_first) }
  db.remove_member(pet_id, visitor.id)
}

const hand_over_first = "A pet needs an organizer. Make someone else the organizer first."
