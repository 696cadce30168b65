// Praising, scolding and feeding a pet, and leaving it treats. upbringing.stet has their effects.
import calls
import server/backend { Tx, User }
import server/private_rows { Private }
import ../share/act { Act, Note }
import ../share/isolation { isolated }
import ../share/press { Press }
import ../share/refusals { moved_on }
import ./access
import ./life_rules { follows_from_act, is_fair_edit }
import ./state { Deed, Pet, State }
import ./upbringing { max_treats_each, Obstacle }
import ./visits { present_pet }

// `seen_habit_id` is what the person's screen showed the pet doing. It never chooses what's praised
// or scolded, and only stops that if the pet has moved on.
export mutation give(
  user: User,
  edit db: State,
  edit tx: Tx,
  pet_id: Text,
  act: Act,
  seen_habit_id: Int,
  note: Note,
  _press: Press = "",
) {
  var pet = present_pet(edit db, access.visitor(db, user, pet_id, act.right), tx.now)
  tend(edit pet, tx.user_id, act, seen_habit_id)
  deed = Deed { person_id: tx.user_id, act, note }
  db.deeds.insert((pet_id, pet.life.hour, tx.new_id()), Private(pet_id, deed))
  db.save_pet(pet_id, pet)
}

fn tend(edit pet: Pet, person_id: Str, act: Act, seen_habit_id: Int) {
  // It's refused just when something is in the way, or the pet has moved on from what's judged.
  spec was = old pet.life
  claim fails
    == (upbringing.obstacle(was, person_id, act) is not none
      or (act is :praise | :scolding and seen_habit_id != was.doing.habit_id))

  // The rest is what the store's rules ask of an act.
  claim identical(pet, Pet { ..old pet, life: pet.life })
  claim if succeeds { follows_from_act(was, pet.life, person_id, act) }
  claim pet.life.has_same_routine(was) and is_fair_edit(was, pet.life)

  if act is :praise | :scolding and seen_habit_id != pet.life.doing.habit_id {
    fail calls.invalid(
      "Too late! {isolated(pet.profile.name)} has moved on to {isolated(pet.life.present_activity().name)}."
    ).with_code(moved_on)
  }

  upbringing.apply(edit pet.life, person_id, act) catch obstacle {
    fail calls.invalid(explain(pet, obstacle))
  }
}

// An act that someone's standing allows, and why they can't do it just now, if they can't.
pub data Option { act: Act, obstacle: Text? }

export query options(user: User, db: State, pet_id: Text) -> List<Option> {
  visitor = access.visitor(db, user, pet_id, :look)
  pet = visitor.pet(db)
  Act.all.filter(act => visitor.standing.may(act.right)).map(act => Option {
    act,
    obstacle: upbringing.obstacle(pet.life, user.id, act).map(it => explain(pet, it)),
  })
}

fn explain(pet: Pet, obstacle: Obstacle) -> Text {
  name = isolated(pet.profile.name)
  match obstacle {
    :already_judged => "You've had your say for this hour."
    :off_the_list => "That's no longer on {name}'s list, so there's no habit to shape."
    :full => "{name} is too full for a meal."
    :jar_full => "You already have {max_treats_each} treats waiting in the jar."
  }
}
