// Praising, scolding and feeding a pet, and leaving it treats. upbringing.stet has their effects.
import calls
import server/backend { Tx, User }
import server/private_rows { Private }
import ../share/act { Act, Note }
import ./access
import ./state { Deed, Pet, State }
import ./upbringing { max_treats_each, Obstacle }
import ./visits { present_pet }

// `seen_habit_id` is what the person's screen showed the pet doing. It never chooses what's praised
// or scolded, and only stops that if the pet has moved on.
export mutation give(
  user: User,
  edit db: State,
  edit tx: Tx,
  pet_id: Text,
  act: Act,
  seen_habit_id: Int,
  note: Note,
) {
  var pet = present_pet(edit db, access.visitor(db, user, pet_id, act.right), tx.now)
  if act is :praise | :scolding and seen_habit_id != pet.life.doing.habit_id {
    fail calls.invalid(
      "Too late! {pet.profile.name} has moved on to {pet.life.doing.activity.name}."
    )
  }

  upbringing.apply(edit pet.life, tx.user_id, act) catch obstacle {
    fail calls.invalid(explain(pet, obstacle))
  }

  deed = Deed { person_id: tx.user_id, act, note }
  db.deeds.insert((pet_id, pet.life.hour, tx.new_id()), Private(pet_id, deed))
  db.save_pet(pet_id, pet)
}

// An act that someone's standing allows, and why they can't do it just now, if they can't.
pub data Option { act: Act, obstacle: Text? }

export query options(user: User, db: State, pet_id: Text) -> List<Option> {
  visitor = access.visitor(db, user, pet_id, :look)
  pet = visitor.pet(db)
  Act.all.filter(act => visitor.standing.may(act.right)).map(act => Option {
    act,
    obstacle: upbringing.obstacle(pet.life, user.id, act).map(it => explain(pet, it)),
  })
}

fn explain(pet: Pet, obstacle: Obstacle) -> Text {
  name = pet.profile.name
  match obstacle {
    :already_judged => "You've had your say for this hour."
    :off_the_list => "That's no longer on {name}'s list, so there's no habit to shape."
    :full => "{name} is too full for a meal."
    :jar_full => "You already have {max_treats_each} treats waiting in the jar."
  }
}
