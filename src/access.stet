// Who may see and do what. A household's rows are private, so queries and mutations can only read
// them through a Visitor.
import calls
import server/backend { User }
import server/private_rows { Private, Reader }
import ../share/standing { Right, Standing }
import ./state { Pet, State }

// Someone who belongs to a pet's household. Only `visitor` makes one.
pub check Visitor { reader: Reader, pub readonly id: Text, pub readonly standing: Standing }

// A stranger gets the same answer as for a pet that doesn't exist.
pub fn visitor(db: State, user: User, pet_id: Str, right: Right) -> Visitor {
  claim succeeds == (db.household.row((pet_id, user.id)) is some(member) and member.standing.may(right))
  claim if succeeds { result.reader.owner == pet_id and result.id == user.id }

  standing = db.standing(pet_id, user.id)
    else fail calls.not_found("This pet isn't here, or you aren't in its household.")
  if not standing.may(right) { fail calls.forbidden(refusal(right)) }
  Visitor { reader: private_rows.read_as(pet_id), id: user.id, standing }
}

table refusal(right: Right) -> Str {
  :organize => "Only the organizer can do that."
  else => "Guests can only leave treats."
}

// The ids of the pets whose households the user is in, oldest first.
pub fn pet_ids(db: State, user: User) -> List<Text> {
  db.household.all_with_key(it => it.person, user.id).keys().map(key => key.0)
}

pub fn Visitor.pet_id(self) -> Str { @reader.owner }

pub fn Visitor.pet(self, db: State) -> Pet {
  @open(db.pets.get(@pet_id()) else panic("a household has a pet"))
}

fn Visitor.open<T: Copy + Owned>(self, row: Private<T>) -> T {
  row.read(@reader) else panic("a pet's rows belong to it")
}
