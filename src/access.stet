// Who may see and do what. A household's rows are private, so queries and mutations can only read
// them through a Visitor.
import calls
import server/backend { User }
import server/private_rows { Private, Reader }
import ../share/profile { Profile }
import ../share/standing { Right, Standing }
import ./life { Entry }
import ./state { Deed, Invitation, invitation_id, Member, Pet, State }

// Someone who belongs to a pet's household. Only `visitor` makes one.
pub check Visitor {
  reader: Reader,
  pub readonly id: Text,
  pub readonly standing: Standing,
  pub readonly last_visit: Int,
}

// A stranger gets the same answer as for a pet that doesn't exist.
pub fn visitor(db: State, user: User, pet_id: Str, right: Right) -> Visitor {
  claim succeeds
    == (db.household.row((pet_id, user.id)) is some(member) and member.standing.may(right))
  claim if succeeds { result.reader.owner == pet_id and result.id == user.id }
  claim if succeeds { db.standing(pet_id, user.id) == result.standing }

  // These don't rely on the table of rights, so they'd catch a slip in it.
  claim if succeeds and right is :raise { db.standing(pet_id, user.id) != :guest }
  claim if succeeds and right is :organize { db.standing(pet_id, user.id) == :organizer }

  Member { standing, last_visit } = db.household.get((pet_id, user.id))
    else fail calls.not_found("This pet isn't here, or you aren't in its household.")
  if not standing.may(right) { fail calls.forbidden(refusal(right)) }
  Visitor { reader: private_rows.read_as(pet_id), id: user.id, standing, last_visit }
}

table refusal(right: Right) -> Str {
  :organize => "Only the organizer can do that."
  else      => "Guests can only leave treats."
}

// The ids of the pets whose households the user is in, oldest first.
pub fn pet_ids(db: State, user: User) -> List<Text> {
  db.household.all_with_key(it => it.person, user.id).keys().map(key => key.0)
}

pub fn Visitor.pet_id(self) -> Str { @reader.owner }

pub fn Visitor.pet(self, db: State) -> Pet {
  claim db.saved_pet(@pet_id()) is some(pet) and identical(result, pet)

  open(db.pets.get(@pet_id()) else panic("a household has a pet"), @reader)
}

pub fn Visitor.entry(self, db: State, hour: Int) -> Entry {
  claim db.saved_entry(@pet_id(), hour) is some(entry) and identical(result, entry)

  open(db.diary.get((@pet_id(), hour)) else panic("the diary covers every hour"), @reader)
}

pub fn Visitor.entries_after(self, db: State, hour: Int) -> List<Entry> {
  db.diary.all().under(@pet_id()).after((@pet_id(), hour)).map(row => open(row.value(), @reader))
}

pub fn Visitor.deeds(self, db: State, hour: Int) -> List<Deed> {
  db.deeds.all().under((@pet_id(), hour)).map(row => open(row.value(), @reader))
}

pub fn Visitor.deeds_after(self, db: State, hour: Int) -> List<Deed> {
  db.deeds.all().under(@pet_id()).after((@pet_id(), hour)).map(row => open(row.value(), @reader))
}

// Each person's id and standing.
pub fn Visitor.housemates(self, db: State) -> List<(Text, Standing)> {
  db.household.all().under(@pet_id()).map(row => (row.key().1, row.value().standing))
}

// A code would let someone in, so only the organizer sees these.
pub fn Visitor.invitations(self, db: State) -> List<Invitation> {
  claim if @standing is not :organizer { result.is_empty() }

  if not @standing.may(:organize) { return [] }
  db.invitations.all_with_key(it => it.pet, @pet_id()).map(row => open(row.value(), @reader))
}

// The ids of the invitations that haven't expired.
pub fn Visitor.working_links(self, db: State, now: Moment) -> List<Text> {
  require @standing is :organizer
  claim every id: Text { result.has(id) == db.has_working_link(@pet_id(), id, now) }

  ids = db.invitations.all_with_key(it => it.pet, @pet_id()).keys()
  ids.filter(id => db.invitations.get(id) is some(row) and now < open(row, @reader).expires)
}

// What an invitation's code shows of a household to someone who isn't in it yet.
pub data Offer {
  pet_id: Text,
  profile: Profile,
  organizer_id: Text,
  standing: Standing,
  latest_hour: Int,
}

pub fn offer(db: State, code: Str, now: Moment) -> Offer {
  claim if succeeds {
    db.invitations.row(invitation_id(code))?.owner == result.pet_id
  }

  row = db.invitations.get(invitation_id(code))
    else fail calls.not_found("It has been used or withdrawn, or part of its link is missing.")
  reader = private_rows.read_as(row.owner)
  invitation = open(row, reader)
  if now >= invitation.expires {
    fail calls.not_found("It has expired. Ask the organizer for a new one.")
  }

  pet = open(db.pets.get(row.owner) else panic("an invitation has a pet"), reader)
  (_, organizer_id) = db.household.all_with_key(it => it.organizer_of, row.owner).keys()[0]
  Offer {
    pet_id: row.owner,
    profile: pet.profile,
    organizer_id,
    standing: invitation.standing,
    latest_hour: pet.life.hour,
  }
}

// The pet's id and the person's, for everyone who is in a diary but has no name in that household.
pub fn unknown_diarists(db: State) -> Set<(Text, Text)> {
  claim every key in result { db.known_as(key.0, key.1) is none }

  var unknown = Set<(Text, Text)>()
  for row in db.deeds.all() {
    pet_id = row.key().0
    person_id = open(row.value(), private_rows.read_as(pet_id)).person_id
    if db.known_as(pet_id, person_id) is none { unknown.add((pet_id, person_id)) }
  }

  unknown
}

fn open<T: Copy + Owned>(row: Private<T>, reader: Reader) -> T {
  row.read(reader) else panic("a pet's rows belong to it")
}
