// Inviting people into a household. An invitation is a link that the organizer passes on however
// they like, and that works once.
import calls
import server/backend { Now, Tx, User }
import server/private_rows { Private }
import ../share/isolation { isolated }
import ../share/press { Press }
import ../share/profile { Profile }
import ../share/refusals { name_taken }
import ../share/standing { Standing }
import ./access
import ./account { UserName }
import ./hours { hour_at }
import ./member_names
import ./state { Invitation, invitation_id, Member, State }

const lifetime = 24h * 14
const max_household = 40

pub data OpenInvitation {
  key id: Text,
  name: Text,
  standing: Standing,
  code: Text,
  expires: Moment,
  has_expired: Bool,
}

export query list(user: User, db: State, now: Now, pet_id: Text) -> List<OpenInvitation> {
  invitations = access.visitor(db, user, pet_id, :look).invitations(db)
  invitations.sorted_by(it => it.expires).map(it => OpenInvitation {
    id: invitation_id(it.code),
    name: it.name,
    standing: it.standing,
    code: it.code,
    expires: it.expires,
    has_expired: now >= it.expires,
  })
}

export mutation invite(
  user: User,
  edit db: State,
  edit tx: Tx,
  pet_id: Text,
  name: UserName,
  standing: Standing,
  _press: Press = "",
) {
  visitor = access.visitor(db, user, pet_id, :organize)
  if standing is :organizer { fail calls.invalid("Invite them as family or as a guest.") }
  if db.household.count_under(pet_id) + visitor.invitations(db).size >= max_household {
    fail calls.invalid("A household has room for {max_household} people, counting invitations.")
  }

  code = tx.new_id()
  invitation = Invitation { code, name, standing, expires: tx.now + lifetime }
  db.invitations.insert(invitation_id(code), Private(pet_id, invitation))
}

// It takes no Press, since a link never comes back, so the same call can only be a repeat.
export mutation withdraw(user: User, edit db: State, pet_id: Text, id: Text) {
  _ = access.visitor(db, user, pet_id, :organize)
  if db.invitations.get(id)?.owner != pet_id {
    fail calls.not_found("That invitation has already been accepted or withdrawn.")
  }

  db.invitations.remove(id)
}

// All that the holder of a link may see before they accept it.
pub data Greeting {
  profile: Profile,
  organizer: Text,
  standing: Standing,
  is_signed_in: Bool,
  is_member: Bool,
}

export query greeting(user: User?, db: State, now: Now, code: Text) -> Greeting by anyone {
  offer = access.offer(db, code, now)
  Greeting {
    profile: offer.profile,
    organizer: db.name_in(offer.pet_id, offer.organizer_id),
    standing: offer.standing,
    is_signed_in: user is not none,
    is_member: user is some(holder) and db.standing(offer.pet_id, holder.id) is not none,
  }
}

// Returns the pet's id. Someone who is already in the household doesn't use the invitation up, so
// an organizer can try a link before sending it.
export mutation accept(
  user: User,
  edit db: State,
  edit tx: Tx,
  code: Text,
  _press: Press = "",
) -> Text {
  offer = access.offer(db, code, tx.now)
  if tx.members.get(offer.organizer_id)?.disabled == true {
    fail calls.forbidden("The organizer's account has been disabled, so this link doesn't work.")
  }

  if db.standing(offer.pet_id, user.id) is none {
    if member_names.is_taken(db, offer.pet_id, user.id, db.present_name(user.id)) {
      reason = "Someone else in {isolated(offer.profile.name)}'s household has your name, or had it when they left."
      fail calls.invalid(reason).with_code(name_taken)
    }

    db.invitations.remove(invitation_id(code))

    // The pet is ahead of the clock if that has been set back.
    last_visit = max(hour_at(tx.now), offer.latest_hour)
    member = Member { standing: offer.standing, last_visit }
    db.household.insert((offer.pet_id, user.id), member)
  }

  offer.pet_id
}
