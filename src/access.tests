import server/access_test { Customer }
import server/scenarios { anonymous, TestClient }
import server/two_worlds
import ../share/activity { Activity, TypedActivity }
import ../share/day { all_day, Part }
import ../share/profile { Coat, Species }
import ./account { joined, signed_in }
import ./activities
import ./helpers { adopt, biscuit, care_for, chewing, invitation_for, let_in, napping }
import ./household
import ./main { play }
import ./people { invited }
import ./pet_settings
import ./pets { Adoption }
import ./care
import ./invitations

// This fails if a user can see or change what's another's, or use what's only for staff. It finds
// each export by itself. What the app is meant to share is listed here.
test "each route keeps users apart" with scenarios {
  set_time_limit(15m)
  access_test.run(play, set_up_users, [
    :shared("/_calls/account/join"),
    :shared("/_calls/reset/*"),
    :shared_input("/_calls/invitations/greeting /_calls/invitations/accept", "code"),
    :shared_input("/_calls/care/give", "seen_habit_id"),  // Every pet numbers its habits from 0.
    :shared_reply("/_calls/pet_settings/zones"),
  ])
}

// The test above lets a `:shared` route send anything. This one plays a scene twice, changing only
// a secret, and fails if any route then sends an outsider something different.
test "only staff can tell what a member's email address is" with scenarios {
  set_time_limit(5m)
  two_worlds.run(play, worlds => {
    (admin, (bo, bo_id)) = (signed_in("admin"), invited("bo"))
    id = adopt(admin, [napping])
    _ = bo.send(Server.invitations.accept(invitation_for(admin, id, "Bo", :family).code))
    _ = worlds.secretly_either(
      owner: admin,
      outsiders: [bo, anonymous()],
      () => admin.post_call(Server.people.invite("Ann", "ann@example.com", :member)),
      () => admin.post_call(Server.people.invite("Ann", "amy@example.com", :member)),
    )

    for outsider in [bo, anonymous()] { try_household_changes(outsider, id, bo_id) }
  })
}

test "nobody outside a household can tell what goes on in it" with scenarios {
  set_time_limit(10m)
  two_worlds.run(play, worlds => {
    (ann, (mal, _)) = (joined("ann"), invited("mal"))
    (id, _) = (adopt(ann, [napping]), adopt(mal, [chewing]))
    bo_id = own_id(let_in(ann, id, "bo", :family), id)
    outsiders = [mal, signed_in("admin"), anonymous()]
    _ = worlds.secretly_either(
      owner: ann,
      outsiders: outsiders,
      () => ann.post_call(Server.care.give(id, :praise, 0, "We're away in May")),
      () => ann.post_call(Server.care.give(id, :meal, 0, "We're home in May")),
    )

    for outsider in outsiders { try_household_changes(outsider, id, bo_id) }
  })
}

test "only the organizer can tell whom they've invited" with scenarios {
  set_time_limit(10m)
  two_worlds.run(play, worlds => {
    (ann, (bo, bo_id)) = (joined("ann"), invited("bo"))
    id = adopt(ann, [napping])
    _ = bo.send(Server.invitations.accept(invitation_for(ann, id, "Bo", :family).code))
    gus = let_in(ann, id, "gus", :guest)
    _ = worlds.secretly_either(
      owner: ann,
      outsiders: [bo, gus],
      () => ann.post_call(Server.invitations.invite(id, "Uncle Cy", :family)),
      () => ann.post_call(Server.invitations.invite(id, "Aunty Di", :family)),
    )

    for member in [bo, gus] {
      _ = member.post_call(Server.household.set_standing(id, bo_id, :organizer))
      _ = member.post_call(Server.household.remove(id, bo_id, []))
      _ = member.post_call(Server.activities.rename(id, 0, "napping", "dozing"))
      _ = member.post_call(Server.activities.remove(id, 0, "napping"))
    }
  })
}

// two_worlds can't make up the arguments for these by itself.
fn try_household_changes(outsider: TestClient, pet_id: Str, member_id: Str) {
  _ = outsider.post_call(Server.household.set_standing(pet_id, member_id, :guest))
  _ = outsider.post_call(Server.household.remove(pet_id, member_id, []))
  _ = outsider.post_call(Server.household.leave(pet_id))
  _ = outsider.post_call(Server.activities.rename(pet_id, 0, "napping", "dozing"))
  _ = outsider.post_call(Server.activities.remove(pet_id, 0, "napping"))
}

fn own_id(member: TestClient, pet_id: Str) -> Text {
  (member.send(Server.household.everyone(pet_id)).first_where(it => it.is_you) else never).id
}

const only_for_organizers = """
  /_calls/* except /_calls/session /_calls/sign_out /_calls/account/* /_calls/reset/* /_calls/pets/*
  /_calls/visits/visit /_calls/diary/* /_calls/care/* /_calls/activities/habits
  /_calls/household/everyone /_calls/household/leave /_calls/pet_settings/zones
  /_calls/invitations/list /_calls/invitations/greeting /_calls/invitations/accept
  """

// List what a lower role may use after `except`, so that a route that's added later is refused too.
const only_for_admins = """
  /_calls/people/* except /_calls/people/list /_calls/people/invite /_calls/people/withdraw
  /_calls/people/set_disabled
  """

// This is called for each of two users, on one server. If the test can't make an export work, it
// prints a line to add here, and a release waits for that.
pub fn set_up_users(name: Str) -> Customer {
  (user, signed_out, admin) = (joined(name), joined("old-{name}"), signed_in("admin"))
  expect signed_out.post("/_calls/sign_out", "").status() == 204
  ((clerk, _), (leaver, leaver_id)) =
    (invited("clerk-{name}", :staff), invited("left-{name}", :staff))
  admin.send(Server.people.invite("late-{name}", "late-{name}@example.com", :member))
  adoption = biscuit([
    Activity { name: "chasing {name}", kind: :mischief },
    Activity { name: "begging from {name}", kind: :scrounging },
    Activity { name: "dreaming of {name}" },
  ])
  id = user.send(Server.pets.adopt(Adoption {
    ..adoption,
    profile: Profile { name: "{name}'s pet" },
  }))

  // The search reaches the limit of ten pets before it has tried every coat.
  for coat in Coat.all {
    stray = Adoption { ..adoption, profile: Profile { name: "{name}'s stray", coat } }
    user.send(Server.pet_settings.delete(user.send(Server.pets.adopt(stray)), stray.profile.name))
  }

  // Each species and each missing tick too. The first activity covers the whole day.
  for i, species in Species.all {
    var stray = Adoption { ..adoption, profile: Profile { name: "{name}'s stray", species } }
    stray.activities[1].ticks.at(Part.all[i]) = false
    user.send(Server.pet_settings.delete(user.send(Server.pets.adopt(stray)), stray.profile.name))
  }

  for part in Part.all {
    for is_allowed in [false, true] {
      user.send(Server.activities.set_tick(id, 1, part, is_allowed))
    }
  }

  relative = let_in(user, id, "aunt-{name}", :family)
  (guest, former) =
    (let_in(user, id, "guest-{name}", :guest), let_in(user, id, "ex-{name}", :family))
  former_id = own_id(former, id)

  // The job is handed over and back, and someone leaves, so that the search can start from those.
  user.send(Server.household.set_standing(id, former_id, :guest))
  user.send(Server.household.set_standing(id, former_id, :organizer))
  former.send(Server.household.set_standing(id, own_id(user, id), :organizer))
  guest.send(Server.household.leave(id))
  _ = guest.send(Server.invitations.accept(invitation_for(user, id, "guest-{name}", :guest).code))
  care_for(relative, id, :scolding)
  care_for(former, id, :praise, "Good work, says {name}")
  lodger_id = own_id(let_in(user, id, "lodger-{name}", :guest), id)
  user.send(Server.household.remove(id, lodger_id, []))
  link = invitation_for(user, id, "friend of {name}", :guest)
  user.send(Server.activities.rename(id, 2, "dreaming of {name}", "pining for {name}"))
  user.send(Server.activities.add(id, TypedActivity { name: "hiding from {name}" }, all_day))
  user.send(Server.activities.remove(id, 3, "hiding from {name}"))
  Customer {
    people: [copy user, copy relative, copy guest],
    staff: [copy admin, copy clerk],  // They may see every account.
    staff_only: ["/_calls/people/*"],
    refused: [
      (signed_out, "/_calls/account/my_name"),
      (clerk, only_for_admins),
      (relative, only_for_organizers),
      (guest, only_for_organizers),
    ],
    leavers: [
      (leaver, admin.new_call(Server.people.set_disabled(leaver_id, true))),
      (former, user.new_call(Server.household.remove(id, former_id, [link.id]))),
    ],
  }
}
