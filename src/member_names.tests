// Telling apart the people in a household.
import calls { Edit }
import test_tabs { css }
import server/scenarios { kill, start, TestClient }
import ../share/profile { Profile }
import ./account { joined, signed_in }
import ./helpers {
  adopt, biscuit, care_for, change_name, Home, invitation_for, let_in, look, napping, race,
  whole_diary,
}
import ./household
import ./invitations
import ./main { play }
import ./old_disks { play_in_old_household, returning }
import ./people { invited }
import ./pets { Adoption }

with scenarios

// A new account, whose address doesn't depend on its name.
fn newcomer_called(name: Str) -> TestClient {
  newcomer = joined("newcomer")
  change_name(newcomer, name)
  newcomer
}

const taken_at_biscuits =
  "Someone else in Biscuit's household has that name, or had it when they left."

const yours_is_taken =
  "Someone else in Biscuit's household has your name, or had it when they left."

test "a guest can't take the organizer's name, however they type it" {
  play(() => {
    home = helpers.household([napping])
    care_for(home.gus, home.id, :treat, "Nobody feed Biscuit this week")
    for name in ["ann", " ANN "] {
      expect change_name(home.gus, name) fails e and e.message == taken_at_biscuits
    }

    expect whole_diary(home.ann, home.id)[0].remarks[0].name == "gus"

    change_name(home.gus, "Gus")
    change_name(home.bo, "Grandpa Bo")
    expect change_name(home.gus, "grandpa  bo") fails e and e.message == taken_at_biscuits
    change_name(home.gus, "bo")
    change_name(home.bo, "Zoë")
    expect change_name(home.gus, "ZOË") fails e and e.message == taken_at_biscuits
  })
}

test "a second Bo can't join, and doesn't use the link up" {
  play(() => {
    home = helpers.household([napping])
    (other_bo, link) = (newcomer_called("Bo"), invitation_for(home.ann, home.id, "Bo", :family))
    expect other_bo.send(Server.invitations.accept(link.code)) fails e
      and e.message == yours_is_taken
    expect other_bo.send(Server.pets.mine()).is_empty()
    expect home.ann.send(Server.invitations.list(home.id)) == [link]
  })
}

test "the link's page says why, and lets them change their name and accept again" with test_tabs {
  play(() => {
    home = helpers.household([napping])
    (other_bo, link) = (newcomer_called("Bo"), invitation_for(home.ann, home.id, "Bo", :family))
    tab = other_bo.open_tab("/join#{link.code}")
    for name in ["Gus", "Bo junior"] {
      expect not tab.has_text(css("main"), yours_is_taken)
      tab.click("Accept the invitation")
      expect tab.has_text(css("main"), yours_is_taken)
      expect home.ann.send(Server.invitations.list(home.id)) == [link]
      tab.type("Your name in the diary", name)
      tab.click("Change name")
      expect tab.is_focused("Accept the invitation")
    }

    tab.click("Accept the invitation")
    expect tab.address() == "/pets/{home.id}" and look(other_bo, home.id).standing is :family
    expect names_in(home) == ["Bo junior", "ann", "bo", "gus"]
    expect home.ann.send(Server.invitations.list(home.id)).is_empty()
  })
}

test "the link's page still shows any other refusal, without asking for a new name" with test_tabs {
  play(() => {
    (ann, ann_id) = invited("ann")
    code = invitation_for(ann, adopt(ann, [napping]), "Bo", :family).code
    tab = joined("bo").open_tab("/join#{code}")
    signed_in("admin").send(Server.people.set_disabled(ann_id, true))
    tab.click("Accept the invitation")
    expect tab.has_text(css("body"), "The organizer's account has been disabled")
    expect not tab.is_visible("Change name")
  })
}

test "the account screen says whose household has the name" with test_tabs {
  play(() => {
    home = helpers.household([napping])
    tab = home.gus.open_tab("/account")
    tab.type("Your name in the diary", "ann")
    tab.click("Change name")
    expect tab.is_visible(taken_at_biscuits) and not tab.is_visible("Your name has been changed.")
  })
}

test "a former member's name is kept for them, and their new one is their own business" {
  play(() => {
    home = helpers.household([napping])
    care_for(home.bo, home.id, :praise)
    home.bo.send(Server.household.leave(home.id))
    accepting = Server.invitations.accept(invitation_for(home.ann, home.id, "Bo", :family).code)
    expect change_name(home.gus, "bo") fails e and e.message == taken_at_biscuits
    expect newcomer_called("bo").send(accepting) fails e and e.message == yours_is_taken

    change_name(home.bo, "ann")
    expect whole_diary(home.ann, home.id)[0].remarks[0].name == "bo"
    expect home.bo.send(accepting) fails e and e.message == yours_is_taken
    change_name(home.bo, "bo")
    expect home.bo.send(accepting) == home.id
  })
}

test "someone who comes back under a new name frees the one that they left with" {
  play(() => {
    home = helpers.household([napping])
    home.bo.send(Server.household.leave(home.id))
    change_name(home.bo, "Grandpa")
    _ = home.bo.send(
      Server.invitations.accept(invitation_for(home.ann, home.id, "Bo", :family).code)
    )
    change_name(home.gus, "bo")
    expect change_name(home.bo, "bo") fails e and e.message == taken_at_biscuits
  })
}

test "a new name has to be free in each of your households, and in no other" {
  play(() => {
    (home, di) = (helpers.household([napping]), joined("di"))
    adoption = Adoption { ..biscuit([napping]), profile: Profile { name: "Pickle" } }
    pickle = di.send(Server.pets.adopt(adoption))
    _ = home.gus.send(Server.invitations.accept(invitation_for(di, pickle, "Gus", :guest).code))
    expect change_name(home.gus, "Di") fails e and e.message.starts_with("Someone else in Pickle's")
    expect change_name(home.gus, "Bo") fails e and e.message == taken_at_biscuits
    change_name(home.bo, "Di")
  })
}

fn names_in(home: Home) -> List<Text> {
  home.ann.send(Server.household.everyone(home.id)).map(person => person.name).sorted()
}

test "of two people who ask for one name at once, just one gets it" {
  gap_ms = each(-8..=8)
  play(() => {
    home = helpers.household([napping])
    attempts = [
      home.bo.new_call(Server.account.rename(Edit.of("bo", "Sam"))),
      home.gus.new_call(Server.account.rename(Edit.of("gus", "Sam"))),
    ]

    [bos, guss] = race(2, gap_ms, i => attempts[i].send()) else never
    if bos.status() == 200 {
      expect guss.contains(taken_at_biscuits) and names_in(home) == ["Sam", "ann", "gus"]
    } else {
      expect bos.contains(taken_at_biscuits) and guss.status() == 200
      expect names_in(home) == ["Sam", "ann", "bo"]
    }
  })
}

test "if someone asks for a newcomer's name just as they join, one of the two is refused" {
  gap_ms = each(-8..=8)
  play(() => {
    home = helpers.household([napping])
    code = invitation_for(home.ann, home.id, "Cy", :family).code
    attempts = [
      home.gus.new_call(Server.account.rename(Edit.of("gus", "cy"))),
      joined("cy").new_call(Server.invitations.accept(code)),
    ]

    [renaming, joining] = race(2, gap_ms, i => attempts[i].send()) else never
    if renaming.status() == 200 {
      expect joining.contains(yours_is_taken) and names_in(home) == ["ann", "bo", "cy"]
    } else {
      expect renaming.contains(taken_at_biscuits) and joining.status() == 200
      expect names_in(home) == ["ann", "bo", "cy", "gus"]
    }
  })
}

test "two people who already share a name carry on as before, until one of them changes it" {
  play_in_old_household(:two_bos, home => {
    for bo in [home.bo, returning("bob")] { care_for(bo, home.id, :praise) }
    for person in home.ann.send(Server.household.everyone(home.id)).filter(it => it.name == "bo") {
      home.ann.send(Server.household.set_standing(home.id, person.id, :guest))
    }

    for bo in [home.bo, returning("bob")] { expect look(bo, home.id).standing is :guest }
    _ = let_in(home.ann, home.id, "cy", :family)
    expect names_in(home) == ["ann", "bo", "bo", "cy", "gus"]

    change_name(home.bo, "Bo senior")
    expect change_name(home.bo, "bo") fails e and e.message == taken_at_biscuits
  })
}

test "someone who already shares a name can respell it, or leave and come back with it" {
  play_in_old_household(:two_bos, home => {
    for name in ["bo", "Bo"] { change_name(home.bo, name) }
    home.bo.send(Server.household.leave(home.id))
    accepting = Server.invitations.accept(invitation_for(home.ann, home.id, "Bo", :family).code)
    expect newcomer_called("bo").send(accepting) fails e and e.message == yours_is_taken
    _ = home.bo.send(accepting)
    expect names_in(home) == ["Bo", "ann", "bo", "gus"]
  })
}

test "someone who left before parting names were saved is kept apart from the others too" {
  play_in_old_household(:two_bos, home => {
    change_name(returning("di"), "ann")
    for _ in 0..2 {
      expect whole_diary(home.ann, home.id)[0].remarks[0].name == "di"
      expect change_name(home.gus, "Di") fails e and e.message == taken_at_biscuits
      kill()
      start([])
    }
  })
}
