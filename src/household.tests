import test_tabs { css }
import server/scenarios { becomes_true, kill, start, stored_rows, wait }
import ../share/act { Act }
import ./account { joined, signed_in, UserName }
import ./activities
import ./care
import ./diary
import ./helpers {
  adopt, care_for, change_name, Home, household, id_in, invitation_for, look, napping, race,
  whole_diary,
}
import ./invitations
import ./main { play }
import ./people
import ./pet_settings
import ./pets
import ./visits

with scenarios

test "the table counts what each person has given in the last seven days" with test_tabs {
  play(() => {
    home = household([napping])
    care_for(home.ann, home.id, :praise)
    wait(1h)
    care_for(home.ann, home.id, :scolding)
    care_for(home.bo, home.id, :praise)
    wait(167h)
    (bo, gus) = (signed_in("bo"), signed_in("gus"))
    care_for(bo, home.id, :praise)
    care_for(bo, home.id, :meal)
    for _ in 0..3 { care_for(gus, home.id, :treat) }

    tab = gus.open_tab("/pets/{home.id}/household")
    expect tab.texts(css("td strong")) == ["ann", "bo", "gus"]
    expect tab.texts(css("td .badge")) == ["Organizer", "Family", "Guest"]
    expect tab.texts(css("td:nth-child(n+3)")).join(" ") == "0 1 0 0 2 0 1 0 0 0 0 3"
    expect not tab.is_visible("Change bo") and not tab.is_visible("Make a link")
  })
}

test "the organizer makes a link, copies it, and withdraws another" with test_tabs {
  play(() => {
    home = household([napping])
    tab = home.ann.open_tab("/pets/{home.id}")
    tab.click("Household")
    for name in ["Cy", "Di"] {
      tab.type("Who is it for?", name)
      tab.type("Their role", "Guest: only leaves treats")
      tab.click("Make a link")
    }

    tab.click("Withdraw the link for Di")
    expect tab.texts(css(".list small")) == ["Works until Mar 15, 2027, 9:00 AM"]
    tab.click("Copy the link for Cy")
    link = tab.value("Link for Cy")
    expect tab.copied() == link and link.starts_with("http")
    newcomer = joined("cy").open_tab("/{link.cut_last('/').1 else never}")
    newcomer.click("Accept the invitation")
    expect newcomer.texts(css(".acts button")) == ["Leave a treat"]
    expect becomes_true(3s, () => tab.is_visible("Change cy") and not tab.is_visible("Link for Cy"))
  })
}

test "a demotion and a removal take effect at once, and the diary keeps the past" with test_tabs {
  play(() => {
    home = household([napping])
    care_for(home.bo, home.id, :praise)
    (tab, bos) =
      (home.ann.open_tab("/pets/{home.id}/household"), home.bo.open_tab("/pets/{home.id}"))
    tab.click("Change bo")
    tab.click("Make a guest")
    expect care_for(home.bo, home.id, :meal) fails e and e.kind is :forbidden
    expect becomes_true(3s, () => bos.texts(css(".acts button")) == ["Leave a treat"])

    wait(1s)
    tab.click("Change bo")
    tab.click("Remove")
    tab.click("Remove them")
    expect becomes_true(
      3s,
      () => bos.is_visible("This pet isn't here, or you aren't in its household."),
    )
    expect whole_diary(home.gus, home.id)[0].remarks[0].name == "bo"
  })
}

test "the organizer hands over, which withdraws their links, and then leaves" with test_tabs {
  play(() => {
    home = household([napping])
    spare = invitation_for(home.ann, home.id, "Spare", :family)
    tab = home.ann.open_tab("/pets/{home.id}/household")
    tab.click("Change bo")
    tab.click("Make the organizer")
    tab.click("Hand over")
    expect look(home.bo, home.id).standing is :organizer
      and look(home.ann, home.id).standing is :family

    wait(1s)
    tab.click("Leave the household")
    tab.click("Leave")
    expect tab.address() == "/" and tab.count(css(".pet-card")) == 0
    expect home.ann.send(Server.invitations.accept(spare.code)) fails e and e.kind is :not_found
  })
}

test "a removal withdraws that pet's links, and a link that's made afterward works" {
  play(() => {
    home = household([napping])
    other_pet = adopt(home.ann, [napping])
    earlier = ["Cy", "Di"].map(name => invitation_for(home.ann, home.id, name, :family))
    elsewhere = invitation_for(home.ann, other_pet, "Cy", :family)
    (cy, counted) = (joined("cy"), earlier.map(link => link.id))
    removal = Server.household.remove(home.id, id_in(home, "gus"), counted)
    home.ann.send(removal)
    for link in earlier {
      for person in [home.gus, cy] {
        expect person.send(Server.invitations.accept(link.code)) fails e and e.kind is :not_found
      }
    }

    expect cy.send(Server.invitations.accept(elsewhere.code)) == other_pet

    later = invitation_for(home.ann, home.id, "Gus", :guest)
    expect home.ann.send(removal) fails e and e.message.ends_with(". 1 invitation still works.")
    home.bo.send(Server.household.leave(home.id))
    expect home.gus.send(Server.invitations.accept(later.code)) == home.id
  })
}

test "the question before a removal counts that pet's links that still work" with test_tabs {
  (working, warning) = each(
    (0, ""),
    (1, " To keep them out, 1 invitation will be withdrawn."),
    (2, " To keep them out, 2 invitations will be withdrawn."),
  )

  play(() => {
    home = household([napping])
    _ = invitation_for(home.ann, home.id, "Late", :guest)
    wait(24h * 14 - 5m)
    ann = signed_in("ann")
    _ = invitation_for(ann, adopt(ann, [napping]), "Elsewhere", :guest)
    for n in 0..working { _ = invitation_for(ann, home.id, "Guest {n}", :guest) }
    tab = ann.open_tab("/pets/{home.id}/household")

    // The first link expires while the screen is open, which asks again every two seconds.
    wait(5m + 3s)
    tab.click("Change gus")
    tab.click("Remove")
    expect tab.is_visible(
      "What they've done stays in the diary, but they won't be able to read it.{warning}"
    )

    tab.click("Remove them")
    expect not tab.is_visible("Change gus") and tab.count(css(".list li")) == 0
  })
}

test "a change of role, a refused removal and a departure withdraw nothing" {
  play(() => {
    home = household([napping])
    (link, gus_id) = (invitation_for(home.ann, home.id, "Cy", :family), id_in(home, "gus"))
    for standing in [Standing.family, :guest] {
      home.ann.send(Server.household.set_standing(home.id, gus_id, standing))
    }

    expect home.bo.send(Server.household.remove(home.id, gus_id, [])) fails e
      and e.kind is :forbidden
    expect home.ann.send(Server.household.remove(home.id, id_in(home, "ann"), [])) fails e
      and e.message == hand_over_first
    home.gus.send(Server.household.leave(home.id))
    expect home.ann.send(Server.household.remove(home.id, gus_id, [link.id])) fails e
      and e.message.starts_with("They had already left")
    expect home.ann.send(Server.invitations.list(home.id)) == [link]
  })
}

test "someone who opens a link just as they're removed ends up outside" {
  gap_ms = each(-8..=8)
  play(() => {
    home = household([napping])
    link = invitation_for(home.ann, home.id, "Cy", :family)
    attempts = [
      home.ann.new_call(Server.household.remove(home.id, id_in(home, "gus"), [link.id])),
      home.gus.new_call(Server.invitations.accept(link.code)),
    ]

    [removing, accepting] = race(2, gap_ms, i => attempts[i].send()) else never
    expect removing.status() == 200
    expect accepting.status() == 200 or accepting.contains("It has been used or withdrawn")
    expect home.gus.send(Server.pets.mine()).is_empty()
    expect home.ann.send(Server.invitations.list(home.id)).is_empty()
  })
}

test "a link that's made just as someone is removed is never withdrawn uncounted" {
  gap_ms = each(-8..=8)
  play(() => {
    home = household([napping])
    attempts = [
      home.ann.new_call(Server.household.remove(home.id, id_in(home, "gus"), [])),
      home.ann.new_call(Server.invitations.invite(home.id, "Cy", :family)),
    ]

    [removing, inviting] = race(2, gap_ms, i => attempts[i].send()) else never
    expect inviting.status() == 200 and home.ann.send(Server.invitations.list(home.id)).size == 1
    expect removing.status() == 200 or removing.contains(uncounted_link)
    expect home.gus.send(Server.pets.mine()).is_empty() == (removing.status() == 200)
  })
}

test "a link that has expired needn't be counted, and isn't said to work" {
  play(() => {
    home = household([napping])
    _ = invitation_for(home.ann, home.id, "Late", :guest)
    (bo_id, gus_id) = (id_in(home, "bo"), id_in(home, "gus"))
    home.gus.send(Server.household.leave(home.id))
    wait(24h * 14)
    ann = signed_in("ann")
    expect ann.send(Server.household.remove(home.id, gus_id, [])) fails e
      and e.message.ends_with("No invitations still work.")
    ann.send(Server.household.remove(home.id, bo_id, []))
  })
}

test "nobody is handed an eleventh pet" {
  play(() => {
    home = household([napping])
    own = List.filled_by(10, _ => adopt(home.bo, [napping]))
    handing_over = Server.household.set_standing(home.id, id_in(home, "bo"), :organizer)
    expect home.ann.send(handing_over) fails e and e.message == "bo can't take on a pet just now."

    home.bo.send(Server.pet_settings.delete(own[0], "Biscuit"))
    home.ann.send(handing_over)
    expect home.bo.send(Server.pets.mine()).count(pet => pet.standing is :organizer) == 10
  })
}

test "a pet isn't handed to someone whose account is disabled" {
  play(() => {
    home = household([napping])
    (admin, bo_id) = (signed_in("admin"), id_in(home, "bo"))
    handing_over = Server.household.set_standing(home.id, bo_id, :organizer)
    admin.send(Server.people.set_disabled(bo_id, true))
    expect home.ann.send(handing_over) fails e and e.message == "bo can't take on a pet just now."

    admin.send(Server.people.set_disabled(bo_id, false))
    home.ann.send(handing_over)
    expect look(signed_in("bo"), home.id).standing is :organizer
  })
}

test "only the organizer changes the household, and can't leave it without one" {
  play(() => {
    home = household([napping])
    (ann_id, gus_id) = (id_in(home, "ann"), id_in(home, "gus"))
    for member in [home.bo, home.gus] {
      for call in [
        Server.household.set_standing(home.id, gus_id, :family),
        Server.household.remove(home.id, ann_id, []),
      ] {
        expect member.send(call) fails e and e.message == "Only the organizer can do that."
      }
    }

    for call in [
      Server.household.set_standing(home.id, ann_id, :family),
      Server.household.remove(home.id, ann_id, []),
      Server.household.leave(home.id),
    ] {
      expect home.ann.send(call) fails e and e.message == hand_over_first
    }

    home.gus.send(Server.household.leave(home.id))
    expect home.ann.send(Server.household.set_standing(home.id, gus_id, :organizer)) fails e
      and e.message == "They're no longer in the household."
  })
}

test "if someone leaves just as they're made the organizer, one of the two is refused" {
  gap_ms = each(-8..=8)
  play(() => {
    home = household([napping])
    attempts = [
      home.ann.new_call(Server.household.set_standing(home.id, id_in(home, "bo"), :organizer)),
      home.bo.new_call(Server.household.leave(home.id)),
    ]

    [handing_over, leaving] = race(2, gap_ms, i => attempts[i].send()) else never
    people = home.gus.send(Server.household.everyone(home.id))
    standings = people.map(person => "{person.name} {person.standing.name}").sorted()
    if handing_over.status() == 200 {
      expect leaving.contains(hand_over_first)
      expect standings == ["ann family", "bo organizer", "gus guest"]
    } else {
      expect handing_over.contains("no longer in the household") and leaving.status() == 200
      expect standings == ["ann organizer", "gus guest"]
    }
  })
}

test "someone who has been removed can't write in the diary by changing their name" {
  play(() => {
    home = household([napping])
    care_for(home.bo, home.id, :praise)
    home.ann.send(Server.household.remove(home.id, id_in(home, "bo"), []))
    change_name(home.bo, "Ann is a liar, and nobody")
    expect whole_diary(home.ann, home.id)[0].remarks[0].name == "bo"
  })
}

test "a treat that's eaten after its giver has left is from the name that he left with"
    with test_tabs {
  play(() => {
    home = household([napping])
    care_for(home.ann, home.id, :meal)
    care_for(home.gus, home.id, :treat)
    home.gus.send(Server.household.leave(home.id))
    change_name(home.gus, "Augustus")
    wait(7h)
    tab = home.ann.open_tab("/pets/{home.id}")
    expect tab.texts(css(".diary time"))[0] == "4:00 PM" and tab.is_visible("Hunger 11%")
    expect tab.texts(css(".diary li:first-child .remark")) == ["Ate a treat from gus"]
  })
}

test "a former member's new name only shows once they've been invited back" {
  play(() => {
    home = household([napping])
    care_for(home.bo, home.id, :praise)
    removal = Server.household.remove(home.id, id_in(home, "bo"), [])
    home.ann.send(removal)
    change_name(home.bo, "Grandpa")
    expect home.ann.send(removal) fails e and e.message.starts_with("They had already left")
    expect whole_diary(home.ann, home.id)[0].remarks[0].name == "bo"

    code = invitation_for(home.ann, home.id, "Bo", :family).code
    _ = home.bo.send(Server.invitations.accept(code))
    expect whole_diary(home.ann, home.id)[0].remarks[0].name == "Grandpa"
  })
}

test "a former member's name is deleted along with the pet" {
  play(() => {
    home = household([napping])
    home.gus.send(Server.household.leave(home.id))
    expect stored_rows("parting_names").size == 1
    home.ann.send(Server.pet_settings.delete(home.id, "Biscuit"))
    expect stored_rows("parting_names").is_empty()
  })
}

type Departure = removed | left | handed_over_and_left
type Afterward = rename(UserName) | care(Act) | visit | leave | adopt | restart
type Afterwards = List<Afterward> where it.size <= 6

fn see_bo_off(home: Home, departure: Departure) {
  if departure is :handed_over_and_left {
    home.ann.send(Server.household.set_standing(home.id, id_in(home, "bo"), :organizer))
    home.bo.send(Server.household.set_standing(home.id, id_in(home, "ann"), :organizer))
  }

  if departure is :removed {
    home.ann.send(Server.household.remove(home.id, id_in(home, "bo"), []))
  } else {
    home.bo.send(Server.household.leave(home.id))
  }
}

// The replies that all of the pet's screens are drawn from.
fn all_that_is_shown(home: Home) -> List<Text> {
  [
    home.ann.post_call(Server.pets.overview(home.id)).body,
    home.ann.post_call(Server.care.options(home.id)).body,
    home.ann.post_call(Server.diary.page(home.id, none)).body,
    home.ann.post_call(Server.diary.week(home.id)).body,
    home.ann.post_call(Server.activities.habits(home.id)).body,
    home.ann.post_call(Server.household.everyone(home.id)).body,
    home.ann.post_call(Server.invitations.list(home.id)).body,
  ]
}

test "nothing that someone does once they've gone changes what the household is shown" (
  departure: Departure,
  steps: Afterwards,
) {
  set_time_limit(2m)
  play(() => {
    home = household([napping])
    for act in [Act.praise, Act.treat] { care_for(home.bo, home.id, act) }
    wait(1h)
    care_for(home.bo, home.id, :meal)
    see_bo_off(home, departure)
    shown = all_that_is_shown(home)
    for step in steps {
      match step {
        :rename(name) => change_name(home.bo, name)
        :care(act) => _ = home.bo.post_call(Server.care.give(home.id, act, 0, "I'm still here"))
        :visit => _ = home.bo.post_call(Server.visits.visit(home.id))
        :leave => _ = home.bo.post_call(Server.household.leave(home.id))
        :adopt => _ = adopt(home.bo, [napping])
        :restart => {
          kill()
          start([])
        }
      }

      expect all_that_is_shown(home) == shown
    }
  })
}
