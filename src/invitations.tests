import test_tabs { css, open_tab }
import server/scenarios { wait }
import ./account { join_by_form, joined, signed_in }
import ./helpers { adopt, household, invitation_for, look, napping, race }
import ./main { play }
import ./people { invited }
import ./pets

with scenarios

test "a newcomer follows a link, creates an account and meets the pet" with test_tabs {
  play(() => {
    ann = joined("ann")
    id = adopt(ann, [napping])
    link = "/join#{invitation_for(ann, id, "Gus", :guest).code}"
    tab = open_tab(link)
    expect tab.texts(css("h1")) == ["ann invites you to meet Biscuit"]
    expect tab.has_text(css(".doorstep"), "As a guest")
    join_by_form(tab, "gus")
    tab.click("Accept the invitation")
    expect tab.address() == "/pets/{id}" and tab.is_visible("Biscuit is napping")
    expect look(signed_in("gus"), id).standing is :guest

    expect joined("mal").open_tab(link).is_visible("This invitation can't be opened")
  })
}

test "of three people who use one link at once, just one gets in" {
  gap_ms = each(-8..=8)
  play(() => {
    ann = joined("ann")
    code = invitation_for(ann, adopt(ann, [napping]), "Bo", :family).code
    people = ["bo", "cy", "di"].map(name => joined(name))
    replies = race(3, gap_ms, i => people[i].post_call(Server.invitations.accept(code)))
    expect replies.count(reply => reply.contains("It has been used or withdrawn")) == 2
    expect people.map(person => person.send(Server.pets.mine()).size).sorted() == [0, 0, 1]
  })
}

test "a link stops working when it's withdrawn, or after 14 days" with test_tabs {
  play(() => {
    (ann, bo) = (joined("ann"), joined("bo"))
    id = adopt(ann, [napping])
    (first, second) =
      (invitation_for(ann, id, "Bo", :family), invitation_for(ann, id, "Cy", :guest))
    ann.send(Server.invitations.withdraw(id, first.id))
    expect bo.send(Server.invitations.accept(first.code)) fails e and e.kind is :not_found

    wait(24h * 14 - 1m)
    expect signed_in("bo").send(Server.invitations.greeting(second.code)).organizer == "ann"
    wait(1m)
    expect signed_in("bo").send(Server.invitations.accept(second.code)) fails e
      and e.message == "It has expired. Ask the organizer for a new one."
    expect signed_in("ann").open_tab("/pets/{id}/household").texts(css(".list small"))
      == ["Expired"]
  })
}

test "a member who opens a link keeps their standing, and doesn't use it up" {
  play(() => {
    home = household([napping])
    code = invitation_for(home.ann, home.id, "Cy", :family).code
    for member in [home.ann, home.gus] { _ = member.send(Server.invitations.accept(code)) }
    expect look(home.ann, home.id).standing is :organizer
    expect look(home.gus, home.id).standing is :guest
    expect joined("cy").send(Server.invitations.accept(code)) == home.id
  })
}

test "a guest who opens a link for family isn't told that they can praise" with test_tabs {
  play(() => {
    home = household([napping])
    tab = home.gus.open_tab("/join#{invitation_for(home.ann, home.id, "Gus", :family).code}")
    expect not tab.has_text(css(".doorstep"), "you can feed, praise and scold")
    expect tab.has_text(css(".doorstep"), "this link won't change your role")
  })
}

test "whoever opens a link is told what it will do for them" with test_tabs {
  (opener, offered) = (each(0..4), each(Standing.family, Standing.guest))
  play(() => {
    home = household([napping])
    person = [home.ann, home.bo, home.gus, joined("cy")][opener]
    earlier = person.send(Server.pets.mine()).first()?.standing
    tab = person.open_tab("/join#{invitation_for(home.ann, home.id, "Cy", offered).code}")
    words = tab.texts(css(".doorstep p"))[0]
    tab.click(css(".doorstep button"))
    standing = look(person, home.id).standing
    expect tab.address() == "/pets/{home.id}"
    expect words.contains("won't change your role") == (earlier == standing)
    expect words.contains("As one of the family") == (earlier is none and standing is :family)
    expect words.contains("As a guest") == (earlier is none and standing is :guest)
  })
}

test "only the organizer makes, sees or withdraws invitations" {
  play(() => {
    home = household([napping])
    open = invitation_for(home.ann, home.id, "Cy", :family)
    for member in [home.bo, home.gus] {
      expect member.send(Server.invitations.list(home.id)).is_empty()
      expect invitation_for(member, home.id, "Di", :guest) fails e and e.kind is :forbidden
      expect member.send(Server.invitations.withdraw(home.id, open.id)) fails e
        and e.kind is :forbidden
      expect member.send(Server.invitations.withdraw(adopt(member, [napping]), open.id)) fails e
        and e.kind is :not_found
    }
  })
}

test "nobody is invited as a second organizer, or as a 41st member" {
  play(() => {
    home = household([napping])
    expect invitation_for(home.ann, home.id, "Cy", :organizer) fails e and e.kind is :invalid
    for n in 4..=40 { _ = invitation_for(home.ann, home.id, "Guest {n}", :guest) }
    expect invitation_for(home.ann, home.id, "Cy", :guest) fails e
      and e.message.contains("room for 40")
  })
}

test "a link doesn't work while its organizer's account is disabled" {
  play(() => {
    (ann, ann_id) = invited("ann")
    code = invitation_for(ann, adopt(ann, [napping]), "Bo", :family).code
    signed_in("admin").send(Server.people.set_disabled(ann_id, true))
    expect joined("bo").send(Server.invitations.accept(code)) fails e and e.kind is :forbidden
  })
}

test "the screen doesn't refuse an invitation before it has seen the code" with test_tabs {
  play(() => {
    expect open_tab("/join").texts(css("h1")) == ["Looking for your invitation…"]
  })
}
