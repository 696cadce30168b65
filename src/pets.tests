import test_tabs { css, open_tab }
import server/scenarios { wait }
import ./account { join_by_form, joined }
import ./helpers { adopt, biscuit, care_for, let_in, look, napping, only_pet, open_abroad }
import ./main { play }

with scenarios

test "whoever adopts a pet is its organizer, and nobody else sees it" with test_tabs {
  play(() => {
    (ann, bo) = (joined("ann"), joined("bo"))
    _ = ann.send(Server.pets.adopt(Adoption {
      ..biscuit([napping]),
      profile: Profile { name: " Biscuit " },
    }))

    expect ann.send(Server.pets.mine())[0].profile.name == "Biscuit"
    tab = ann.open_tab("/")
    expect tab.texts(css(".pet-card h2")) == ["Biscuit"] and tab.is_visible("Organizer")
    expect bo.send(Server.pets.mine()).is_empty()
  })
}

test "an eleventh pet is refused" {
  play(() => {
    ann = joined("ann")
    adoption = Server.pets.adopt(biscuit([napping]))
    for _ in 0..10 { _ = ann.send(adoption) }
    expect ann.send(adoption) fails e and e.message.starts_with("You already organize 10 pets")
  })
}

test "a pet lives in its organizer's time zone, or in UTC if that isn't known" {
  play(() => {
    ann = joined("ann")
    expect look(ann, adopt(ann, [napping], "Asia/Tokyo")).zone == "Asia/Tokyo"
    expect look(ann, adopt(ann, [napping], "Mars/Olympus")).zone == "UTC"
  })
}

test "a sign-out clears every tab" with test_tabs {
  play(() => {
    tab = open_tab("/")
    join_by_form(tab, "ann")
    expect tab.is_visible("Your pets")
    other = open_tab("/")
    other.click("Account")
    other.click("Sign out")
    expect tab.is_visible("Sign in") and not tab.is_visible("Your pets")
  })
}

test "someone adopts a pet with the form, and is told of a mistake first" with test_tabs {
  play(() => {
    ann = joined("ann")
    tab = open_abroad("ann", "Asia/Tokyo", "/")
    tab.click("Adopt a pet")
    tab.type("Name", "Ember")
    tab.click("Dragon")
    tab.click("Mint")
    for number in reverse 2..=6 { tab.click("Remove activity {number}") }
    tab.click("Add another")
    tab.type("Activity 2", "napping")
    tab.click("Bring it home")
    expect tab.is_visible("“napping” is already on the list.")

    tab.type("Activity 2", "singeing curtains")
    tab.type("Kind of activity 2", "Mischief")
    tab.click("Remove activity 1")
    tab.click("Bring it home")
    pet = look(ann, only_pet(ann))
    expect tab.address() == "/pets/{pet.id}" and pet.zone == "Asia/Tokyo"
    expect pet.profile == Profile { name: "Ember", species: :dragon, coat: :mint }
    expect pet.activity == Activity { name: "singeing curtains", kind: :mischief }
    tab.visit("/")
    expect tab.count(css(".pet-card .coat-mint[data-species=dragon]")) == 1
  })
}

test "a new organizer is prompted to invite people, until someone joins" with test_tabs {
  play(() => {
    ann = joined("ann")
    id = adopt(ann, [napping])
    expect ann.open_tab("/pets/{id}").is_visible("Invite your family")
    _ = let_in(ann, id, "bo", :family)
    expect not ann.open_tab("/pets/{id}").is_visible("Invite your family")
  })
}

test "on each screen, whatever has a tooltip is in a button or a tab stop that has one"
    with test_tabs {
  play(() => {
    ann = joined("ann")
    id = adopt(ann, [napping])
    care_for(let_in(ann, id, "bo", :family), id, :praise)
    tab = ann.open_tab("/")
    for address in screens_for(id) {
      tab.visit(address)
      reached = `button[data-tip], button [data-tip], [tabindex="0"][data-tip], [tabindex="0"][data-tip] [data-tip]`
      expect tab.count(css("[data-tip]")) == tab.count(css(reached))
    }
  })
}

fn screens_for(id: Str) -> List<Text> {
  ["/", "/adopt", "/pets/{id}", "/pets/{id}/household", "/pets/{id}/settings"]
}

test "each screen fits a phone, even with the longest names" with test_tabs {
  set_time_limit(3m)
  play(() => {
    ann = joined("w".repeat(50))
    profile = Profile { name: "W".repeat(30) }
    id = ann.send(Server.pets.adopt(Adoption {
      ..biscuit([Activity { name: "w".repeat(50) }]),
      profile,
    }))

    care_for(ann, id, :praise, "w".repeat(140))
    tab = ann.open_tab("/")
    tab.resize(360, 740)
    for address in screens_for(id) {
      tab.visit(address)
      expect not tab.overflows_horizontally(css("html"))
    }
  })
}

// The navigation is at the foot of a window that's up to 768 wide, and at the top of a wider one.
test "no toast or notice covers the navigation, whatever the window's size" with test_tabs {
  set_time_limit(3m)
  message = each(".toast", "#notices")
  play(() => {
    ann = joined("ann")
    tab = ann.open_tab("/pets/{adopt(ann, [napping])}")
    if message == "#notices" {
      tab.set_network(:offline)
      wait(40s)
    } else {
      for act in ["Praise", "Feed", "Leave a treat"] { tab.click(act) }
    }

    for (width, height) in [
      (320, 568), (390, 800), (740, 360), (768, 1024), (769, 1024), (1280, 800),
    ] {
      tab.resize(width, height)
      (navigation, boxes) = (tab.bounding_box(css("nav")), tab.bounding_boxes(css(message)))
      expect not boxes.is_empty() and not boxes.any(box => box.overlaps(navigation))
    }
  })
}
