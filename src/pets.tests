import test_tabs { css, open_tab }
import server/scenarios
import ./account { join_by_form, joined }
import ./helpers { adopt, biscuit, look, napping }
import ./main { play }

with scenarios

test "whoever adopts a pet is its organizer, and nobody else sees it" with test_tabs {
  play(() => {
    (ann, bo) = (joined("ann"), joined("bo"))
    _ = ann.send(Server.pets.adopt(Adoption {
      ..biscuit([napping]),
      profile: Profile { name: " Biscuit " },
    }))

    expect ann.send(Server.pets.mine())[0].profile.name == "Biscuit"
    tab = ann.open_tab("/")
    expect tab.texts(css(".pet-card h2")) == ["Biscuit"] and tab.is_visible("Organizer")
    expect bo.send(Server.pets.mine()).is_empty()
  })
}

test "an eleventh pet is refused" {
  play(() => {
    ann = joined("ann")
    adoption = Server.pets.adopt(biscuit([napping]))
    for _ in 0..10 { _ = ann.send(adoption) }
    expect ann.send(adoption) fails e and e.message.starts_with("You already organize 10 pets")
  })
}

test "a pet needs from 1 to 24 different things to do" {
  play(() => {
    ann = joined("ann")
    expect adopt(ann, []) fails e and e.message == "List at least one thing that it can do."
    expect adopt(ann, [napping, Activity { name: "Napping " }]) fails e
      and e.message == "“Napping” is already on the list."
    tricks = List.filled_by(25, n => Activity { name: "trick {n}" })
    expect adopt(ann, tricks) fails e and e.message == "A pet can only remember 24 things to do."
    _ = adopt(ann, tricks[..24])
  })
}

test "a pet lives in its organizer's time zone, or in UTC if that isn't known" {
  play(() => {
    ann = joined("ann")
    expect look(ann, adopt(ann, [napping], "Asia/Tokyo")).zone == "Asia/Tokyo"
    expect look(ann, adopt(ann, [napping], "Mars/Olympus")).zone == "UTC"
  })
}

test "a sign-out clears every tab" with test_tabs {
  play(() => {
    tab = open_tab("/")
    join_by_form(tab, "ann")
    expect tab.is_visible("Your pets")
    other = open_tab("/")
    other.click("Account")
    other.click("Sign out")
    expect tab.is_visible("Sign in") and not tab.is_visible("Your pets")
  })
}
