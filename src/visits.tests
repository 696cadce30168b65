import test_tabs { css, role }
import server/scenarios { move_clock, wait }
import ../share/day { all_day }
import ./account { joined, signed_in }
import ./activities
import ./helpers {
  adopt, care_for, chewing, household, is_hourly, let_in, look, napping, typed, whole_diary,
}
import ./main { play }
import ./pets { Overview }

with scenarios

test "a visit works out the hours since the last one" {
  play(() => {
    ann = joined("ann")
    id = adopt(ann, [napping])
    wait(5h)
    expect ann.send(Server.pets.overview(id)).hours_behind == 5
    pet = look(ann, id)
    expect pet.hours_behind == 0 and pet.hunger == 45
    expect "{pet.until}" == "2027-03-01T15:00:00.000Z"
  })
}

test "an absence of 100 days is worked out in two visits" {
  play(() => {
    id = adopt(joined("ann"), [napping])
    scenarios.kill()
    wait(24h * 100)
    scenarios.start([])
    ann = signed_in("ann")
    expect look(ann, id).hours_behind == 240
    expect look(ann, id).hours_behind == 0
  })
}

test "the page catches up when it opens, and again as each hour begins" with test_tabs {
  play(() => {
    ann = joined("ann")
    id = adopt(ann, [chewing], "Asia/Dubai")
    wait(6h + 59m)  // It's 19:59 in Dubai.
    tab = ann.open_tab("/pets/{id}")
    expect tab.texts(css("h1")) == ["Biscuit is chewing slippers"]
    expect tab.is_visible("until 4:00 PM your time")
    expect tab.is_visible("Peckish") and tab.is_visible("Hunger 48%")
    expect tab.count(css(".room [data-pose=mischief]")) == 1
    expect tab.count(css(".morsel")) == 3 and tab.count(css(".room.night")) == 0

    expect tab.has_text(css("body"), "You were away for 6 hours")
    wait(65s)
    expect not tab.has_text(css("body"), "You were away")
    expect tab.is_visible("until 5:00 PM your time")
    expect tab.is_visible("Hungry") and tab.is_visible("Hunger 51%")
    expect tab.count(css(".morsel")) == 1 and tab.count(css(".room.night")) == 1
  })
}

test "on a phone, Home and Household can be pressed while the welcome shows" with test_tabs {
  play(() => {
    home = household([napping])
    wait(15h)
    tab = home.bo.open_tab("/")
    tab.resize(390, 800)
    tab.visit("/pets/{home.id}")
    for (link, path) in [("Household", "/household"), ("Home", "")] {
      expect tab.has_text(css(".toast"), "You were away for 15 hours")
      box = tab.bounding_box(role(:link, link))
      expect box.y + box.height <= 800.0 and not box.overlaps(tab.bounding_box(css(".toast")))
      tab.click(link)
      expect tab.address() == "/pets/{home.id}{path}"
    }
  })
}

test "a stranger can't visit, and nor can the site's admin" with test_tabs {
  play(() => {
    id = adopt(joined("ann"), [napping])
    for stranger in [joined("mal"), signed_in("admin")] {
      expect stranger.send(Server.visits.visit(id)) fails e and e.kind is :not_found
      tab = stranger.open_tab("/pets/{id}")
      expect tab.texts(css("h1")) == ["This pet isn't here, or you aren't in its household."]
    }
  })
}

test "each person is told what they've missed, even if someone else has visited since"
    with test_tabs {
  play(() => {
    home = household([napping])
    wait(3h)
    expect home.gus.send(Server.visits.visit(home.id)) == Absence { hours: 3, hours_of_mischief: 0 }
    home.ann.send(Server.activities.add(home.id, typed(chewing), all_day))
    home.ann.send(Server.activities.remove(home.id, 0, "napping"))
    wait(2h)
    expect home.gus.send(Server.visits.visit(home.id)) == Absence { hours: 2, hours_of_mischief: 2 }

    tab = home.bo.open_tab("/")
    expect tab.is_visible("5 hours to catch up on")
    tab.click("Visit Biscuit")
    expect tab.is_visible("You were away for 5 hours, and Biscuit spent 2 of them on mischief.")
    tab.click("The Household Pet")
    expect tab.is_visible("You're up to date")
  })
}

test "the page works through a whole year's absence by itself" with test_tabs {
  set_time_limit(2m)
  play(() => {
    id = adopt(joined("ann"), [napping])
    scenarios.kill()
    wait(24h * 365)
    scenarios.start([])
    tab = signed_in("ann").open_tab("/pets/{id}")
    expect tab.is_visible("What has Biscuit been up to?")
      and not tab.is_visible(role(:button, "Praise"))
    wait(5s)
    expect tab.is_visible("You were away for 8,760 hours, and Biscuit was as good as gold.")
    expect tab.is_visible("Hunger 100%") and tab.is_visible(role(:button, "Praise"))
  })
}

// The steps go back by an hour, to before the adoption, and to the day before that.
test "if the clock is set back, the pet stays in its latest hour until the clock passes it" {
  (step, restarts) = (each(1h, 7h, 30h), each(false, true))
  play(() => {
    ann = joined("ann")
    id = adopt(ann, [napping, chewing])
    wait(5h)
    (pet, earlier) = (look(ann, id), whole_diary(ann, id))
    move_clock(-step)
    if restarts {
      scenarios.kill()
      scenarios.start([])
    }

    for forward in [0s, step + 58m] {
      move_clock(forward)
      expect Overview { ..look(ann, id), is_dark: false } == pet
      expect whole_diary(ann, id) == earlier
      expect ann.send(Server.visits.visit(id)) == Absence { hours: 0, hours_of_mischief: 0 }
      expect ann.send(Server.pets.mine())[0].hours_unseen == 0
    }

    wait(2m)
    later = whole_diary(ann, id)
    expect later.size == 7 and later[..6] == earlier and is_hourly(later)
  })
}

test "while the clock is behind, acts count for the pet's latest hour, and nobody gets a second say" {
  play(() => {
    home = household([napping])
    wait(3h)
    care_for(home.ann, home.id, :praise)
    move_clock(-2h)
    expect care_for(home.ann, home.id, :praise) fails e
      and e.message == "You've had your say for this hour."
    care_for(home.bo, home.id, :praise)
    care_for(home.bo, home.id, :meal)

    wait(3h)
    lines = whole_diary(home.gus, home.id)
    expect lines.map(line => Int(line.remarks.size)) == [0, 0, 0, 3, 0]
    expect lines.map(line => Int(line.hunger)) == [30, 33, 36, 39, 3]
    expect lines.map(line => line.encouraged_by.join(",")) == ["", "", "", "", "ann,bo"]
  })
}

test "someone who joins while the clock is behind hasn't missed anything" {
  play(() => {
    ann = joined("ann")
    id = adopt(ann, [napping])
    wait(5h)
    _ = look(ann, id)
    move_clock(-3h)
    bo = let_in(ann, id, "bo", :family)
    expect bo.send(Server.visits.visit(id)) == Absence { hours: 0, hours_of_mischief: 0 }
  })
}
