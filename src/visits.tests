import test_tabs { css }
import server/scenarios { wait }
import ./account { joined, signed_in }
import ./helpers { adopt, chewing, look, napping }
import ./main { play }
import ./pets

with scenarios

test "a visit works out the hours since the last one" {
  play(() => {
    ann = joined("ann")
    id = adopt(ann, [napping])
    wait(5h)
    expect ann.send(Server.pets.overview(id)).hours_behind == 5
    pet = look(ann, id)
    expect pet.hours_behind == 0 and pet.hunger == 45
    expect "{pet.until}" == "2027-03-01T15:00:00.000Z"
  })
}

test "an absence of 100 days is worked out in two visits" {
  play(() => {
    id = adopt(joined("ann"), [napping])
    scenarios.kill()
    wait(24h * 100)
    scenarios.start([])
    ann = signed_in("ann")
    expect look(ann, id).hours_behind == 240
    expect look(ann, id).hours_behind == 0
  })
}

test "the page catches up when it opens, and again as each hour begins" with test_tabs {
  play(() => {
    ann = joined("ann")
    id = adopt(ann, [chewing], "Asia/Dubai")
    wait(6h + 59m)  // It's 19:59 in Dubai.
    tab = ann.open_tab("/pets/{id}")
    expect tab.texts(css("h1")) == ["Biscuit is chewing slippers"]
    expect tab.is_visible("until 4:00 PM your time")
    expect tab.is_visible("Peckish") and tab.is_visible("Hunger 48%")
    expect tab.count(css(".room [data-pose=mischief]")) == 1
    expect tab.count(css(".morsel")) == 3 and tab.count(css(".room.night")) == 0

    wait(70s)
    expect tab.is_visible("until 5:00 PM your time")
    expect tab.is_visible("Hungry") and tab.is_visible("Hunger 51%")
    expect tab.count(css(".morsel")) == 1 and tab.count(css(".room.night")) == 1
  })
}

test "a stranger can't visit, and nor can the site's admin" with test_tabs {
  play(() => {
    id = adopt(joined("ann"), [napping])
    for stranger in [joined("mal"), signed_in("admin")] {
      expect stranger.send(Server.visits.visit(id)) fails e and e.kind is :not_found
      tab = stranger.open_tab("/pets/{id}")
      expect tab.texts(css("h1")) == ["This pet isn't here, or you aren't in its household."]
    }
  })
}
