// Pressing again in a tab that was never told whether its earlier press had been saved.
import test_tabs { BrowserTab, css }
import server/scenarios { move_clock, wait }
import ./account { joined }
import ./activities
import ./diary { whole_diary }
import ./helpers { Home, household, invitation_for, look, napping }
import ./invitations
import ./main { play }

with scenarios

const stopped = "Your earlier try was saved, so this one wasn't sent. Please check."
const saved_once = "That was the same as your earlier try, so it's been saved only once."

// For a minute, the server gets this tab's saves, but every reply to them is lost.
fn in_outage(tab: BrowserTab, press: fn()) {
  tab.set_network(:lost_reply(1_000))
  press()
  wait(1m)
  tab.set_network(:ok)
}

// A new press is carried out, or else stopped once. It's never taken for a repeat.
fn insist(tab: BrowserTab, press: fn()) {
  press()
  if tab.screen().contains(stopped) {
    wait(1s)
    press()
  }

  expect not tab.screen().contains(stopped) and not tab.screen().contains(saved_once)
}

fn pass(home: Home, time: Duration) {
  move_clock(time)
  _ = look(home.ann, home.id)
  wait(5s)
}

fn remove_gus(tab: BrowserTab) {
  tab.click("Change gus")
  tab.click("Remove")
  tab.click("Remove them")
}

test "someone who was removed in an outage, and has rejoined, can be removed again" with test_tabs {
  play(() => {
    home = household([napping])
    tab = home.ann.open_tab("/pets/{home.id}/household")
    in_outage(tab, () => remove_gus(tab))
    pass(home, 2h)
    code = invitation_for(home.ann, home.id, "Gus", :guest).code
    _ = home.gus.send(Server.invitations.accept(code))
    for_cy = invitation_for(home.ann, home.id, "Cy", :family)
    wait(5s)
    insist(tab, () => remove_gus(tab))
    expect home.gus.send(Server.diary.page(home.id, none)) fails e and e.kind is :not_found
    expect joined("cy").send(Server.invitations.accept(for_cy.code)) fails e
      and e.kind is :not_found
  })
}

// Each act in the diary, as in "9 ann meal".
fn acts(home: Home) -> List<Text> {
  whole_diary(home.gus, home.id)
    .flat_map(line => line.remarks.map(it => Text("{line.clock.hour} {it.name} {it.act.name}")))
}

test "a meal or praise that's given hours after an outage counts" with test_tabs {
  play(() => {
    home = household([napping])
    (anns, bos) = (home.ann.open_tab("/pets/{home.id}"), home.bo.open_tab("/pets/{home.id}"))
    in_outage(anns, () => anns.click("Feed"))
    in_outage(bos, () => bos.click("Praise"))
    pass(home, 2h)
    expect home.gus.send(Server.activities.habits(home.id))[0].strength.morning == 60
    insist(bos, () => bos.click("Praise"))
    expect home.gus.send(Server.activities.habits(home.id))[0].strength.morning == 100
    pass(home, 8h)
    expect anns.is_visible("Hunger 30%")
    insist(anns, () => anns.click("Feed"))
    expect anns.is_visible("Hunger 0%")
    expect acts(home) == ["9 ann meal", "9 bo praise", "11 bo praise", "19 ann meal"]
  })
}

test "a treat that's left again in the same hour as an outage is saved once" with test_tabs {
  play(() => {
    home = household([napping])
    tab = home.bo.open_tab("/pets/{home.id}")
    in_outage(tab, () => tab.click("Leave a treat"))
    wait(1m)
    tab.click("Leave a treat")
    expect tab.is_visible(saved_once) and look(home.bo, home.id).treats == 1
  })
}

fn add_digging(tab: BrowserTab) {
  tab.type("Something new", "digging")
  tab.click("Add")
}

test "an activity that was added in an outage, and then removed, can be added again"
    with test_tabs {
  play(() => {
    home = household([napping])
    tab = home.ann.open_tab("/pets/{home.id}/settings")
    in_outage(tab, () => add_digging(tab))
    pass(home, 1h)
    tab.click("Remove digging")
    tab.click("Take it off")
    wait(1s)
    insist(tab, () => add_digging(tab))
    expect tab.texts(css(".list .name")) == ["Napping", "Digging"]
  })
}
