// Pressing again in a tab that was never told whether its earlier press had been saved.
import calls { Edit }
import test_tabs { BrowserTab, css }
import server/scenarios { move_clock, wait }
import ../share/act { Act }
import ../share/profile { Profile }
import ./account { joined, signed_in }
import ./activities
import ./diary
import ./helpers {
  bars, change_name, chewing, Home, id_in, invitation_for, look, napping, whole_diary,
}
import ./household
import ./invitations
import ./main { play }
import ./people { Person }
import ./pet_settings
import ./pets

with scenarios

const stopped = "so this one wasn't sent"
const saved_once = "That was the same as your earlier try, so it's been saved only once."

// For a minute, the server gets this tab's saves, but every reply to them is lost.
fn in_outage(tab: BrowserTab, press: fn()) {
  tab.set_network(:lost_reply(1_000))
  press()
  wait(1m)
  tab.set_network(:ok)
}

// A new press is carried out, or else stopped once. It's never taken for a repeat.
fn insist(tab: BrowserTab, press: fn()) {
  press()
  if tab.screen().contains(stopped) {
    wait(1s)
    press()
  }

  expect not tab.screen().contains(stopped) and not tab.screen().contains(saved_once)
}

fn pass(home: Home, time: Duration) {
  move_clock(time)
  _ = look(home.ann, home.id)
  wait(5s)
}

fn remove_gus(tab: BrowserTab) {
  tab.click("Change gus")
  tab.click("Remove")
  tab.click("Remove them")
}

test "someone who was removed in an outage, and has rejoined, can be removed again" with test_tabs {
  play(() => {
    home = helpers.household([napping])
    tab = home.ann.open_tab("/pets/{home.id}/household")
    in_outage(tab, () => remove_gus(tab))
    pass(home, 2h)
    code = invitation_for(home.ann, home.id, "Gus", :guest).code
    _ = home.gus.send(Server.invitations.accept(code))
    for_cy = invitation_for(home.ann, home.id, "Cy", :family)
    wait(5s)
    insist(tab, () => remove_gus(tab))
    expect home.gus.send(Server.diary.page(home.id, none)) fails e and e.kind is :not_found
    expect joined("cy").send(Server.invitations.accept(for_cy.code)) fails e
      and e.kind is :not_found
  })
}

// Each act in the diary, as in "9 ann meal".
fn acts(home: Home) -> List<Text> {
  whole_diary(home.gus, home.id)
    .flat_map(line => line.remarks.map(it => Text("{line.clock.hour} {it.name} {it.act.name}")))
}

test "a meal or praise that's given hours after an outage counts" with test_tabs {
  play(() => {
    home = helpers.household([napping])
    (anns, bos) = (home.ann.open_tab("/pets/{home.id}"), home.bo.open_tab("/pets/{home.id}"))
    in_outage(anns, () => anns.click("Feed"))
    in_outage(bos, () => bos.click("Praise"))
    pass(home, 2h)
    expect bars(home)[0].strength.morning == 60
    insist(bos, () => bos.click("Praise"))
    expect bars(home)[0].strength.morning == 100
    pass(home, 8h)
    expect anns.is_visible("Hunger 30%")
    insist(anns, () => anns.click("Feed"))
    expect anns.is_visible("Hunger 0%")
    expect acts(home) == ["9 ann meal", "9 bo praise", "11 bo praise", "19 ann meal"]
  })
}

test "a treat that's left again in the same hour as an outage is saved once" with test_tabs {
  play(() => {
    home = helpers.household([napping])
    tab = home.bo.open_tab("/pets/{home.id}")
    in_outage(tab, () => tab.click("Leave a treat"))
    wait(1m)
    tab.click("Leave a treat")
    expect tab.is_visible(saved_once) and look(home.bo, home.id).treats == 1
  })
}

test "a treat with another note is new, so it's stopped once and then saved" with test_tabs {
  play(() => {
    home = helpers.household([napping])
    tab = home.bo.open_tab("/pets/{home.id}")
    tab.type("Note", "one")
    in_outage(tab, () => tab.click("Leave a treat"))
    wait(1m)
    tab.type("Note", "two")
    tab.click("Leave a treat")
    expect tab.screen().contains(stopped) and tab.value("Note") == "two"
    expect look(home.bo, home.id).treats == 1
    wait(1s)
    tab.click("Leave a treat")
    expect tab.is_visible("2 treats in the jar")
    expect tab.texts(css(".remark")) == ["bo left a treat: “one”", "bo left a treat: “two”"]
  })
}

test "after a reload, the same treat is a second one" with test_tabs {
  play(() => {
    home = helpers.household([napping])
    tab = home.bo.open_tab("/pets/{home.id}")
    in_outage(tab, () => tab.click("Leave a treat"))
    wait(1m)
    tab.reload()
    tab.click("Leave a treat")
    expect tab.is_visible("2 treats in the jar")
  })
}

fn add_digging(tab: BrowserTab) {
  tab.type("Something new", "digging")
  tab.click("Add")
}

test "an activity that was added in an outage, and then removed, can be added again"
    with test_tabs {
  play(() => {
    home = helpers.household([napping])
    tab = home.ann.open_tab("/pets/{home.id}/settings")
    in_outage(tab, () => add_digging(tab))
    pass(home, 1h)
    tab.click("Remove digging")
    tab.click("Take it off")
    wait(1s)
    insist(tab, () => add_digging(tab))
    expect tab.texts(css(".list .name")) == ["Napping", "Digging"]
  })
}

table button(act: Act) -> Str {
  :praise   => "Praise"
  :scolding => "Scold"
  :meal     => "Feed"
  :treat    => "Leave a treat"
}

test "any act in a later hour is new, and its note stays if it's stopped" with test_tabs {
  set_time_limit(2m)
  act = Act.all[each(0..Act.all.size)]
  play(() => {
    home = helpers.household([napping])
    tab = home.bo.open_tab("/pets/{home.id}")
    tab.type("Note", "Good cat")
    in_outage(tab, () => tab.click(button(act)))
    pass(home, 7h)
    insist(tab, () => {
      expect tab.value("Note") == "Good cat"
      tab.click(button(act))
    })

    expect acts(home) == ["9 bo {act.name}", "16 bo {act.name}"]
  })
}

test "an act in a later hour is new even if the screen hasn't heard of that hour" with test_tabs {
  play(() => {
    home = helpers.household([napping])
    wait(58m)
    tab = home.bo.open_tab("/pets/{home.id}")
    in_outage(tab, () => tab.click("Leave a treat"))
    tab.set_network(:offline)
    wait(2m)
    tab.set_network(:lost_request(1_000), only: "/_calls/visits/visit")
    expect tab.is_visible("until 10:00 AM your time")
    tab.click("Leave a treat")
    tab.set_network(:ok)
    wait(1m)
    expect tab.screen().contains(stopped) and not tab.screen().contains(saved_once)
  })
}

// Every change that a press can make and that can be undone. Add a case for each new one.
type Change =
  | adopt
  | add_activity
  | rename_activity
  | untick
  | wake
  | move
  | rename_pet
  | invite
  | demote
  | hand_over
  | remove_person
  | leave
  | accept
  | rename_self
  | invite_account
  | promote_account
  | disable_account

// Opens the screen on which the change is made.
fn Change.open(self, home: Home) -> BrowserTab {
  match self {
    :adopt => home.bo.open_tab("/adopt")
    :add_activity | :rename_activity | :untick | :wake | :move | :rename_pet =>
      home.ann.open_tab("/pets/{home.id}/settings")
    :invite | :demote | :hand_over | :remove_person =>
      home.ann.open_tab("/pets/{home.id}/household")
    :leave => home.gus.open_tab("/pets/{home.id}/household")
    :accept => home.gus.open_tab("/join#{invitation_for(home.ann, home.id, "Gus", :guest).code}")
    :rename_self => home.bo.open_tab("/account")
    :invite_account | :promote_account | :disable_account => signed_in("admin").open_tab("/people")
  }
}

fn Change.fill_in(self, tab: BrowserTab) {
  match self {
    :adopt | :rename_pet => tab.type("Name", "Crumpet")
    :add_activity => tab.type("Something new", "digging")
    :rename_activity => {
      if not tab.is_visible("New name") { tab.click("Rename napping") }
      tab.type("New name", "dozing")
    }
    :move => tab.type("Time zone", "Asia/Tokyo")
    :invite => tab.type("Who is it for?", "Cy")
    :rename_self => tab.type("Your name in the diary", "Grandpa")
    :invite_account => {
      tab.type("Their name", "cy")
      tab.type("Their email", "cy@example.com")
    }
    else => {}
  }
}

fn Change.press(self, tab: BrowserTab) {
  clicks: List<Text> = match self {
    :adopt => ["Bring it home"]
    :add_activity => ["Add"]
    :rename_activity => [css("dialog button", text: "Save")]
    :untick => ["Allow napping at night"]
    :wake => ["Sleeps at night"]
    :move => ["Move house"]
    :rename_pet => ["Save"]
    :invite => ["Make a link"]
    :demote => ["Change bo", "Make a guest"]
    :hand_over => ["Change bo", "Make the organizer", "Hand over"]
    :remove_person => ["Change gus", "Remove", "Remove them"]
    :leave => ["Leave the household", "Leave"]
    :accept => [css("#accept")]
    :rename_self => ["Change name"]
    :invite_account => ["Invite"]
    :promote_account => ["Make bo@example.com staff"]
    :disable_account => ["Disable bo@example.com"]
  }

  for target in clicks { tab.click(target) }
}

fn account_of(name: Str) -> Person? {
  signed_in("admin").send(Server.people.list()).first_where(it => it.name == name)
}

fn Change.is_made(self, home: Home) -> Bool {
  pet = look(home.ann, home.id)
  match self {
    :adopt => home.bo.send(Server.pets.mine()).size == 2
    :add_activity => bars(home).any(bar => bar.activity.name == "digging")
    :rename_activity => bars(home)[0].activity.name == "dozing"
    :untick => not bars(home)[0].ticks.night
    :wake => not pet.sleeps_at_night
    :move => pet.zone == "Asia/Tokyo"
    :rename_pet => pet.profile.name == "Crumpet"
    :invite => home.ann.send(Server.invitations.list(home.id)).size == 1
    :demote => look(home.bo, home.id).standing is :guest
    :hand_over => pet.standing is :family
    :remove_person | :leave => pet.household_size == 2
    :accept => pet.household_size == 3
    :rename_self => home.bo.send(Server.account.my_name()) == "Grandpa"
    :invite_account => account_of("cy") is not none
    :promote_account => account_of("bo")?.role == :staff
    :disable_account => account_of("bo")?.is_disabled == true
  }
}

// This is done on another device.
fn Change.undo(self, home: Home) {
  (ann, id, admin) = (home.ann, home.id, signed_in("admin"))
  match self {
    :adopt => {
      crumpet = home.bo.send(Server.pets.mine())[1]
      home.bo.send(Server.pet_settings.delete(crumpet.id, "Crumpet"))
    }
    :add_activity => ann.send(Server.activities.remove(id, 2, "digging"))
    :rename_activity => ann.send(Server.activities.rename(id, 0, "dozing", "napping"))
    :untick => ann.send(Server.activities.set_tick(id, 0, :night, true))
    :wake => ann.send(Server.pet_settings.set_sleep(id, true))
    :move => ann.send(Server.pet_settings.set_zone(id, "UTC"))
    :rename_pet => {
      change = Edit.of(look(ann, id).profile, Profile { name: "Biscuit" })
      _ = ann.send(Server.pet_settings.update(id, change))
    }
    :invite =>
      ann.send(Server.invitations.withdraw(id, ann.send(Server.invitations.list(id))[0].id))
    :demote => ann.send(Server.household.set_standing(id, id_in(home, "bo"), :family))
    :hand_over => home.bo.send(Server.household.set_standing(id, id_in(home, "ann"), :organizer))
    :remove_person | :leave =>
      _ = home.gus.send(Server.invitations.accept(invitation_for(ann, id, "Gus", :guest).code))
    :accept => home.gus.send(Server.household.leave(id))
    :rename_self => change_name(home.bo, "bo")
    :invite_account => admin.send(Server.people.withdraw((account_of("cy") else never).id))
    :promote_account =>
      admin.send(Server.people.set_role((account_of("bo") else never).id, :member))
    :disable_account =>
      admin.send(Server.people.set_disabled((account_of("bo") else never).id, false))
  }
}

test "any change that has been undone since an outage can be made again" with test_tabs {
  set_time_limit(5m)
  change = Change.all[each(0..Change.all.size)]
  play(() => {
    home = helpers.household([napping, chewing])
    tab = change.open(home)
    change.fill_in(tab)
    in_outage(tab, () => change.press(tab))
    expect change.is_made(home)
    change.undo(home)
    expect not change.is_made(home)

    // Coming back to the tab brings any screen up to date.
    tab.hide()
    wait(1m)
    tab.show()
    wait(5s)
    change.fill_in(tab)
    insist(tab, () => change.press(tab))
    expect change.is_made(home)
  })
}

type Meanwhile = nothing | press_in_outage | press_offline

test "a true repeat of a change is saved once, even if the outage goes on" with test_tabs {
  set_time_limit(2m)
  change = each(Change.adopt, Change.add_activity, Change.invite)
  meanwhile = Meanwhile.all[each(0..Meanwhile.all.size)]
  play(() => {
    home = helpers.household([napping, chewing])
    tab = change.open(home)
    change.fill_in(tab)
    in_outage(tab, () => change.press(tab))
    if meanwhile is :press_in_outage { in_outage(tab, () => change.press(tab)) }
    if meanwhile is :press_offline {
      tab.set_network(:offline)
      change.press(tab)
      wait(1m)
      tab.set_network(:ok)
    }

    change.press(tab)
    expect change.is_made(home) and bars(home).size <= 3
    expect change is :add_activity or tab.is_visible(saved_once)
  })
}

test "a link that was withdrawn is made again, even beside an older one like it" with test_tabs {
  play(() => {
    home = helpers.household([napping])
    _ = invitation_for(home.ann, home.id, "Cy", :family)
    tab = Change.invite.open(home)
    Change.invite.fill_in(tab)
    in_outage(tab, () => tab.click("Make a link"))
    newer = home.ann.send(Server.invitations.list(home.id))[1]
    home.ann.send(Server.invitations.withdraw(home.id, newer.id))
    insist(tab, () => tab.click("Make a link"))
    expect home.ann.send(Server.invitations.list(home.id)).size == 2
  })
}

test "a press whose earlier try never arrived is carried out at once" with test_tabs {
  play(() => {
    home = helpers.household([napping])
    tab = home.ann.open_tab("/pets/{home.id}/settings")
    tab.set_network(:lost_request(1_000))
    add_digging(tab)
    wait(1m)
    tab.set_network(:ok)
    tab.click("Add")
    expect tab.texts(css(".list .name")) == ["Napping", "Digging"]
  })
}
