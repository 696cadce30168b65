// Agreeing to a question that has been left open while things changed elsewhere.
import calls { Edit }
import test_tabs { BrowserTab, css }
import server/scenarios { TestClient, wait }
import ../share/activity { TypedActivity }
import ../share/day { all_day }
import ../share/profile { Profile }
import ./account { joined }
import ./activities
import ./chart { HabitBar }
import ./helpers {
  ball_id, bars, biscuit, biscuit_with_routine, care_for, change_name, chasing, Home, household_of,
  invitation_for, listed_names, look, napping,
}
import ./household
import ./invitations
import ./main { play }
import ./pet_settings
import ./pets

with scenarios

fn says(tab: BrowserTab, words: Str) -> Bool { tab.screen().contains(words) }

test "an activity that has been renamed since the question isn't removed" with test_tabs {
  play(() => {
    home = household_of(biscuit_with_routine())
    care_for(home.bo, home.id, :praise)
    tab = home.ann.open_tab("/pets/{home.id}/settings")
    tab.click("Remove chasing a ball")
    home.ann.send(Server.activities.rename(home.id, ball_id, "chasing a ball", "fetching sticks"))
    home.ann.send(Server.activities.add(home.id, TypedActivity { name: "chasing a ball" }, all_day))
    wait(5s)
    tab.click("Take it off")
    expect listed_names(home)
      == ["napping", "fetching sticks", "chewing slippers", "chasing a ball"]
    expect bars(home)[ball_id].strength.morning == 60
    expect says(tab, "Nothing was removed. Another screen has renamed it “fetching sticks”.")

    wait(1s)
    tab.click("Remove fetching sticks")
    tab.click("Take it off")
    expect listed_names(home) == ["napping", "chewing slippers", "chasing a ball"]
  })
}

table Wording | text: Str {
  ball        | "chasing a ball"
  loud_ball   | "Chasing a ball"
  sticks      | "fetching sticks"
}

// What Ann might do elsewhere. Each is about the activity in the question, unless it adds one.
type ListChange = rename(Wording) | add(Wording) | untick | remove
type ListChanges = List<ListChange> where it.size <= 4

fn ball_bar(home: Home) -> HabitBar? { bars(home).first_where(bar => bar.id == ball_id) }

// It may be refused.
fn ListChange.make(self, home: Home) {
  name = Text(ball_bar(home)?.activity.name else "")
  _ = home.ann.post_call(match self {
    :rename(wording) => Server.activities.rename(home.id, ball_id, name, wording.text)
    :add(wording) => Server.activities.add(home.id, TypedActivity { name: wording.text }, all_day)
    :untick => Server.activities.set_tick(home.id, ball_id, :night, false)
    :remove => Server.activities.remove(home.id, ball_id, name)
  })
}

// The screen hears of the changes before she answers, unless it's offline until then.
fn meanwhile(tab: BrowserTab, is_heard: Bool, make_changes: fn()) {
  if not is_heard { tab.set_network(:offline) }
  make_changes()
  wait(5s)
}

// Returns false if the page has already taken the question back.
fn agree(tab: BrowserTab, button: Str) -> Bool {
  is_asking = tab.is_visible(button)
  if is_asking { tab.click(button) }
  tab.set_network(:ok)
  wait(10s)
  is_asking
}

test "whatever happens meanwhile, only the activity that was named goes, or else she's told why" (
  changes: ListChanges,
  is_heard: Bool,
) with test_tabs {
  set_time_limit(5m)
  play(() => {
    home = household_of(biscuit([napping, chasing]))
    tab = home.ann.open_tab("/pets/{home.id}/settings")
    tab.click("Remove chasing a ball")
    meanwhile(tab, is_heard, () => for change in changes { change.make(home) })
    (was, name) = (listed_names(home), ball_bar(home)?.activity.name)
    is_asked = agree(tab, "Take it off")
    if name == "chasing a ball" {
      expect listed_names(home) == was.filter(it => it != "chasing a ball")
    } else {
      expect listed_names(home) == was
      expect if name is some(present) {
        says(tab, "renamed it “{present}”.")
      } else {
        says(tab, if is_asked { "no longer on the list" } else { "before you could answer" })
      }
    }
  })
}

test "a pet is only deleted under the name that the question gave" with test_tabs {
  (name, is_heard) = (each("Biscuit", "Rex"), each(true, false))
  play(() => {
    home = household_of(biscuit([napping]))
    tab = home.ann.open_tab("/pets/{home.id}/settings")
    tab.click("Delete this pet")
    change = Edit.of(look(home.ann, home.id).profile, Profile { name, coat: :mint })
    meanwhile(tab, is_heard, () => _ = home.ann.send(Server.pet_settings.update(home.id, change)))
    expect agree(tab, "Delete")
    expect home.ann.send(Server.pets.mine()).is_empty() == (name == "Biscuit")
    expect says(tab, "Nothing was deleted. Another screen has renamed it “Rex”.") == (name == "Rex")
  })
}

fn ask_about_gus(home: Home) -> BrowserTab {
  tab = home.ann.open_tab("/pets/{home.id}/household")
  tab.click("Change gus")
  tab.click("Remove")
  tab
}

fn is_in(person: TestClient) -> Bool { not person.send(Server.pets.mine()).is_empty() }

fn works(home: Home, code: Str) -> Bool {
  home.bo.post_call(Server.invitations.greeting(code)).status() == 200
}

test "a link that was made since the question is only withdrawn once she has been asked again"
    with test_tabs {
  play(() => {
    home = household_of(biscuit([napping]))
    tab = ask_about_gus(home)
    for_cy = invitation_for(home.ann, home.id, "Cy", :family)
    wait(10s)
    expect not says(tab, "will be withdrawn")
    tab.click("Remove them")
    expect is_in(home.gus) and works(home, for_cy.code)
    expect says(tab, "To keep them out, 1 invitation will be withdrawn.")
    expect tab.screen().lines().count(line => line.contains("haven't been removed yet")) == 1
    wait(1s)
    tab.click("Remove them")
    expect not is_in(home.gus) and not works(home, for_cy.code)
  })
}

test "if he has left since the question, she's told that the link still works" with test_tabs {
  play(() => {
    home = household_of(biscuit([napping]))
    for_cy = invitation_for(home.ann, home.id, "Cy", :family)
    tab = ask_about_gus(home)
    home.gus.send(Server.household.leave(home.id))
    wait(10s)
    tab.click("Remove them")
    expect says(tab, "They had already left, so nothing was withdrawn. 1 invitation still works.")
    expect joined("cy").send(Server.invitations.accept(for_cy.code)) == home.id
  })
}

test "a change of name since the question doesn't save him from removal" with test_tabs {
  play(() => {
    home = household_of(biscuit([napping]))
    care_for(home.gus, home.id, :treat)
    tab = ask_about_gus(home)
    change_name(home.gus, "Augustus")
    wait(5s)
    tab.click("Remove them")
    expect not is_in(home.gus)
    tab.click("Home")
    expect tab.texts(css(".remark")) == ["Augustus left a treat"]
  })
}

type HouseholdChange = invite | withdraw | gus_leaves | gus_accepts
type HouseholdChanges = List<HouseholdChange> where it.size <= 4
type LinkCount = Int where 0 <= it <= 2

fn links(home: Home) -> List<Text> {
  home.ann.send(Server.invitations.list(home.id)).map(it => it.code)
}

// It may be refused.
fn HouseholdChange.make(self, home: Home) {
  oldest = home.ann.send(Server.invitations.list(home.id)).first()
  _ = match self {
    :invite => home.ann.post_call(Server.invitations.invite(home.id, "Cy", :family))
    :withdraw => home.ann.post_call(Server.invitations.withdraw(home.id, oldest?.id else ""))
    :gus_leaves => home.gus.post_call(Server.household.leave(home.id))
    :gus_accepts => home.gus.post_call(Server.invitations.accept(oldest?.code else ""))
  }
}

table links_left(count: Int) -> Text {
  0    => "No invitations still work."
  1    => "1 invitation still works."
  else => "{count} invitations still work."
}

test "whatever happens meanwhile, a removal only withdraws links that its question counted" (
  at_first: LinkCount,
  changes: HouseholdChanges,
  is_heard: Bool,
) with test_tabs {
  set_time_limit(5m)
  play(() => {
    home = household_of(biscuit([napping]))
    for _ in 0..at_first { HouseholdChange.invite.make(home) }
    (counted, tab) = (links(home), ask_about_gus(home))
    meanwhile(tab, is_heard, () => for change in changes { change.make(home) })
    (working, was_in) = (links(home), is_in(home.gus))
    expect agree(tab, "Remove them")
    if not was_in {
      expect links(home) == working and says(tab, "already left")
      expect says(tab, links_left(working.size))
      return
    }

    if working.any(code => not counted.has(code)) {
      expect is_in(home.gus) and links(home) == working
      expect says(tab, ", {working.size.with_noun("invitation", "invitations")} will be withdrawn")
      expect agree(tab, "Remove them")
    }

    expect not is_in(home.gus) and not working.any(code => works(home, code))
  })
}
