import test_tabs { BrowserTab, css }
import server/scenarios { anonymous, becomes_true, kill, move_clock, start, TestClient, wait }
import ../share/day { all_day }
import ./account { joined, signed_in }
import ./activities
import ./helpers { adopt, bars, care_for, chewing, Home, household, look, napping, race, typed }
import ./main { play }

with scenarios

test "a family member feeds and praises, and is told why they can't again" with test_tabs {
  play(() => {
    home = household([napping])
    (tab, watcher) = (home.bo.open_tab("/pets/{home.id}"), home.ann.open_tab("/pets/{home.id}"))
    expect tab.texts(css(".acts button")) == ["Praise", "Scold", "Feed", "Leave a treat"]
    tab.click("Feed")
    expect tab.is_visible("Hunger 0%") and tab.is_disabled("Feed")
    wait(1s)
    tab.type("Note", "z".repeat(141))
    tab.click("Praise")
    expect tab.is_visible("Keep the note to 140 characters.")
    tab.type("Note", "Sleep well")
    tab.press("enter")
    expect not tab.is_disabled("Praise")
    tab.click("Praise")
    expect tab.is_visible("Biscuit is now keener on napping.") and tab.value("Note") == ""
    expect tab.is_disabled("Praise") and tab.is_disabled("Scold")
    expect tab.texts(css(".obstacles small"))
      == ["You've had your say for this hour.", "Biscuit is too full for a meal."]
    expect becomes_true(3s, () => watcher.is_disabled("Feed")) and not watcher.is_disabled("Praise")
  })
}

test "a guest can only leave treats, which wait in the jar" with test_tabs {
  play(() => {
    home = household([napping])
    for act in [Act.praise, Act.scolding, Act.meal] {
      expect care_for(home.gus, home.id, act) fails e
        and e.message == "Guests can only leave treats."
    }

    tab = home.gus.open_tab("/pets/{home.id}")
    expect tab.texts(css(".acts button")) == ["Leave a treat"]
    for _ in 0..3 {
      tab.click("Leave a treat")
      wait(1s)
    }

    expect tab.count(css(".room .treat")) == 3 and tab.is_visible("3 treats in the jar")
    expect tab.is_visible("Hunger 30%") and tab.is_disabled("Leave a treat")
    expect care_for(home.gus, home.id, :treat) fails e
      and e.message == "You already have 3 treats waiting in the jar."
  })
}

test "a stranger can do nothing for the pet" {
  play(() => {
    (id, mal) = (adopt(joined("ann"), [napping]), joined("mal"))
    for act in Act.all {
      expect mal.send(Server.care.give(id, act, 0, "")) fails e and e.kind is :not_found
      expect anonymous().send(Server.care.give(id, act, 0, "")) fails e and e.kind is :signed_out
    }
  })
}

// Returns the name of the pet's next activity.
fn wait_until_it_moves_on(person: TestClient, pet_id: Str) -> Text {
  first = look(person, pet_id).habit_id
  while look(person, pet_id).habit_id == first { wait(1h) }
  look(person, pet_id).activity.name
}

test "praise or a scolding from a screen that's out of date is refused, but a meal isn't" {
  play(() => {
    ann = joined("ann")
    id = adopt(ann, [napping, chewing])
    seen = look(ann, id).habit_id
    next = wait_until_it_moves_on(ann, id)
    for act in [Act.praise, Act.scolding] {
      expect ann.send(Server.care.give(id, act, seen, "")) fails e
        and e.message == "Too late! Biscuit has moved on to {next}."
    }

    ann.send(Server.care.give(id, :meal, seen, ""))
    care_for(ann, id, :praise)
  })
}

test "praise that was being written when the pet moved on is stopped once" with test_tabs {
  play(() => {
    ann = joined("ann")
    id = adopt(ann, [napping, chewing])
    tab = ann.open_tab("/pets/{id}")
    tab.type("Note", "Well done")
    tab.hide()
    next = wait_until_it_moves_on(ann, id)
    tab.show()
    wait(3s)
    tab.click("Praise")
    expect tab.is_visible("Too late! Biscuit has moved on to {next}.")
      and tab.value("Note") == "Well done"
    wait(1s)
    tab.click("Praise")
    expect tab.is_visible("Biscuit is now keener on {next}.")
  })
}

test "praise that couldn't be sent doesn't go to what the pet does next" with test_tabs {
  play(() => {
    home = household([napping])
    tab = home.bo.open_tab("/pets/{home.id}")
    tab.type("Note", "Sleep well")
    tab.set_network(:offline)
    tab.click("Praise")
    wait(1m)
    tab.set_network(:ok)
    turn_to_chewing(home)
    tab.click("Praise")
    expect tab.is_visible("Too late! Biscuit has moved on to chewing slippers.")
    expect bars(home)[0].strength.night == 20
  })
}

type Setback = long_note | offline | server_down | meal_refused | praise_refused

// Presses a button in Bo's tab, in a way that saves nothing.
fn press_in_vain(home: Home, tab: BrowserTab, setback: Setback) {
  match setback {
    :long_note => tab.type("Note", "z".repeat(141))
    :offline => tab.set_network(:offline)
    :server_down => kill()
    :meal_refused | :praise_refused => tab.set_network(:late_request(5s))
  }

  tab.click(if setback is :meal_refused { "Feed" } else { "Praise" })
  if setback is :meal_refused { care_for(home.ann, home.id, :meal) }
  if setback is :praise_refused { care_for(home.bo, home.id, :praise) }
  wait(1m)
  tab.set_network(:ok)
  if setback is :server_down { start([]) }
  if setback is :long_note { tab.type("Note", "Sleep well") }
}

test "a note stays with its activity through any setback, until its writer is told" with test_tabs {
  set_time_limit(2m)
  setback = Setback.all[each(0..Setback.all.size)]
  (button, strength) = each(("Praise", 30), ("Scold", 15))
  play(() => {
    home = household([napping])
    tab = home.bo.open_tab("/pets/{home.id}")
    tab.type("Note", "Sleep well")
    press_in_vain(home, tab, setback)
    turn_to_chewing(home)
    expect tab.value("Note") == "Sleep well"
    tab.click(button)
    expect tab.is_visible("Too late! Biscuit has moved on to chewing slippers.")
    wait(1s)
    tab.click(button)
    expect bars(home)[0].strength.night == strength
  })
}

// Lets an hour pass, in which a pet that could only nap starts on the slippers.
fn turn_to_chewing(home: Home) {
  home.ann.send(Server.activities.add(home.id, typed(chewing), all_day))
  home.ann.send(Server.activities.remove(home.id, 0, "napping"))
  move_clock(1h)
  _ = look(home.ann, home.id)
  wait(1m)
}

test "a meal comes after the hours that nobody has looked at yet" {
  play(() => {
    ann = joined("ann")
    id = adopt(ann, [napping])
    wait(5h)
    ann.send(Server.care.give(id, :meal, 0, ""))
    expect look(ann, id).hunger == 0

    kill()
    wait(24h * 100)
    start([])
    expect signed_in("ann").send(Server.care.give(id, :meal, 0, "")) fails e
      and e.message == "Biscuit's diary is still catching up. Try again in a moment."
  })
}

test "of two people who feed it at once, the second is told that it's full" {
  gap_ms = each(-8..=8)
  play(() => {
    home = household([napping])
    people = [home.ann, home.bo]
    replies = race(2, gap_ms, i => people[i].post_call(Server.care.give(home.id, :meal, 0, "")))
    expect replies.count(reply => reply.status() == 200) == 1
    expect replies.count(reply => reply.contains("too full for a meal")) == 1
  })
}

test "praise that's sent from two devices at once counts once" {
  gap_ms = each(0..=8)
  play(() => {
    ann = joined("ann")
    id = adopt(ann, [napping])
    move_clock(2h)
    replies = race(2, gap_ms, _ => ann.post_call(Server.care.give(id, :praise, 0, "")))
    expect replies.count(reply => reply.status() == 200) == 1
    expect replies.count(reply => reply.contains("had your say")) == 1
    expect ann.send(Server.activities.habits(id))[0].strength.night == 30
  })
}

test "a treat is left once, whatever the network does" with test_tabs {
  play(() => {
    ann = joined("ann")
    id = adopt(ann, [napping])
    tab = ann.open_tab("/pets/{id}")
    tab.set_network(each(:lost_request(1), :lost_reply(1), :repeat(5s)))
    tab.click("Leave a treat")
    wait(45s)
    expect look(ann, id).treats == 1
  })
}
