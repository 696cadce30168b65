// Adding activities to the list, and removing them. activity_names.tests has what they may be
// called, routine.tests their ticks, and questions.tests a removal from a screen that's behind.
import test_tabs { css }
import server/scenarios { wait }
import ../share/activity { Activity }
import ../share/day { all_day }
import ./account { joined }
import ./helpers { adopt, bars, care_for, chewing, household, napping, typed, whole_diary }
import ./main { play }

with scenarios

test "the organizer changes the list, but can't empty it" with test_tabs {
  play(() => {
    home = household([napping])
    tab = home.ann.open_tab("/pets/{home.id}")
    tab.click("Settings")
    tab.click("Remove napping")
    tab.click("Take it off")
    expect tab.has_text(css("body"), "A pet needs at least one thing to do.")
    expect tab.has_text(
      css("body"),
      "in the morning, in the afternoon, in the evening or at night.",
    )
    tab.type("Something new", "raiding the bin")
    tab.type("Kind", "Scrounging")
    tab.click("Add")
    tab.click("Remove napping")
    tab.click("Take it off")
    expect tab.texts(css(".list .name, .list .badge")) == ["Raiding the bin", "Scrounging"]
  })
}

test "a change to the list leaves alone the hours that nobody had looked at" {
  play(() => {
    home = household([napping])
    wait(2h)
    home.ann.send(Server.activities.add(home.id, typed(chewing), all_day))
    home.ann.send(Server.activities.remove(home.id, 0, "napping"))
    expect care_for(home.bo, home.id, :praise) fails e
      and e.message == "That's no longer on Biscuit's list, so there's no habit to shape."
    wait(1h)
    expect whole_diary(home.gus, home.id).map(line => line.activity)
      == [napping, napping, napping, chewing]
  })
}

test "only the organizer changes the list" with test_tabs {
  play(() => {
    home = household([napping, chewing])
    for member in [home.bo, home.gus] {
      expect member.send(
        Server.activities.add(home.id, TypedActivity { name: "sulking" }, all_day)
      ) fails e and e.kind is :forbidden
      expect member.send(Server.activities.remove(home.id, 0, "napping")) fails e
        and e.kind is :forbidden
      tab = member.open_tab("/pets/{home.id}/settings")
      expect tab.is_visible("Only the organizer can change these.")
        and not tab.is_visible("Settings")
    }
  })
}

test "a new activity never takes the id of another, even one that has been removed" {
  play(() => {
    home = household([napping])
    home.ann.send(Server.activities.add(home.id, typed(chewing), all_day))
    home.ann.send(Server.activities.remove(home.id, 1, chewing.name))
    for name in ["sulking", "yodeling"] {
      home.ann.send(Server.activities.add(home.id, TypedActivity { name }, all_day))
    }

    expect bars(home).map(bar => bar.id) == [0, 2, 3]
  })
}

test "a pet needs from 1 to 24 things to do" {
  play(() => {
    ann = joined("ann")
    expect adopt(ann, []) fails e and e.message == "List at least one thing that it can do."
    tricks = List.filled_by(25, n => Activity { name: "trick {n}" })
    expect adopt(ann, tricks) fails e and e.message == "A pet can only remember 24 things to do."
    _ = adopt(ann, tricks[..24])
  })
}
