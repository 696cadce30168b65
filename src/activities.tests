import tasks
import test_tabs { css }
import server/scenarios { becomes_true, move_clock, wait }
import ../share/day { all_day }
import ./helpers { bars, care_for, chewing, household, look, napping, typed, whole_diary }
import ./main { play }

with scenarios

test "the chart's chances follow the pet's hunger" with test_tabs {
  play(() => {
    home = household([napping, chewing])
    tab = home.gus.open_tab("/pets/{home.id}")
    expect tab.texts(css(".habits .name")) == ["Napping", "Chewing slippers"]
    expect tab.texts(css(".chance")) == ["57%", "43%"]  // The urges are 4 and 3.
    care_for(home.bo, home.id, :meal)
    expect becomes_true(3s, () => tab.texts(css(".chance")) == ["71%", "29%"])  // 5 and 2
  })
}

test "the chart shows whose praise built a habit, and that no other has changed" with test_tabs {
  play(() => {
    home = household([napping, Activity { name: "dozing", kind: :rest }])
    doing = look(home.ann, home.id).activity.title()
    care_for(home.ann, home.id, :scolding)
    care_for(home.bo, home.id, :praise)

    tab = home.gus.open_tab("/pets/{home.id}")
    tab.click("Afternoon")
    expect tab.texts(css(".habits .name"))[0] == doing
    expect tab.texts(css(".bar strong")) == ["25", "20"]
      and tab.texts(css(".chance")) == ["56%", "44%"]
    expect tab.texts(css(".habits .legend li")) == ["Instinct", "bo's praise"]
    expect tab.attribute(css("li:first-child > .bar"), "aria-label")
      == "Strength 25: 15 from instinct, 10 from bo"
    expect (tab.attribute(css("li:first-child > .bar .instinct"), "style") else "").contains("25%")
    expect (tab.attribute(css(".bar .series-1"), "style") else "").contains("16.66")
  })
}

test "two people who praise at once are both counted, each in a color of their own" with test_tabs {
  play(() => {
    home = household([napping])
    people = [home.ann, home.bo]
    _ = tasks.map_index(2, i => care_for(people[i], home.id, :praise))
    tab = home.gus.open_tab("/pets/{home.id}")
    expect tab.texts(css(".bar strong")) == ["100"]
    expect tab.count(css(".bar .series-1")) == 1 and tab.count(css(".bar .series-2")) == 1
  })
}

test "the keyboard can bring up each person's share of a habit" with test_tabs {
  play(() => {
    home = household([napping])
    care_for(home.bo, home.id, :praise)
    tab = home.gus.open_tab("/pets/{home.id}")
    tab.focus("Only mischief")
    for key in ["tab", "arrowright", "tab", "tab"] { tab.press(key) }  // by way of the afternoon
    wait(1s)
    expect tab.texts(css("[role=tooltip]")) == ["Strength 30: 20 from instinct, 10 from bo"]
  })
}

test "the chart follows the pet's day until someone chooses a part, and only for them"
    with test_tabs {
  play(() => {
    home = household([napping])
    care_for(home.bo, home.id, :praise)
    (tab, other) = (home.gus.open_tab("/pets/{home.id}"), home.bo.open_tab("/pets/{home.id}"))
    (chosen, bar) = (css("[role=tab][aria-selected=true]"), css(".bar"))
    tab.click("Night")
    expect tab.attribute(bar, "aria-label") == "Strength 30: 20 from instinct, 10 from bo"
    expect other.texts(chosen) == ["Morning"]
    expect other.attribute(bar, "aria-label") == "Strength 60: 20 from instinct, 40 from bo"
    move_clock(3h)
    _ = look(home.ann, home.id)
    wait(1m)
    expect tab.texts(chosen) == ["Night"] and other.texts(chosen) == ["Afternoon"]
  })
}

test "whose praise counts most depends on the part of the day, and each share fades" {
  play(() => {
    home = household([napping])
    for (gap, person) in [(10m, home.ann), (1h, home.ann), (2h, home.bo)] {
      wait(gap)
      care_for(person, home.id, :praise)
    }

    wait(21h)
    lines = whole_diary(home.gus, home.id)
    expect lines[4].clock.hour == 13 and lines[4].encouraged_by == ["bo", "ann"]
    expect lines[8].clock.hour == 17 and lines[8].encouraged_by == ["ann", "bo"]
    expect bars(home)[0].strength == ByPart { morning: 101, afternoon: 74, evening: 47, night: 47 }
  })
}

test "the organizer changes the list, but can't empty it or repeat a name" with test_tabs {
  play(() => {
    home = household([napping])
    tab = home.ann.open_tab("/pets/{home.id}")
    tab.click("Settings")
    tab.click("Remove napping")
    tab.click("Take it off")
    expect tab.has_text(css("body"), "A pet needs at least one thing to do.")
    expect tab.has_text(
      css("body"),
      "in the morning, in the afternoon, in the evening or at night.",
    )
    tab.type("Something new", "NAPPING")
    tab.click("Add")
    expect tab.is_visible("“NAPPING” is already on the list.")
    tab.type("Something new", "raiding the bin")
    tab.type("Kind", "Scrounging")
    tab.click("Add")
    tab.click("Remove napping")
    tab.click("Take it off")
    expect tab.texts(css(".list .name, .list .badge")) == ["Raiding the bin", "Scrounging"]
  })
}

test "a change to the list leaves alone the hours that nobody had looked at" {
  play(() => {
    home = household([napping])
    wait(2h)
    home.ann.send(Server.activities.add(home.id, typed(chewing), all_day))
    home.ann.send(Server.activities.remove(home.id, 0, "napping"))
    expect care_for(home.bo, home.id, :praise) fails e
      and e.message == "That's no longer on Biscuit's list, so there's no habit to shape."
    wait(1h)
    expect whole_diary(home.gus, home.id).map(line => line.activity)
      == [napping, napping, napping, chewing]
  })
}

test "only the organizer changes the list" with test_tabs {
  play(() => {
    home = household([napping, chewing])
    for member in [home.bo, home.gus] {
      expect member.send(
        Server.activities.add(home.id, TypedActivity { name: "sulking" }, all_day)
      ) fails e and e.kind is :forbidden
      expect member.send(Server.activities.remove(home.id, 0, "napping")) fails e
        and e.kind is :forbidden
      tab = member.open_tab("/pets/{home.id}/settings")
      expect tab.is_visible("Only the organizer can change these.")
        and not tab.is_visible("Settings")
    }
  })
}

test "a habit that outgrows the chart's scale just fills its width" with test_tabs {
  play(() => {
    home = household([napping])
    for _ in 0..6 {
      wait(1h)
      care_for(home.bo, home.id, :praise)
    }

    tab = home.gus.open_tab("/pets/{home.id}")
    expect tab.texts(css(".bar strong")) == ["200"]  // Two were in the morning, and four since.
    expect (tab.attribute(css(".bar .instinct"), "style") else "").contains(" 10%")
    expect (tab.attribute(css(".bar .series-1"), "style") else "").contains(" 90%")
  })
}

test "a new activity never takes the id of another, even one that has been removed" {
  play(() => {
    home = household([napping])
    home.ann.send(Server.activities.add(home.id, typed(chewing), all_day))
    home.ann.send(Server.activities.remove(home.id, 1, chewing.name))
    for name in ["sulking", "yodeling"] {
      home.ann.send(Server.activities.add(home.id, TypedActivity { name }, all_day))
    }

    expect bars(home).map(bar => bar.id) == [0, 2, 3]
  })
}

test "the chart's four parts fit the narrowest phone" with test_tabs {
  play(() => {
    home = household([napping])
    tab = home.gus.open_tab("/pets/{home.id}")
    tab.resize(320, 568)
    expect not tab.overflows_horizontally(css("[role=tablist]"))
  })
}
