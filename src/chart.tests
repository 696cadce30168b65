// The chart of habits, on Home.
import tasks
import test_tabs { BrowserTab, css }
import server/scenarios { becomes_true, move_clock, wait }
import ../share/activity { Activity, TypedActivity }
import ../share/day { all_day, ByPart, Part }
import ./activities
import ./helpers {
  bars, biscuit_with_routine, care_for, chewing, household, household_of, look, nap_id, napping,
  set_tick, whole_diary,
}
import ./main { play }

with scenarios

// Each row of the chart, as its name, strength and chance.
fn chart(tab: BrowserTab) -> List<Text> {
  (strengths, chances) = (tab.texts(css(".bar strong")), tab.texts(css(".chance")))
  names = tab.texts(css(".habits .name"))
  List.filled_by(names.size, i => Text("{names[i]} {strengths[i]} {chances[i]}"))
}

fn chart_for(tab: BrowserTab, part: Part) -> List<Text> {
  tab.click(test_tabs.role(:tab, part.label))
  chart(tab)
}

test "the chart opens on the present part, and marks what isn't allowed" with test_tabs {
  play(() => {
    home = household_of(biscuit_with_routine())
    tab = home.gus.open_tab("/pets/{home.id}")
    expect tab.is_visible("Biscuit is chasing a ball")
      and tab.is_visible("It's morning for Biscuit")
    expect chart(tab)
      == ["Chasing a ball 20 100%", "Napping 20 Not allowed", "Chewing slippers 20 Not allowed"]
    expect chart_for(tab, :afternoon)
      == ["Napping 20 50%", "Chasing a ball 20 50%", "Chewing slippers 20 Not allowed"]
    expect chart_for(tab, :evening)
      == ["Napping 20 57%", "Chewing slippers 20 43%", "Chasing a ball 20 Not allowed"]
  })
}

test "the chart follows the pet's day until someone chooses a part, and only for them"
    with test_tabs {
  play(() => {
    home = household([napping])
    care_for(home.bo, home.id, :praise)
    (tab, other) = (home.gus.open_tab("/pets/{home.id}"), home.bo.open_tab("/pets/{home.id}"))
    (chosen, bar) = (css("[role=tab][aria-selected=true]"), css(".bar"))
    tab.click("Night")
    expect tab.attribute(bar, "aria-label") == "Strength 30: 20 from instinct, 10 from bo"
    expect other.texts(chosen) == ["Morning"]
    expect other.attribute(bar, "aria-label") == "Strength 60: 20 from instinct, 40 from bo"
    move_clock(3h)
    _ = look(home.ann, home.id)
    wait(1m)
    expect tab.texts(chosen) == ["Night"] and other.texts(chosen) == ["Afternoon"]
  })
}

test "the chart's chances follow the pet's hunger" with test_tabs {
  play(() => {
    home = household([napping, chewing])
    tab = home.gus.open_tab("/pets/{home.id}")
    expect tab.texts(css(".habits .name")) == ["Napping", "Chewing slippers"]
    expect tab.texts(css(".chance")) == ["57%", "43%"]  // The urges are 4 and 3.
    care_for(home.bo, home.id, :meal)
    expect becomes_true(3s, () => tab.texts(css(".chance")) == ["71%", "29%"])  // 5 and 2
  })
}

test "a new pet sleeps at night, until the organizer turns that off" with test_tabs {
  play(() => {
    home = household_of(biscuit_with_routine())
    (tab, settings) =
      (home.gus.open_tab("/pets/{home.id}"), home.ann.open_tab("/pets/{home.id}/settings"))
    expect chart_for(tab, :night)[..2] == ["Napping 20 87%", "Chewing slippers 20 13%"]
    expect settings.is_checked("Sleeps at night")
    settings.click("Sleeps at night")
    wait(3s)
    expect chart(tab)[..2] == ["Napping 20 57%", "Chewing slippers 20 43%"]
    expect not settings.is_checked("Sleeps at night")
  })
}

test "praise and a scolding move the chances in each part" with test_tabs {
  play(() => {
    home = household_of(biscuit_with_routine())
    care_for(home.bo, home.id, :praise)
    set_tick(home, nap_id, :morning, true)
    tab = home.gus.open_tab("/pets/{home.id}")
    expect chart(tab)[0] == "Chasing a ball 60 75%"
    expect tab.attribute(css("li:first-child > .bar"), "aria-label")
      == "Strength 60: 20 from instinct, 40 from bo"
    expect chart_for(tab, :afternoon)[0] == "Chasing a ball 30 60%"
    care_for(home.ann, home.id, :scolding)
    tab.reload()
    expect chart(tab)[0] == "Chasing a ball 43 68%"
    expect chart_for(tab, :afternoon)[0] == "Chasing a ball 22 52%"
  })
}

test "an activity that's allowed is never shown as impossible" with test_tabs {
  play(() => {
    home = household([napping])
    for hour in 9..=15 {
      if hour > 9 { wait(1h) }
      for person in [home.ann, home.bo] { care_for(person, home.id, :praise) }
    }

    begging = TypedActivity { name: "begging", kind: :scrounging }
    home.ann.send(Server.activities.add(home.id, begging, all_day))
    care_for(home.ann, home.id, :meal)
    tab = home.gus.open_tab("/pets/{home.id}")
    expect chart_for(tab, :night) == ["Napping 160 100%", "Begging 20 <1%"]
    expect chart_for(tab, :evening) == ["Napping 160 98%", "Begging 20 2%"]
  })
}

test "the chart shows whose praise built a habit, and that no other has changed" with test_tabs {
  play(() => {
    home = household([napping, Activity { name: "dozing", kind: :rest }])
    doing = look(home.ann, home.id).activity.title()
    care_for(home.ann, home.id, :scolding)
    care_for(home.bo, home.id, :praise)

    tab = home.gus.open_tab("/pets/{home.id}")
    tab.click("Afternoon")
    expect tab.texts(css(".habits .name"))[0] == doing
    expect tab.texts(css(".bar strong")) == ["25", "20"]
      and tab.texts(css(".chance")) == ["56%", "44%"]
    expect tab.texts(css(".habits .legend li")) == ["Instinct", "bo's praise"]
    expect tab.attribute(css("li:first-child > .bar"), "aria-label")
      == "Strength 25: 15 from instinct, 10 from bo"
    expect (tab.attribute(css("li:first-child > .bar .instinct"), "style") else "").contains("25%")
    expect (tab.attribute(css(".bar .series-1"), "style") else "").contains("16.66")
  })
}

test "two people who praise at once are both counted, each in a color of their own" with test_tabs {
  play(() => {
    home = household([napping])
    people = [home.ann, home.bo]
    _ = tasks.map_index(2, i => care_for(people[i], home.id, :praise))
    tab = home.gus.open_tab("/pets/{home.id}")
    expect tab.texts(css(".bar strong")) == ["100"]
    expect tab.count(css(".bar .series-1")) == 1 and tab.count(css(".bar .series-2")) == 1
  })
}

test "whose praise counts most depends on the part of the day, and each share fades" {
  play(() => {
    home = household([napping])
    for (gap, person) in [(10m, home.ann), (1h, home.ann), (2h, home.bo)] {
      wait(gap)
      care_for(person, home.id, :praise)
    }

    wait(21h)
    lines = whole_diary(home.gus, home.id)
    expect lines[4].clock.hour == 13 and lines[4].encouraged_by == ["bo", "ann"]
    expect lines[8].clock.hour == 17 and lines[8].encouraged_by == ["ann", "bo"]
    expect bars(home)[0].strength == ByPart { morning: 101, afternoon: 74, evening: 47, night: 47 }
  })
}

test "a habit that outgrows the chart's scale just fills its width" with test_tabs {
  play(() => {
    home = household([napping])
    for _ in 0..6 {
      wait(1h)
      care_for(home.bo, home.id, :praise)
    }

    tab = home.gus.open_tab("/pets/{home.id}")
    expect tab.texts(css(".bar strong")) == ["200"]  // Two were in the morning, and four since.
    expect (tab.attribute(css(".bar .instinct"), "style") else "").contains(" 10%")
    expect (tab.attribute(css(".bar .series-1"), "style") else "").contains(" 90%")
  })
}

test "the keyboard can bring up each person's share of a habit" with test_tabs {
  play(() => {
    home = household([napping])
    care_for(home.bo, home.id, :praise)
    tab = home.gus.open_tab("/pets/{home.id}")
    tab.focus("Only mischief")
    for key in ["tab", "arrowright", "tab", "tab"] { tab.press(key) }  // by way of the afternoon
    wait(1s)
    expect tab.texts(css("[role=tooltip]")) == ["Strength 30: 20 from instinct, 10 from bo"]
  })
}

test "the chart's four parts fit the narrowest phone" with test_tabs {
  play(() => {
    home = household([napping])
    tab = home.gus.open_tab("/pets/{home.id}")
    tab.resize(320, 568)
    expect not tab.overflows_horizontally(css("[role=tablist]"))
  })
}
