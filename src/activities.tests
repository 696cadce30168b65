import tasks
import test_tabs { css }
import server/scenarios { becomes_true }
import ./helpers { care_for, chewing, household, look, napping }
import ./main { play }

with scenarios

test "the chart's chances follow the pet's hunger" with test_tabs {
  play(() => {
    home = household([napping, chewing])
    tab = home.gus.open_tab("/pets/{home.id}")
    expect tab.texts(css(".habits .name")) == ["Napping", "Chewing slippers"]
    expect tab.texts(css(".chance")) == ["57%", "43%"]  // The urges are 4 and 3.
    care_for(home.bo, home.id, :meal)
    expect becomes_true(3s, () => tab.texts(css(".chance")) == ["71%", "29%"])  // 5 and 2
  })
}

test "the chart shows whose praise built a habit, and that no other has changed" with test_tabs {
  play(() => {
    home = household([napping, Activity { name: "dozing", kind: :rest }])
    doing = look(home.ann, home.id).activity.title()
    care_for(home.ann, home.id, :scolding)
    care_for(home.bo, home.id, :praise)

    tab = home.gus.open_tab("/pets/{home.id}")
    expect tab.texts(css(".habits .name"))[0] == doing
    expect tab.texts(css(".bar strong")) == ["25", "20"]
      and tab.texts(css(".chance")) == ["56%", "44%"]
    expect tab.texts(css(".habits .legend li")) == ["Instinct", "bo's praise"]
    expect tab.attribute(css("li:first-child > .bar"), "aria-label")
      == "Strength 25: 15 from instinct, 10 from bo"
    expect (tab.attribute(css("li:first-child > .bar .instinct"), "style") else "").contains("25%")
    expect (tab.attribute(css(".bar .series-1"), "style") else "").contains("16.66")
  })
}

test "two people who praise at once are both counted, each in a color of their own" with test_tabs {
  play(() => {
    home = household([napping])
    people = [home.ann, home.bo]
    _ = tasks.map_index(2, i => care_for(people[i], home.id, :praise))
    tab = home.gus.open_tab("/pets/{home.id}")
    expect tab.texts(css(".bar strong")) == ["40"]
    expect tab.count(css(".bar .series-1")) == 1 and tab.count(css(".bar .series-2")) == 1
  })
}
