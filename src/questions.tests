// Agreeing to a question that has been left open while things changed elsewhere.
import test_tabs { BrowserTab }
import server/scenarios { wait }
import ../share/activity { Activity }
import ../share/day { all_day }
import ./activities { HabitBar }
import ./helpers { biscuit_with_routine, care_for, Home, household_of }
import ./main { play }

with scenarios

const ball_id = 1

fn bars(home: Home) -> List<HabitBar> { home.ann.send(Server.activities.habits(home.id)) }

fn names(home: Home) -> List<Text> { bars(home).map(bar => Text(bar.activity.name)) }

fn says(tab: BrowserTab, words: Str) -> Bool { tab.screen().contains(words) }

test "an activity that has been renamed since the question isn't removed" with test_tabs {
  play(() => {
    home = household_of(biscuit_with_routine())
    care_for(home.bo, home.id, :praise)
    tab = home.ann.open_tab("/pets/{home.id}/settings")
    tab.click("Remove chasing a ball")
    home.ann.send(Server.activities.rename(home.id, ball_id, "chasing a ball", "fetching sticks"))
    home.ann.send(Server.activities.add(home.id, Activity { name: "chasing a ball" }, all_day))
    wait(5s)
    tab.click("Take it off")
    expect names(home) == ["napping", "fetching sticks", "chewing slippers", "chasing a ball"]
    expect bars(home)[ball_id].strength.morning == 60
    expect says(tab, "Nothing was removed. Another screen has renamed it “fetching sticks”.")

    wait(1s)
    tab.click("Remove fetching sticks")
    tab.click("Take it off")
    expect names(home) == ["napping", "chewing slippers", "chasing a ball"]
  })
}
