// Spaces in activities' names, at adoption, in Add and in Rename.
import test_tabs { css }
import server/scenarios
import ../share/activity { Activity }
import ../share/day { all_day }
import ./account { joined }
import ./activities
import ./helpers { biscuit, biscuit_with_routine, chasing }
import ./main { play }
import ./pets

with scenarios

const slippers_id = 2

test "a name that only differs in its spaces is already on the list" {
  name = each("chasing  a ball", "chasing\u{a0}a ball")
  play(() => {
    ann = joined("ann")
    id = ann.send(Server.pets.adopt(biscuit_with_routine()))
    reason = "“{name}” is already on the list."
    for call in [
      Server.activities.add(id, Activity { name }, all_day),
      Server.activities.rename(id, slippers_id, "chewing slippers", name),
    ] {
      expect ann.send(call) fails e and e.message == reason
    }

    expect ann.send(Server.pets.adopt(biscuit([chasing, Activity { name }]))) fails e
      and e.message == reason
  })
}

test "spaces of any kind are dropped from a name's ends before it's counted" with test_tabs {
  play(() => {
    ann = joined("ann")
    tab = ann.open_tab("/adopt")
    tab.type("Name", "Biscuit")
    tab.type("Activity 1", "\u{2003}{"z".repeat(50)} ")
    tab.click("Bring it home")
    tab.click("Settings")
    tab.click("Rename chewing slippers")
    tab.type("New name", "\u{3000}sulking\u{3000}")
    tab.click(css("dialog button", text: "Save"))
    for name in [Text("\u{a0}digging"), "{"w".repeat(50)} ", "x".repeat(51)] {
      tab.type("Something new", name)
      tab.click("Add")
    }

    expect tab.is_visible("Say what it does, in up to 50 characters.")
    bars = ann.send(Server.activities.habits(ann.send(Server.pets.mine())[0].id))
    names = bars.map(bar => Text(bar.activity.name))
    expect names[0] == "z".repeat(50) and names[3] == "sulking"
    expect names[6..] == [Text("digging"), "w".repeat(50)]
  })
}
