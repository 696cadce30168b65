// Spaces in activities' names, at adoption, in Add and in Rename.
import test_tabs { css }
import server/scenarios { TestClient, wait }
import ../share/activity { Activity, TypedActivity }
import ../share/day { all_day }
import ./account { joined, signed_in }
import ./activities
import ./helpers {
  adopt, biscuit, biscuit_with_routine, care_for, chasing, listed_names, names_on_list, napping,
  only_pet, slippers_id, typed,
}
import ./main { play }
import ./old_disks { play_on_old_disk }
import ./pets

with scenarios

test "a name that only differs in its spaces is already on the list" {
  name = each("chasing  a ball", "chasing\u{a0}a ball")
  play(() => {
    ann = joined("ann")
    id = ann.send(Server.pets.adopt(biscuit_with_routine()))
    reason = "“{name}” is already on the list."
    for call in [
      Server.activities.add(id, TypedActivity { name }, all_day),
      Server.activities.rename(id, slippers_id, "chewing slippers", name),
    ] {
      expect ann.send(call) fails e and e.message == reason
    }

    expect ann.send(Server.pets.adopt(biscuit([chasing, Activity { name }]))) fails e
      and e.message == reason
  })
}

test "spaces of any kind are dropped from a name's ends before it's counted" with test_tabs {
  play(() => {
    ann = joined("ann")
    tab = ann.open_tab("/adopt")
    tab.type("Name", "Biscuit")
    tab.type("Activity 1", "\u{2003}{"z".repeat(50)} ")
    tab.click("Bring it home")
    tab.click("Settings")
    tab.click("Rename chewing slippers")
    tab.type("New name", "\u{3000}sulking\u{3000}")
    tab.click(css("dialog button", text: "Save"))
    for name in [Text("\u{a0}digging"), "{"w".repeat(50)} ", "x".repeat(51)] {
      tab.type("Something new", name)
      tab.click("Add")
    }

    expect tab.is_visible("Say what it does, in up to 50 characters.")
    names = names_on_list(ann, only_pet(ann))
    expect names[0] == "z".repeat(50) and names[3] == "sulking"
    expect names[6..] == [Text("digging"), "w".repeat(50)]
  })
}

test "names that only look alike are different" with test_tabs {
  play(() => {
    home = helpers.household([napping])
    tab = home.ann.open_tab("/pets/{home.id}/settings")
    for name in ["napping.", "napping\u{200b}"] {
      tab.type("Something new", name)
      tab.click("Add")
      wait(1s)
    }

    expect tab.count(css(".list .name")) == 3
    expect listed_names(home) == ["napping", "napping.", "napping\u{200b}"]
  })
}

table Space | text: Str {
  plain     | " "
  tab       | "\t"
  no_break  | "\u{a0}"
  em        | "\u{2003}"
  narrow    | "\u{202f}"
  wide      | "\u{3000}"
}

table Word | text: Str | number: Int {
  dig      | "dig"     | 0
  loud_dig | "DIG"     | 0
  up       | "up"      | 1
}

type Spaces = List<Space> where it.size <= 2

// Two words, with at least one space between them.
data Spelling { before: Spaces, first: Word, gap: Space, more: Spaces, last: Word, after: Spaces }
type Way = adoption | add | rename

fn written(spaces: [Space]) -> Text { spaces.map(space => Text(space.text)).join("") }

fn Spelling.saved(self) -> Text { "{@first.text}{@gap.text}{written(@more)}{@last.text}" }

fn Spelling.typed(self) -> Text { "{written(@before)}{@saved()}{written(@after)}" }

test "however it gets there, a name is listed just if its words are new, and without its ends" (
  one: Spelling,
  other: Spelling,
  way: Way,
) {
  set_time_limit(2m)
  play(() => {
    ann = joined("ann")
    (first, second) = (Activity { name: one.typed() }, Activity { name: other.typed() })
    reply = match way {
      :adoption => ann.post_call(Server.pets.adopt(biscuit([first, second])))
      :add => ann.post_call(Server.activities.add(adopt(ann, [first]), typed(second), all_day))
      :rename => {
        id = adopt(ann, [first, chasing])
        ann.post_call(Server.activities.rename(id, 1, chasing.name, other.typed()))
      }
    }

    if one.first.number == other.first.number and one.last.number == other.last.number {
      expect reply.contains("is already on the list.")
    } else {
      expect names_on_list(ann, only_pet(ann)) == [one.saved(), other.saved()]
    }
  })
}

test "a list that already has two of one name keeps both, and can still be edited" {
  play_on_old_disk(:twin_activities, (ann, id) => {
    twin = "chasing  a ball"
    care_for(ann, id, :praise)
    expect names_on_list(ann, id) == ["napping", "chasing a ball", twin, "\u{a0}digging"]
    ann.send(Server.activities.set_tick(id, 2, :night, false))
    ann.send(Server.activities.add(id, TypedActivity { name: "sulking" }, all_day))
    ann.send(Server.activities.rename(id, 3, "\u{a0}digging", "\u{a0}digging"))
    ann.send(Server.activities.rename(id, 2, twin, "Chasing  a ball"))
    for call in [
      Server.activities.add(id, TypedActivity { name: "chasing a  ball" }, all_day),
      Server.activities.rename(id, 0, "napping", "chasing a  ball"),
      Server.activities.rename(id, 2, "Chasing  a ball", "chasing a ball"),
    ] {
      expect ann.send(call) fails e and e.message.ends_with("is already on the list.")
    }

    ann.send(Server.activities.remove(id, 0, "napping"))
    expect names_on_list(ann, id) == ["chasing a ball", "Chasing  a ball", "digging", "sulking"]
    ann.send(Server.activities.rename(id, 1, "chasing a ball", "fetching"))
    ann.send(Server.activities.rename(id, 2, "Chasing  a ball", "chasing a ball"))
  })
}
