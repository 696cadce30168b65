// What a pet's activities may be called, and renaming them.
import calls { CallError }
import test_tabs { BrowserTab, css }
import server/scenarios { becomes_true, move_clock, TestClient, wait }
import ../share/activity { Activity, TypedActivity }
import ../share/day { all_day, Part }
import ./account { joined }
import ./activities
import ./care
import ./diary { Line }
import ./helpers {
  adopt, ball_id, bars, biscuit, biscuit_with_routine, care_for, chasing, Home, household_of,
  listed_names, look, names_on_list, napping, only_pet, race, slippers_id, stop_and_copy_disk,
  typed, whole_diary,
}
import ./main { play, play_on_disk }
import ./old_disks { play_on_old_disk }
import ./pets

with scenarios

const save_button = css("dialog button", text: "Save")
const slip = "chewing slipers"

// In the evening and at night, this pet is "chewing slipers".
fn household_with_slip() -> Home {
  var adoption = biscuit_with_routine()
  adoption.activities[slippers_id].activity.name = slip
  household_of(adoption)
}

// Ann renames it from a screen that's up to date.
fn rename(home: Home, id: Int, name: Str) fails CallError {
  home.ann.send(Server.activities.rename(home.id, id, listed_names(home)[id], name))
}

fn settings(home: Home) -> BrowserTab { home.ann.open_tab("/pets/{home.id}/settings") }

fn save(tab: BrowserTab, name: Str) {
  tab.type("New name", name)
  tab.click(save_button)
}

// ---- Which names are allowed, at adoption, in Add and in Rename

// Each comes with the reason that it's refused.
fn bad_names() -> List<(Text, Text)> {
  [
    ("   ", "Enter a name."),
    ("w".repeat(51), "Keep the name to 50 characters."),
    ("", "Enter a name."),
    (" NAPPING ", "“NAPPING” is already on the list."),
  ]
}

test "a new name has 1 to 50 characters, and isn't another activity's" {
  play(() => {
    home = household_with_slip()
    was = bars(home)
    for (name, reason) in bad_names() {
      expect rename(home, slippers_id, name) fails e and e.message == reason
      expect bars(home) == was
    }

    for name in [Text(slip), "Chewing Slipers", "w".repeat(50), "é".repeat(50), "w"] {
      rename(home, slippers_id, name)
      expect listed_names(home) == ["napping", "chasing a ball", name]
    }

    rename(home, slippers_id, " {"w".repeat(50)} ")  // The spaces aren't counted.
    expect listed_names(home)[slippers_id] == "w".repeat(50)
  })
}

test "a name that only differs in its capitals is already on the list" with test_tabs {
  play(() => {
    home = helpers.household([napping])
    expect adopt(home.ann, [napping, Activity { name: "Napping " }]) fails e
      and e.message == "“Napping” is already on the list."
    tab = settings(home)
    tab.type("Something new", "NAPPING")
    tab.click("Add")
    expect tab.is_visible("“NAPPING” is already on the list.")
    tab.type("Something new", "raiding the bin")
    tab.click("Add")
    expect tab.texts(css(".list .name")) == ["Napping", "Raiding the bin"]
  })
}

test "a name that only differs in its spaces is already on the list" {
  name = each("chasing  a ball", "chasing\u{a0}a ball")
  play(() => {
    ann = joined("ann")
    id = ann.send(Server.pets.adopt(biscuit_with_routine()))
    reason = "“{name}” is already on the list."
    for call in [
      Server.activities.add(id, TypedActivity { name }, all_day),
      Server.activities.rename(id, slippers_id, "chewing slippers", name),
    ] {
      expect ann.send(call) fails e and e.message == reason
    }

    expect ann.send(Server.pets.adopt(biscuit([chasing, Activity { name }]))) fails e
      and e.message == reason
  })
}

test "spaces of any kind are dropped from a name's ends before it's counted" with test_tabs {
  play(() => {
    ann = joined("ann")
    tab = ann.open_tab("/adopt")
    tab.type("Name", "Biscuit")
    tab.type("Activity 1", "\u{2003}{"z".repeat(50)} ")
    tab.click("Bring it home")
    tab.click("Settings")
    tab.click("Rename chewing slippers")
    tab.type("New name", "\u{3000}sulking\u{3000}")
    tab.click(css("dialog button", text: "Save"))
    for name in [Text("\u{a0}digging"), "{"w".repeat(50)} ", "x".repeat(51)] {
      tab.type("Something new", name)
      tab.click("Add")
    }

    expect tab.is_visible("Say what it does, in up to 50 characters.")
    names = names_on_list(ann, only_pet(ann))
    expect names[0] == "z".repeat(50) and names[3] == "sulking"
    expect names[6..] == [Text("digging"), "w".repeat(50)]
  })
}

test "names that only look alike are different" with test_tabs {
  play(() => {
    home = helpers.household([napping])
    tab = home.ann.open_tab("/pets/{home.id}/settings")
    for name in ["napping.", "napping\u{200b}"] {
      tab.type("Something new", name)
      tab.click("Add")
      wait(1s)
    }

    expect tab.count(css(".list .name")) == 3
    expect listed_names(home) == ["napping", "napping.", "napping\u{200b}"]
  })
}

table Space | text: Str {
  plain     | " "
  tab       | "\t"
  no_break  | "\u{a0}"
  em        | "\u{2003}"
  narrow    | "\u{202f}"
  wide      | "\u{3000}"
}

table Word | text: Str | number: Int {
  dig      | "dig"     | 0
  loud_dig | "DIG"     | 0
  up       | "up"      | 1
}

type Spaces = List<Space> where it.size <= 2

// Two words, with at least one space between them.
data Spelling { before: Spaces, first: Word, gap: Space, more: Spaces, last: Word, after: Spaces }
type Way = adoption | add | rename

fn written(spaces: [Space]) -> Text { spaces.map(space => Text(space.text)).join("") }

fn Spelling.saved(self) -> Text { "{@first.text}{@gap.text}{written(@more)}{@last.text}" }

fn Spelling.typed(self) -> Text { "{written(@before)}{@saved()}{written(@after)}" }

test "however it gets there, a name is listed just if its words are new, and without its ends" (
  one: Spelling,
  other: Spelling,
  way: Way,
) {
  set_time_limit(2m)
  play(() => {
    ann = joined("ann")
    (first, second) = (Activity { name: one.typed() }, Activity { name: other.typed() })
    reply = match way {
      :adoption => ann.post_call(Server.pets.adopt(biscuit([first, second])))
      :add => ann.post_call(Server.activities.add(adopt(ann, [first]), typed(second), all_day))
      :rename => {
        id = adopt(ann, [first, chasing])
        ann.post_call(Server.activities.rename(id, 1, chasing.name, other.typed()))
      }
    }

    if one.first.number == other.first.number and one.last.number == other.last.number {
      expect reply.contains("is already on the list.")
    } else {
      expect names_on_list(ann, only_pet(ann)) == [one.saved(), other.saved()]
    }
  })
}

test "a list that already has two of one name keeps both, and can still be edited" {
  play_on_old_disk(:twin_activities, (ann, id) => {
    twin = "chasing  a ball"
    care_for(ann, id, :praise)
    expect names_on_list(ann, id) == ["napping", "chasing a ball", twin, "\u{a0}digging"]
    ann.send(Server.activities.set_tick(id, 2, :night, false))
    ann.send(Server.activities.add(id, TypedActivity { name: "sulking" }, all_day))
    ann.send(Server.activities.rename(id, 3, "\u{a0}digging", "\u{a0}digging"))
    ann.send(Server.activities.rename(id, 2, twin, "Chasing  a ball"))
    for call in [
      Server.activities.add(id, TypedActivity { name: "chasing a  ball" }, all_day),
      Server.activities.rename(id, 0, "napping", "chasing a  ball"),
      Server.activities.rename(id, 2, "Chasing  a ball", "chasing a ball"),
    ] {
      expect ann.send(call) fails e and e.message.ends_with("is already on the list.")
    }

    ann.send(Server.activities.remove(id, 0, "napping"))
    expect names_on_list(ann, id) == ["chasing a ball", "Chasing  a ball", "digging", "sulking"]
    ann.send(Server.activities.rename(id, 1, "chasing a ball", "fetching"))
    ann.send(Server.activities.rename(id, 2, "Chasing  a ball", "chasing a ball"))
  })
}

test "of two changes that want one name at the same moment, just one succeeds" {
  (gap_ms, is_adding) = (each(-8..=8), each(true, false))
  play(() => {
    home = household_with_slip()
    socks = TypedActivity { name: "Stealing socks" }
    attempts = [
      home.ann.new_call(Server.activities.rename(home.id, slippers_id, slip, "stealing socks")),
      if is_adding {
        home.ann.new_call(Server.activities.add(home.id, socks, all_day))
      } else {
        home.ann.new_call(Server.activities.rename(home.id, ball_id, "chasing a ball", socks.name))
      },
    ]

    [first, second] = race(2, gap_ms, i => attempts[i].send()) else never
    if first.status() == 200 {
      expect second.contains("is already on the list.")
      expect listed_names(home) == ["napping", "chasing a ball", "stealing socks"]
    } else {
      expect first.contains("is already on the list.") and second.status() == 200
      expect listed_names(home)[1..].join(", ")
        == if is_adding {
          "chasing a ball, chewing slipers, Stealing socks"
        } else {
          "Stealing socks, chewing slipers"
        }
    }
  })
}

// ---- What renaming does

test "a renamed activity keeps all that it has learned, and can be praised and scolded as before" {
  play(() => {
    home = household_with_slip()
    care_for(home.bo, home.id, :praise)
    var expected = bars(home)
    rename(home, ball_id, " fetching ")
    expected[ball_id].activity.name = "fetching"
    expect bars(home) == expected and expected[ball_id].strength.morning == 60
    expect care_for(home.bo, home.id, :praise) fails e
      and e.message == "You've had your say for this hour."
    care_for(home.ann, home.id, :praise)
    expect bars(home)[ball_id].strength.morning == 100
    move_clock(1h)
    care_for(home.bo, home.id, :scolding)
    expect bars(home)[ball_id].strength.morning == 15 + 28 + 28
  })
}

test "after a correction, the pet spends a week as it would have, under the new name" {
  var homes = List<Home>(), files = List<(Text, List<u8>)>(), diaries = List<List<Line>>()
  play(() => {
    homes.push(household_with_slip())
    files = stop_and_copy_disk()
  })

  home = homes[0]
  for is_corrected in [false, true] {
    play_on_disk(files.map(file => (file.0[..], file.1[..])), () => {
      if is_corrected { rename(home, slippers_id, "chewing slippers") }
      move_clock(24h * 7)
      diaries.push(whole_diary(home.gus, home.id))
    })
  }

  var expected = copy diaries[0]
  expect expected.size == 169 and expected.any(line => line.activity.name == slip)
  for edit line in expected {
    if line.activity.kind is :mischief { line.activity.name = "chewing slippers" }
  }

  expect diaries[1] == expected
}

test "the hours that had begun keep their wording, whether or not anyone had looked" {
  is_watched = each(true, false)
  play(() => {
    home = household_with_slip()
    move_clock(1h)
    if is_watched { _ = look(home.gus, home.id) }
    rename(home, ball_id, "fetching")
    move_clock(1h)
    expected: List<Text> = ["chasing a ball", "chasing a ball", "fetching"]
    expect whole_diary(home.gus, home.id).map(line => Text(line.activity.name)) == expected
    week = home.gus.send(Server.diary.week(home.id))
    expect week[0].hours.map(hour => Text(hour.activity.name)) == expected
  })
}

fn refusal(person: TestClient, pet_id: Str) -> CallError {
  person.send(Server.activities.rename(pet_id, slippers_id, slip, "sulking")) catch e { return e }
  panic("it was accepted")
}

test "only the organizer renames, and an outsider can't tell that there's a pet" {
  play(() => {
    (home, mal) = (household_with_slip(), joined("mal"))
    for member in [home.bo, home.gus] { expect refusal(member, home.id).kind is :forbidden }
    expect refusal(mal, home.id).kind is :not_found
    expect refusal(mal, home.id) == refusal(mal, "no-such-pet")
    expect listed_names(home)[slippers_id] == slip
  })
}

test "of two screens that rename one activity at the same moment, just one succeeds" {
  gap_ms = each(-8..=8)
  play(() => {
    home = household_with_slip()
    wanted: List<Text> = ["chewing shoes", "chewing slippers"]
    attempts = wanted.map(
      name => home.ann.new_call(Server.activities.rename(home.id, slippers_id, slip, name))
    )
    replies = race(2, gap_ms, i => attempts[i].send())
    winner = wanted.find(listed_names(home)[slippers_id]) else never
    expect replies[winner].status() == 200
    expect replies[1 - winner].contains("Another screen has renamed it “{wanted[winner]}”.")
  })
}

test "the old name is free for another activity, which a late save doesn't reach" {
  play(() => {
    home = household_with_slip()
    rename(home, slippers_id, "chewing slippers")
    home.ann.send(Server.activities.add(home.id, TypedActivity { name: slip }, all_day))
    expect listed_names(home) == ["napping", "chasing a ball", "chewing slippers", slip]
    expect refusal(home.ann, home.id).message == "Another screen has renamed it “chewing slippers”."
    home.ann.send(Server.activities.remove(home.id, slippers_id, "chewing slippers"))
    expect refusal(home.ann, home.id).message == "That's no longer on the list."
    expect listed_names(home) == ["napping", "chasing a ball", slip]
  })
}

// ---- The dialog for renaming

test "a correction reaches the list and a guest's chart without a reload" with test_tabs {
  play(() => {
    home = household_with_slip()
    (tab, chart) = (settings(home), home.gus.open_tab("/pets/{home.id}"))
    chart.click("Evening")
    tab.click("Rename {slip}")
    expect tab.value("New name") == slip
    save(tab, " chewing slippers ")
    expect not tab.is_visible("New name")
    expect tab.texts(css(".list .name")) == ["Napping", "Chasing a ball", "Chewing slippers"]
    expect tab.texts(css(".list .badge"))[2] == "Mischief"
    expect Part.all.filter(part => tab.is_checked("Allow chewing slippers {part.during}"))
      == [Part.evening, Part.night]

    expect becomes_true(3s, () => chart.texts(css(".habits .name"))[1] == "Chewing slippers")
    expect chart.texts(css(".bar strong"))[1] == "20" and chart.texts(css(".chance"))[1] == "43%"
    chart.click("Night")
    expect chart.texts(css(".chance"))[1] == "13%"
  })
}

test "Home says the new name at once, while the diary's hour keeps the old" with test_tabs {
  play(() => {
    home = household_with_slip()
    tab = home.bo.open_tab("/pets/{home.id}")
    rename(home, ball_id, "fetching")
    rename(home, slippers_id, "chasing a ball")
    expect becomes_true(3s, () => tab.is_visible("Biscuit is fetching"))
    expect tab.texts(css(".diary .what strong")) == ["Chasing a ball"]
    expect home.bo.send(Server.care.give(home.id, :praise, slippers_id, "")) fails e
      and e.message == "Too late! Biscuit has moved on to fetching."
    tab.click("Praise")
    expect tab.is_visible("Biscuit is now keener on fetching.")
    expect bars(home).map(bar => bar.strength.morning) == [20, 60, 20]

    home.ann.send(Server.activities.set_tick(home.id, slippers_id, :morning, true))
    home.ann.send(Server.activities.remove(home.id, ball_id, "fetching"))
    expect becomes_true(3s, () => tab.is_visible("Biscuit is chasing a ball"))
  })
}

test "a refusal says why, and what was typed stays to be corrected" with test_tabs {
  play(() => {
    home = household_with_slip()
    tab = settings(home)
    tab.click("Rename {slip}")
    for (name, reason) in bad_names() {
      save(tab, name)
      expect tab.is_visible(reason) and tab.value("New name") == name
      expect listed_names(home)[slippers_id] == slip
    }

    save(tab, slip)
    expect not tab.is_visible("New name")
  })
}

test "family and guests have no control for renaming" with test_tabs {
  play(() => {
    home = household_with_slip()
    for member in [home.bo, home.gus] {
      tab = member.open_tab("/pets/{home.id}/settings")
      expect tab.is_visible("Biscuit's settings") and not tab.screen().contains("Rename")
    }
  })
}

test "a screen can't save over a name that another has given since it was opened" with test_tabs {
  play(() => {
    home = household_with_slip()
    (first, second) = (settings(home), settings(home))
    for tab in [first, second] { tab.click("Rename {slip}") }
    save(first, "chewing shoes")
    wait(each(0s, 5s))  // The second screen may have heard of that by now.
    second.type("New name", "chewing slippers")
    for _ in 0..2 {
      second.click(save_button)
      expect second.is_visible("Not saved. Another screen has renamed it “chewing shoes”.")
      expect second.value("New name") == "chewing slippers"
      expect listed_names(home)[slippers_id] == "chewing shoes"
    }

    second.click("Rename that instead")
    expect second.is_visible("Rename “chewing shoes”") and second.is_focused("New name")
    expect listed_names(home)[slippers_id] == "chewing shoes"
    second.press("enter")
    expect listed_names(home)[slippers_id] == "chewing slippers"
  })
}

test "saving a name doesn't bring back an activity that another screen has removed" with test_tabs {
  play(() => {
    home = household_with_slip()
    (first, second) = (settings(home), settings(home))
    second.click("Rename {slip}")
    first.click("Remove {slip}")
    first.click("Take it off")
    wait(each(0s, 5s))
    for name in ["chewing slippers", slip] {
      save(second, name)
      expect second.is_visible("That's no longer on the list.")
    }

    second.click("Cancel")
    expect listed_names(home) == ["napping", "chasing a ball"]
    expect second.texts(css(".list .name")) == ["Napping", "Chasing a ball"]
  })
}

test "a save whose reply is lost isn't taken for another screen's" with test_tabs {
  play(() => {
    home = household_with_slip()
    tab = settings(home)
    tab.click("Rename {slip}")
    tab.set_network(:lost_reply(1))
    save(tab, "chewing slippers")
    wait(20s)
    expect not tab.is_visible("New name") and listed_names(home)[slippers_id] == "chewing slippers"
  })
}

test "a slow save doesn't close the control that has been opened since" with test_tabs {
  play(() => {
    home = household_with_slip()
    tab = settings(home)
    tab.click("Rename {slip}")
    tab.set_network(:late_request(5s))
    save(tab, "chewing slippers")
    tab.press("escape")
    tab.click("Rename napping")
    wait(20s)
    expect tab.value("New name") == "napping"
  })
}

fn fits(tab: BrowserTab) -> Bool {
  not tab.overflows_horizontally(css("html"))
    and not tab.overflows_horizontally(css("dialog[open]"))
}

test "with 24 long names, renaming fits a phone and works by keyboard" with test_tabs {
  set_time_limit(5m)
  play(() => {
    ann = joined("ann")
    long = List.filled_by(24, n => Text("{n}".pad_start(50, 'w')))
    id = adopt(ann, long.map(name => Activity { name }))
    tab = ann.open_tab("/pets/{id}/settings")
    tab.resize(390, 800)
    expect not tab.overflows_horizontally(css("html"))
    expect long.all(name => tab.count("Rename {name}") == 1)
    expect tab.bounding_boxes(css(".listing > button")).all(box => box.height >= 40.0)

    // Cancelling, by Escape and then by the button, drops what was typed.
    tab.focus("Allow {long[22]} at night")
    tab.press("tab")
    for keys in ["escape", "tab enter"] {
      tab.press("enter")
      expect tab.is_focused("New name") and tab.value("New name") == long[23] and fits(tab)
      tab.type("New name", "sulking")
      for key in keys.words() { tab.press(key) }
      expect tab.is_focused("Rename {long[23]}")
    }

    expect names_on_list(ann, id) == long
    tab.press("enter")
    tab.type("New name", long[0])
    tab.press("enter")
    expect tab.is_visible("“{long[0]}” is already on the list.") and fits(tab)
    ann.send(Server.activities.rename(id, 23, long[23], "m".repeat(50)))
    tab.type("New name", "sulking")
    tab.press("enter")
    expect tab.is_visible("Rename that instead") and fits(tab)
    for key in ["tab", "enter", "enter"] { tab.press(key) }
    expect tab.is_focused("Rename sulking")
  })
}
