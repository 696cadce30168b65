import test_tabs { css }
import server/scenarios { kill, move_clock, start, wait }
import ../share/day { all_day }
import ./account { joined, signed_in }
import ./activities
import ./care
import ./helpers {
  adopt, care_for, chewing, household, is_hourly, napping, open_abroad, race, typed, whole_diary,
}
import ./main { play }

with scenarios

test "the diary shows each hour, who encouraged it, and what people did" with test_tabs {
  play(() => {
    home = household([chewing])
    care_for(home.ann, home.id, :praise, "They were old anyway")
    care_for(home.gus, home.id, :treat)
    wait(1h)
    care_for(home.bo, home.id, :praise)
    wait(1h)
    care_for(home.bo, home.id, :praise)
    care_for(home.ann, home.id, :scolding)
    care_for(home.ann, home.id, :meal)
    wait(1h)

    tab = home.gus.open_tab("/pets/{home.id}")
    expect tab.is_visible("Diary for Monday")
      and tab.is_visible("4 hours, 4 of mischief · UTC time")
    expect tab.texts(css(".diary time")) == ["12:00 PM", "11:00 AM", "10:00 AM", "9:00 AM"]
    expect tab.texts(css(".what small")) == ["Full", "Peckish", "Peckish", "Peckish"]
    expect tab.texts(css(".diary .badge")) == ["Now"]
      and tab.count(css(".diary li:first-child .badge")) == 1
    expect tab.texts(css(".cause")) == [
      "Encouraged by bo and ann",
      "Encouraged by ann and bo",
      "Encouraged by ann",
      "All its own idea",
    ]
    expect tab.texts(css(".remark")) == [
      "bo praised this",
      "ann scolded this",
      "ann served a meal",
      "Ate a treat from gus",
      "bo praised this",
      "ann praised this: “They were old anyway”",
      "gus left a treat",
    ]
  })
}

test "a note is shown without the spaces at its ends, and a blank one not at all" with test_tabs {
  play(() => {
    home = household([napping])
    for (person, note) in [(home.bo, "   "), (home.ann, "  Good cat  ")] {
      tab = person.open_tab("/pets/{home.id}")
      tab.type("Note", note)
      tab.click("Praise")
    }

    expect home.gus.open_tab("/pets/{home.id}").texts(css(".remark"))
      == ["bo praised this", "ann praised this: “Good cat”"]
  })
}

test "a reader abroad turns the same pages, and also sees their own times" with test_tabs {
  play(() => {
    id = adopt(joined("ann"), [napping], "America/New_York")  // It's 4:00 AM there.
    wait(45h)
    tab = open_abroad("ann", "Asia/Kolkata", "/pets/{id}")
    expect tab.is_visible("Diary for Wednesday") and tab.is_disabled("Next day")
    expect tab.texts(css(".diary time")) == ["1:00 AM", "12:00 AM"]
    expect tab.texts(css(".when small")) == ["11:30 AM for you", "10:30 AM for you"]
    expect tab.texts(css(".diary .badge")) == ["Now"]
    tab.click("Previous day")
    expect tab.count(css(".diary .badge")) == 0
    expect tab.is_visible("24 hours, 0 of mischief · New York time")
      and tab.value("Day") == "2027-03-02"
    tab.type("Day", "2027-03-01")
    tab.press("enter")
    expect tab.count(css(".diary li")) == 20 and tab.is_disabled("Previous day")
    tab.click("Only mischief")
    expect tab.is_visible("Not one bit of mischief. Suspicious.")

    tab.visit("/pets/{id}?day=9999-12-31")
    expect tab.is_visible("Diary for Wednesday")
    tab.visit("/pets/{id}?day=0001-01-01")
    expect tab.is_visible("Diary for Monday")
  })
}

test "the switch leaves just the mischief" with test_tabs {
  play(() => {
    ann = joined("ann")
    id = adopt(ann, [napping, chewing])
    wait(14h)
    names = whole_diary(ann, id).reversed().map(line => line.activity.title())
    mischief = names.filter(name => name == "Chewing slippers")
    tab = ann.open_tab("/pets/{id}")
    expect tab.texts(css(".what strong")) == names and 0 < mischief.size < 15
    tab.click("Only mischief")
    expect tab.texts(css(".what strong")) == mischief
    expect tab.is_visible("15 hours, {mischief.size} of mischief · UTC time")
  })
}

test "people who visit at the same time all read one diary, with each hour once" {
  gap_ms = each(-8..=8)
  play(() => {
    home = household([napping, chewing])
    people = [home.ann, home.bo, home.gus]
    move_clock(20h)
    diaries = race(3, gap_ms, i => whole_diary(people[i], home.id))
    expect diaries[0].size == 21 and is_hourly(diaries[0])
    expect diaries[1] == diaries[0] and diaries[2] == diaries[0]
  })
}

test "a restart changes nothing that has been read" {
  play(() => {
    ann = joined("ann")
    id = adopt(ann, [napping, chewing])
    care_for(ann, id, :praise)
    wait(5h)
    earlier = whole_diary(ann, id)
    kill()
    wait(30h)
    start([])
    later = whole_diary(ann, id)
    expect later[..6] == earlier and later.size == 36 and is_hourly(later)
  })
}

test "a crash or a failing disk neither repeats an hour nor doubles a treat" {
  play(() => {
    ann = joined("ann")
    id = adopt(ann, [napping, chewing])
    wait(3h)
    (same_call, treat) =
      (ann.with_header("idempotency-key", "k1"), Server.care.give(id, :treat, 0, ""))
    _ = simulate(() => same_call.post_call(treat))
    same_call.send(treat)
    lines = whole_diary(ann, id)
    expect lines.map(line => Int(line.remarks.size)) == [0, 0, 0, 1] and is_hourly(lines)
  })
}

test "the week has a square for each hour, and opens a day of the diary" with test_tabs {
  play(() => {
    ann = joined("ann")
    id = adopt(ann, [napping], "America/New_York")
    kill()
    wait(24h * 14)  // It's 5:00 AM on Monday there, and the clocks went forward on Sunday.
    start([])
    again = signed_in("ann")
    again.send(Server.activities.add(id, typed(chewing), all_day))
    again.send(Server.activities.remove(id, 0, "napping"))
    wait(2h)

    tab = again.open_tab("/pets/{id}")
    expect tab.texts(css(".week button small")) == ["Mon", "Sun", "Sat", "Fri", "Thu", "Wed", "Tue"]
    expect tab.texts(css(".week li")) == ["Rest 149h", "Play 0h", "Mischief 2h", "Scrounging 0h"]
    expect tab.count(css(".slot .kind-rest")) == 5 * 24 + 23 + 6
    expect tab.attribute(css(".slot:nth-of-type(8) .kind-mischief"), "data-tip")
      == "7:00 AM: chewing slippers"
    tab.click("Open the diary for Sunday")
    expect tab.is_visible("23 hours, 0 of mischief · New York time")
    expect tab.texts(css(".diary time"))[20..] == ["3:00 AM", "1:00 AM", "12:00 AM"]
    lines = whole_diary(again, id)
    expect lines.size == 14 * 24 + 3 and is_hourly(lines)
  })
}

test "someone who changes their name is given the new one throughout" with test_tabs {
  play(() => {
    home = household([napping])
    care_for(home.bo, home.id, :praise)
    tab = home.bo.open_tab("/account")
    tab.type("Your name in the diary", "Grandpa")
    tab.click("Change name")
    expect whole_diary(home.ann, home.id)[0].remarks[0].name == "Grandpa"
  })
}
