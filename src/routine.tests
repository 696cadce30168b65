// When a pet can do things: the ticks, its sleep and the parts of its day.
import test_tabs { BrowserTab, css }
import time
import server/scenarios { move_clock, wait }
import ../share/activity { Activity }
import ../share/day { all_day, ByPart, Part }
import ./account { joined, signed_in }
import ./activities
import ./diary { Line }
import ./helpers {
  ball_id, bars, biscuit, biscuit_with_routine, care_for, chasing, chewing, Home, household_of,
  is_hourly, look, nap_id, napping, only_in, only_pet, race, set_tick, slippers_id,
  stop_and_copy_disk, whole_diary,
}
import ./main { play, play_on_disk }
import ./pet_settings
import ./pets { Adoption }

with scenarios

test "whatever would leave a part or an activity without is refused, and changes nothing" {
  play(() => {
    home = household_of(biscuit_with_routine())
    set_tick(home, slippers_id, :evening, false)
    was = bars(home)
    no_morning = "That would leave nothing to do in the morning."
    expect set_tick(home, ball_id, :morning, false) fails e and e.message == no_morning
    expect home.ann.send(Server.activities.remove(home.id, ball_id, "chasing a ball")) fails e
      and e.message == no_morning
    expect home.ann.send(Server.activities.remove(home.id, nap_id, "napping")) fails e
      and e.message == "That would leave nothing to do in the evening."
    expect set_tick(home, slippers_id, :night, false) fails e
      and e.message == "That would leave no part of the day for “chewing slippers”."
    sulking = only_in(Activity { name: "sulking" }, [])
    expect home.ann.send(Server.activities.add(home.id, sulking.activity, sulking.ticks)) fails e
      and e.message == "That would leave no part of the day for “sulking”."
    expect set_tick(home, 3, :night, true) fails e and e.message == "That's no longer on the list."
    expect bars(home) == was
  })
}

test "an adoption with a gap is refused, and each gap is named" {
  (activities, gaps) = each(
    ([only_in(napping, [:morning, :afternoon, :evening])].list(), "nothing to do at night"),
    (
      [only_in(napping, []), only_in(chasing, [:morning, :afternoon]), only_in(chewing, [])].list(),
      "nothing to do in the evening or at night, and no part of the day for “napping” or “chewing slippers”",
    ),
  )

  play(() => {
    ann = joined("ann")
    expect ann.send(Server.pets.adopt(Adoption { ..biscuit_with_routine(), activities })) fails e
      and e.message == "That would leave {gaps}."
    expect ann.send(Server.pets.mine()).is_empty()
  })
}

test "only the organizer changes the ticks or the switch" {
  play(() => {
    home = household_of(biscuit_with_routine())
    for member in [home.bo, home.gus] {
      expect member.send(Server.activities.set_tick(home.id, nap_id, :morning, true)) fails e
        and e.kind is :forbidden
      expect member.send(Server.pet_settings.set_sleep(home.id, false)) fails e
        and e.kind is :forbidden
    }
  })
}

test "of two unticks at once that would empty the afternoon, exactly one succeeds" {
  gap_ms = each(-8..=8)
  play(() => {
    home = household_of(biscuit_with_routine())
    replies = race(
      2,
      gap_ms,
      id => home.ann.post_call(Server.activities.set_tick(home.id, id, :afternoon, false)),
    )
    expect replies.count(reply => reply.status() == 200) == 1
    expect replies.count(reply => reply.contains("nothing to do in the afternoon")) == 1
    expect bars(home).count(bar => bar.ticks.afternoon) == 1
  })
}

test "a pet finishes an hour that's unticked, can be praised for it, and keeps its praise" {
  play(() => {
    home = household_of(biscuit_with_routine())
    care_for(home.ann, home.id, :praise)
    set_tick(home, nap_id, :morning, true)
    set_tick(home, ball_id, :morning, false)
    care_for(home.bo, home.id, :praise)
    expect bars(home)[ball_id].strength.morning == 100
    move_clock(24h)
    lines = whole_diary(home.gus, home.id)
    expect lines[..3].map(line => line.activity) == [chasing, napping, napping]
    expect bars(home)[ball_id].strength.morning == 92
  })
}

type Change = nothing | move | tick | stay_awake

// Nobody visits until 9:10 on Wednesday, and then this change is the first thing to arrive.
fn after_two_days(home: Home, change: Change) {
  move_clock(48h + 10m)
  match change {
    :nothing => {}
    :move => home.ann.send(Server.pet_settings.set_zone(home.id, "Asia/Tokyo"))
    :tick => set_tick(home, nap_id, :morning, true)
    :stay_awake => home.ann.send(Server.pet_settings.set_sleep(home.id, false))
  }
}

test "a change after a gap leaves every earlier hour as it would have been" {
  var homes = List<Home>(), files = List<(Text, List<u8>)>(), diaries = List<List<Activity>>()
  play(() => {
    homes.push(household_of(biscuit_with_routine()))
    files = stop_and_copy_disk()
  })

  home = homes[0]
  for change in Change.all {
    play_on_disk(files.map(file => (file.0[..], file.1[..])), () => {
      after_two_days(home, change)
      diaries.push(whole_diary(home.gus, home.id).map(line => line.activity))
    })
  }

  expect diaries[0].size == 49 and diaries.all(diary => diary == diaries[0])
}

test "after a move, praise goes to the part in which the hour began" {
  play(() => {
    home = household_of(biscuit_with_routine())
    after_two_days(home, :move)
    expect look(home.bo, home.id).activity == chasing
    move_clock(10m)
    care_for(home.bo, home.id, :praise)
    expect bars(home)[ball_id].strength
      == ByPart { morning: 60, afternoon: 30, evening: 30, night: 30 }
    move_clock(40m)
    next = look(home.bo, home.id)
    expect next.part is :evening and [napping, chewing].has(next.activity)
  })
}

test "after 100 days, a change waits until the diary has caught up" {
  play(() => {
    home = household_of(biscuit_with_routine())
    move_clock(24h * 100)
    (ann, moving) = (signed_in("ann"), Server.pet_settings.set_zone(home.id, "Asia/Tokyo"))
    expect ann.send(moving) fails e and e.message.contains("still catching up")
    _ = look(ann, home.id)
    ann.send(moving)
    pet = look(ann, home.id)
    expect pet.hours_behind == 0 and pet.part is :morning and pet.activity == chasing
  })
}

// Biscuit chews all evening, naps all night and chases its ball all day.
fn diary_of_clockwork_pet(zone: Str, days: Int) -> List<Line> {
  activities = [
    only_in(napping, [:night]),
    only_in(chasing, [:morning, :afternoon]),
    only_in(chewing, [:evening]),
  ]
  home = household_of(Adoption { ..biscuit_with_routine(zone), activities })
  move_clock(24h * days)
  ann = signed_in("ann")
  for _ in 0..days / 90 { _ = look(ann, home.id) }
  whole_diary(ann, home.id)
}

test "in Kolkata it's night at 6:30, and morning at 7:30" {
  play(() => {
    lines = diary_of_clockwork_pet("Asia/Kolkata", 1)[16..18]
    expect lines.map(line => "{line.clock} {line.activity.name}")
      == ["06:30:00 napping", "07:30:00 chasing a ball"]
  })
}

test "in Kolkata the moon goes by the clock, and Home and the chart by the hour" with test_tabs {
  play(() => {
    home = household_of(biscuit([napping], "Asia/Kolkata"))
    wait(16h + 20m)  // It's 6:50 on Tuesday there.
    tab = home.gus.open_tab("/pets/{home.id}")
    for (gap, part, moons) in [(0m, Part.night, 1), (20m, Part.night, 0), (25m, Part.morning, 0)] {
      wait(gap)
      expect tab.is_visible("It's {part.name} for Biscuit")
      expect tab.texts(css("[role=tab][aria-selected=true]")) == [part.label]
      expect tab.count(css(".room.night")) == moons and tab.count(css(".room .stars")) == moons
    }
  })
}

test "London's nights have eight and ten hours when its clocks change" {
  set_time_limit(2m)
  play(() => {
    lines = diary_of_clockwork_pet("Europe/London", 245)
    expect lines.size == 245 * 24 + 1 and is_hourly(lines)
    for (noon, naps) in [("03-26", 9), ("03-27", 8), ("10-29", 9), ("10-30", 10)] {
      from = time.parse("2027-{noon}T12:00:00Z") else never
      expect lines.count(line => from <= line.starts < from + 24h and line.activity == napping)
        == naps
    }
  })
}

test "in Settings a tick is saved at once, or goes back with the reason" with test_tabs {
  play(() => {
    home = household_of(biscuit_with_routine())
    tab = home.ann.open_tab("/pets/{home.id}/settings")
    (ball, nap) = ("Allow chasing a ball in the morning", "Allow napping in the morning")
    expect tab.is_checked(ball) and not tab.is_checked(nap)
    tab.click(ball)
    expect tab.has_text(css("body"), "That would leave nothing to do in the morning.")
    expect tab.is_checked(ball)

    tab.set_network(:late_request(5s))
    for tick in [nap, ball] { tab.click(tick) }
    expect tab.is_checked(nap) and not tab.is_checked(ball)
    wait(20s)
    expect bars(home).map(bar => bar.ticks.morning) == [true, false, false]
  })
}

test "a new activity starts with all four ticks, and is added with those that are left"
    with test_tabs {
  play(() => {
    home = household_of(biscuit_with_routine())
    tab = home.ann.open_tab("/pets/{home.id}/settings")
    tab.type("Something new", "howling")
    for part in Part.all { tab.click("Allow the new activity {part.during}") }
    tab.click("Add")
    expect tab.is_visible("That would leave no part of the day for “howling”.")
    tab.click("Allow the new activity at night")
    tab.click("Add")
    wait(1s)
    tab.type("Something new", "sulking")
    tab.click("Add")
    expect bars(home)[3..].map(bar => bar.ticks)
      == [ByPart { morning: false, afternoon: false, evening: false, night: true }, all_day]
  })
}

test "the adoption form sends its ticks, and says what would be left without" with test_tabs {
  play(() => {
    ann = joined("ann")
    tab = ann.open_tab("/adopt")
    tab.type("Name", "Biscuit")
    for name in ["napping", "chewing slippers"] { tab.click("Allow {name} at night") }
    tab.click("Bring it home")
    expect tab.is_visible("That would leave nothing to do at night.")
    tab.click("Add another")
    expect Part.all.all(part => tab.is_checked("Allow activity 7 {part.during}"))
    tab.type("Activity 7", "howling")
    tab.click("Allow howling in the morning")
    tab.click("Bring it home")
    listed = ann.send(Server.activities.habits(only_pet(ann)))
    expect listed.map(
      bar => Part.all.filter(part => bar.ticks.at(part)).map(part => part.name[..1]).join("")
    ) == ["mae", "ma", "mae", "mae", "mae", "mae", "aen"]
  })
}

test "the suggested pet never dozes in the dark, and by night only naps or chews" with test_tabs {
  play(() => {
    ann = joined("ann")
    tab = ann.open_tab("/adopt")
    tab.resize(390, 800)
    tab.type("Name", "Biscuit")
    tab.click("Bring it home")
    tab.close()
    move_clock(24h * 28)
    lines = whole_diary(ann, only_pet(ann))
    dozing = lines.filter(line => line.activity.name == "dozing in the sun")
    expect not dozing.is_empty() and dozing.all(line => 7 <= line.clock.hour < 17)
    nights = lines.filter(line => line.clock.hour is not 7..=21)
    expect nights.size == 28 * 9
    expect Set.of(nights.map(line => line.activity.name)).keys().sorted()
      == ["chewing slippers", "napping"]
  })
}

// Each tick has room for a thumb. This tabs through them all, and presses the last.
fn expect_ticks_in_reach(tab: BrowserTab, names: [Text]) {
  expect tab.bounding_boxes(css(".tick"))
    .all(box => box.width >= 64.0 and 40.0 <= box.height <= 64.0)
  tab.focus("Allow {names[0]} in the morning")
  for name in names {
    for part in Part.all {
      var presses = 0
      while not tab.is_focused("Allow {name} {part.during}") {
        presses += 1
        expect presses <= 4  // An activity has up to three other controls.
        tab.press("tab")
      }
    }
  }

  tab.press("space")
  expect not tab.is_checked("Allow {names[names.size - 1]} at night")
}

test "24 activities fit a phone, and the keyboard reaches each tick" with test_tabs {
  set_time_limit(10m)
  play(() => {
    tab = joined("ann").open_tab("/adopt")
    tab.resize(390, 800)
    tab.type("Name", "Biscuit")
    names = List.filled_by(24, n => Text("{n}".pad_start(50, 'w')))
    for i, name in names {
      if i >= 6 { tab.click("Add another") }
      tab.type("Activity {i + 1}", name)
    }

    expect_ticks_in_reach(tab, names)
    expect not tab.overflows_horizontally(css("html"))
    tab.click("Bring it home")
    for part in Part.all {
      tab.click(test_tabs.role(:tab, part.label))
      for column in [".habits .name", ".bar strong", ".chance"] {
        expect tab.count(css(column)) == 24
      }

      expect not tab.overflows_horizontally(css("html"))
        and not tab.overflows_horizontally(css("[role=tablist]"))
    }

    tab.click("Settings")
    expect_ticks_in_reach(tab, names[..23])
    expect not tab.overflows_horizontally(css("html"))
  })
}
