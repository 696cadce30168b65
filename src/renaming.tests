// Correcting an activity's name. Biscuit naps from noon and through the night, chases a ball until
// 17:00, and is "chewing slipers" from then until 7:00.
import calls { CallError }
import server/scenarios { move_clock, TestClient }
import ../share/activity { Activity }
import ../share/day { all_day }
import ./account { joined }
import ./activities { HabitBar }
import ./diary { Line, whole_diary }
import ./helpers {
  biscuit_with_routine, care_for, Home, household_of, look, race, stop_and_copy_disk,
}
import ./main { play, play_on_disk }

with scenarios

const ball_id = 1
const slippers_id = 2
const slip = "chewing slipers"

fn household_with_slip() -> Home {
  var adoption = biscuit_with_routine()
  adoption.activities[slippers_id].activity.name = slip
  household_of(adoption)
}

fn bars(home: Home) -> List<HabitBar> { home.gus.send(Server.activities.habits(home.id)) }

fn names(home: Home) -> List<Text> { bars(home).map(bar => Text(bar.activity.name)) }

// Ann renames it from a screen that's up to date.
fn rename(home: Home, id: Int, name: Str) fails CallError {
  home.ann.send(Server.activities.rename(home.id, id, names(home)[id], name))
}

test "a renamed activity keeps all that it has learned, and can be praised and scolded as before" {
  play(() => {
    home = household_with_slip()
    care_for(home.bo, home.id, :praise)
    var expected = bars(home)
    rename(home, ball_id, " fetching ")
    expected[ball_id].activity.name = "fetching"
    expect bars(home) == expected and expected[ball_id].strength.morning == 60
    expect care_for(home.bo, home.id, :praise) fails e
      and e.message == "You've had your say for this hour."
    care_for(home.ann, home.id, :praise)
    expect bars(home)[ball_id].strength.morning == 100
    move_clock(1h)
    care_for(home.bo, home.id, :scolding)
    expect bars(home)[ball_id].strength.morning == 15 + 28 + 28
  })
}

test "after a correction, the pet spends a week as it would have, under the new name" {
  var homes = List<Home>(), files = List<(Text, List<u8>)>(), diaries = List<List<Line>>()
  play(() => {
    homes.push(household_with_slip())
    files = stop_and_copy_disk()
  })

  home = homes[0]
  for is_corrected in [false, true] {
    play_on_disk(files.map(file => (file.0[..], file.1[..])), () => {
      if is_corrected { rename(home, slippers_id, "chewing slippers") }
      move_clock(24h * 7)
      diaries.push(whole_diary(home.gus, home.id))
    })
  }

  var expected = copy diaries[0]
  expect expected.size == 169 and expected.any(line => line.activity.name == slip)
  for edit line in expected {
    if line.activity.kind is :mischief { line.activity.name = "chewing slippers" }
  }

  expect diaries[1] == expected
}

test "the hours that had begun keep their wording, whether or not anyone had looked" {
  is_watched = each(true, false)
  play(() => {
    home = household_with_slip()
    move_clock(1h)
    if is_watched { _ = look(home.gus, home.id) }
    rename(home, ball_id, "fetching")
    move_clock(1h)
    expected: List<Text> = ["chasing a ball", "chasing a ball", "fetching"]
    expect whole_diary(home.gus, home.id).map(line => Text(line.activity.name)) == expected
    week = home.gus.send(Server.diary.week(home.id))
    expect week[0].hours.map(hour => Text(hour.activity.name)) == expected
  })
}

test "a new name has 1 to 50 characters, and isn't another activity's" {
  play(() => {
    home = household_with_slip()
    was = bars(home)
    for (name, reason) in [
      (Text("   "), "Enter a name."),
      (Text(""), "Enter a name."),
      ("w".repeat(51), "Keep the name to 50 characters."),
      (Text(" NAPPING "), "“NAPPING” is already on the list."),
    ] {
      expect rename(home, slippers_id, name) fails e and e.message == reason
      expect bars(home) == was
    }

    for name in [Text(slip), "Chewing Slipers", "w".repeat(50), "é".repeat(50), "w"] {
      rename(home, slippers_id, name)
      expect names(home) == ["napping", "chasing a ball", name]
    }

    rename(home, slippers_id, " {"w".repeat(50)} ")  // The spaces aren't counted.
    expect names(home)[slippers_id] == "w".repeat(50)
  })
}

fn refusal(person: TestClient, pet_id: Str) -> CallError {
  person.send(Server.activities.rename(pet_id, slippers_id, slip, "sulking")) catch e { return e }
  panic("it was accepted")
}

test "only the organizer renames, and an outsider can't tell that there's a pet" {
  play(() => {
    (home, mal) = (household_with_slip(), joined("mal"))
    for member in [home.bo, home.gus] { expect refusal(member, home.id).kind is :forbidden }
    expect refusal(mal, home.id).kind is :not_found
    expect refusal(mal, home.id) == refusal(mal, "no-such-pet")
    expect names(home)[slippers_id] == slip
  })
}

test "of two changes that want one name at the same moment, just one succeeds" {
  (gap_ms, is_adding) = (each(-8..=8), each(true, false))
  play(() => {
    home = household_with_slip()
    socks = Activity { name: "Stealing socks" }
    attempts = [
      home.ann.new_call(Server.activities.rename(home.id, slippers_id, slip, "stealing socks")),
      if is_adding {
        home.ann.new_call(Server.activities.add(home.id, socks, all_day))
      } else {
        home.ann.new_call(Server.activities.rename(home.id, ball_id, "chasing a ball", socks.name))
      },
    ]

    [first, second] = race(2, gap_ms, i => attempts[i].send()) else never
    if first.status() == 200 {
      expect second.contains("is already on the list.")
      expect names(home) == ["napping", "chasing a ball", "stealing socks"]
    } else {
      expect first.contains("is already on the list.") and second.status() == 200
      expect names(home)[1..].join(", ")
        == if is_adding {
          "chasing a ball, chewing slipers, Stealing socks"
        } else {
          "Stealing socks, chewing slipers"
        }
    }
  })
}

test "of two screens that rename one activity at the same moment, just one succeeds" {
  gap_ms = each(-8..=8)
  play(() => {
    home = household_with_slip()
    wanted: List<Text> = ["chewing shoes", "chewing slippers"]
    attempts = wanted.map(
      name => home.ann.new_call(Server.activities.rename(home.id, slippers_id, slip, name))
    )
    replies = race(2, gap_ms, i => attempts[i].send())
    winner = wanted.find(names(home)[slippers_id]) else never
    expect replies[winner].status() == 200
    expect replies[1 - winner].contains("Another screen has renamed it “{wanted[winner]}”.")
  })
}

test "the old name is free for another activity, which a late save doesn't reach" {
  play(() => {
    home = household_with_slip()
    rename(home, slippers_id, "chewing slippers")
    home.ann.send(Server.activities.add(home.id, Activity { name: slip }, all_day))
    expect names(home) == ["napping", "chasing a ball", "chewing slippers", slip]
    expect refusal(home.ann, home.id).message == "Another screen has renamed it “chewing slippers”."
    home.ann.send(Server.activities.remove(home.id, slippers_id))
    expect refusal(home.ann, home.id).message == "That's no longer on the list."
    expect names(home) == ["napping", "chasing a ball", slip]
  })
}
