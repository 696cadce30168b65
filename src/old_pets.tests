import codec
import sha256
import server/scenarios { move_clock }
import ../share/day { all_day, by_part, Part }
import ./diary { Line }
import ./helpers { bars, care_for, is_hourly, look, whole_diary }
import ./old_disks { play_in_old_household, returning }
import ./pet_settings
import ./pets

with scenarios

fn fingerprint(lines: [Line]) -> Text {
  told = lines.map(
    line => Text(
      "{line.starts} {line.activity.name} {line.hunger} {line.encouraged_by.join(",")} {line.treat_from else ""}"
    )
  )

  codec.hex(sha256.sha256(told.join("\n")))
}

// The expected values are what commit 60c3889 gave for this same scene.
test "an old pet that's only visited lives hour for hour as it would have" {
  play_in_old_household(:no_routine, home => {
    move_clock(24h * 7)
    chart = bars(home)
    expect chart.all(bar => bar.ticks == all_day)
    expect not home.gus.send(Server.pets.overview(home.id)).sleeps_at_night
    for part in Part.all {
      expect chart.map(bar => bar.strength.at(part)) == [59, 40, 50, 20]
      expect chart.all(bar => bar.percent_chance.at(part) == bar.percent_chance.morning)
    }

    for _ in 0..4 {
      _ = look(home.gus, home.id)
      move_clock(24h * 7)
    }

    lines = whole_diary(returning("bo"), home.id)
    expect lines.size == 7 + 35 * 24 and is_hourly(lines)
    expect fingerprint(lines) == "dee8ab06fef72d9e64554af7e9690a6fb76826da060771fb96e23ac4654a5aaf"
  })
}

test "the hour that's under way at the upgrade keeps the part in which it began" {
  play_in_old_household(:no_routine, home => {
    move_clock(10m)
    home.ann.send(Server.pet_settings.set_zone(home.id, "UTC"))  // It's 15:10 there.
    pet = home.bo.send(Server.pets.overview(home.id))
    expect pet.zone == "UTC" and pet.hours_behind == 0 and pet.part is :morning
  })
}

test "new praise of an old pet is a share of its own, beside what the same person gave before" {
  play_in_old_household(:no_routine, home => {
    move_clock(24h * 7)
    while look(home.bo, home.id).habit_id != 0 { move_clock(1h) }
    (now, was) = (look(home.bo, home.id).part, bars(home)[0])
    care_for(home.bo, home.id, :praise)
    bar = bars(home)[0]
    expect bar.strength == by_part(part => was.strength.night + if part == now { 40 } else { 10 })
    expect was.praise.any(it => it.name == "bo") and bar.praise.size == was.praise.size
  })
}
