// Reading the diary. Its days are those of the pet's own time zone, so each page is the same for
// everyone, wherever they are.
import time
import zone { Zone }
import server/backend { User }
import ../share/act { Act }
import ../share/activity { Activity }
import ../share/hunger { Hunger }
import ./access { Visitor }
import ./hours { clock_at, day_of, hour_at, hours_on, is_near_utc, start_of }
import ./life { Life }
import ./state { State }

pub data Remark { name: Text, act: Act, note: Text }

// `clock` is when the hour began in the pet's time zone. People are given by name.
pub data Line {
  key starts: Moment,
  clock: time.TimeOfDay,
  activity: Activity,
  hunger: Hunger,
  encouraged_by: List<Text>,
  treat_from: Text?,
  remarks: List<Remark>,
}

// The newest line comes first.
pub data DiaryPage { day: time.Date, first_day: time.Date, last_day: time.Date, lines: List<Line> }

// With no day this gives the latest page, and for a day outside the pet's life, the nearest.
export query page(user: User, db: State, pet_id: Text, day: time.Date?) -> DiaryPage {
  claim succeeds == (db.standing(pet_id, user.id) is not none)

  // It has a page for each day from the pet's first to its latest.
  claim if succeeds {
    db.saved_pet(pet_id) is some(pet)
      and result.first_day == day_of(pet.life.home(), pet.life.first_hour)
      and result.last_day == day_of(pet.life.home(), pet.life.hour)
  }

  claim if succeeds and day is some(asked) and result.first_day <= asked <= result.last_day {
    result.day == asked
  }

  // The lines are in order, so no hour has two.
  claim if succeeds {
    every i, later in result.lines {
      every j in 0..i { result.lines[j].starts > later.starts }
    }
  }

  // Each is what was saved for an hour that the pet lived on that day, so it's on no other page.
  claim if succeeds and db.saved_pet(pet_id) is some(pet) {
    every it in result.lines {
      pet.life.has_lived(hour_at(it.starts))
        and day_of(pet.life.home(), hour_at(it.starts)) == result.day
        and it.tells(db, pet_id, hour_at(it.starts))
    }
  }

  // No such hour is left out.
  claim if succeeds and db.saved_pet(pet_id) is some(pet) {
    every hour in pet.life.first_hour..=pet.life.hour {
      if is_near_utc(pet.life.home(), hour) and day_of(pet.life.home(), hour) == result.day {
        any it in result.lines { hour_at(it.starts) == hour }
      }
    }
  }

  visitor = access.visitor(db, user, pet_id, :look)
  pet = visitor.pet(db)
  home = pet.life.home()
  (first_day, last_day) = (day_of(home, pet.life.first_hour), day_of(home, pet.life.hour))
  shown = max(first_day, min(last_day, day else last_day))
  lines = lived_on(pet.life, home, shown).reversed().map(hour => line(db, visitor, home, hour))
  DiaryPage { day: shown, first_day, last_day, lines }
}

fn lived_on(life: Life, home: Zone, day: time.Date) -> List<Int> {
  claim every i, hour in result {
    life.has_lived(hour) and day_of(home, hour) == day and every j in 0..i { result[j] < hour }
  }

  claim every hour in life.first_hour..=life.hour {
    if is_near_utc(home, hour) and day_of(home, hour) == day { result.has(hour) }
  }

  hours_on(home, day).filter(hour => life.has_lived(hour))
}

spec fn Line.tells(self, db: State, pet_id: Str, hour: Int) -> Bool {
  db.saved_entry(pet_id, hour) is some(entry)
    and @activity == entry.activity
    and @hunger == entry.hunger
    and @encouraged_by == entry.encouraged_by.map(id => db.name_in(pet_id, id))
    and @treat_from == entry.treat_from.map(id => db.name_in(pet_id, id))
}

fn line(db: State, visitor: Visitor, home: Zone, hour: Int) -> Line {
  claim result.starts == start_of(hour) and hour_at(result.starts) == hour
  claim result.tells(db, visitor.pet_id(), hour)

  (pet_id, entry) = (visitor.pet_id(), visitor.entry(db, hour))
  Line {
    starts: start_of(hour),
    clock: clock_at(home, hour),
    activity: entry.activity,
    hunger: entry.hunger,
    encouraged_by: entry.encouraged_by.map(id => db.name_in(pet_id, id)),
    treat_from: entry.treat_from.map(id => db.name_in(pet_id, id)),
    remarks: visitor.deeds(db, hour).map(deed => Remark {
      name: db.name_in(pet_id, deed.person_id),
      act: deed.act,
      note: deed.note,
    }),
  }
}

pub data HourGlance { clock: time.TimeOfDay, activity: Activity }
pub data DayGlance { key day: time.Date, hours: List<HourGlance> }

// The last seven days, or as many as the pet has lived, beginning with the latest.
export query week(user: User, db: State, pet_id: Text) -> List<DayGlance> {
  visitor = access.visitor(db, user, pet_id, :look)
  pet = visitor.pet(db)
  home = pet.life.home()
  last_seven_days(pet.life, home).map(day => glance(db, visitor, pet.life, home, day))
}

fn glance(db: State, visitor: Visitor, life: Life, home: Zone, day: time.Date) -> DayGlance {
  // It has the same hours as that day's page, each with the activity that was saved for it.
  spec lived = lived_on(life, home, day)
  claim result.day == day and result.hours.size == lived.size
  claim every i, it in result.hours {
    it.clock == clock_at(home, lived[i])
      and db.saved_entry(visitor.pet_id(), lived[i])?.activity == it.activity
  }

  glances = lived_on(life, home, day).map(hour => HourGlance {
    clock: clock_at(home, hour),
    activity: visitor.entry(db, hour).activity,
  })

  DayGlance { day, hours: glances }
}

fn last_seven_days(life: Life, home: Zone) -> List<time.Date> {
  (first_day, last_day) = (day_of(home, life.first_hour), day_of(home, life.hour))
  var days = List<time.Date>()
  for days_ago in 0..7 {
    if last_day.plus_days(-days_ago) is some(day) and day >= first_day { days.push(day) }
  }

  days
}

// Any two people in a household are sent the same page. Nothing calls these two, which are only
// proved.
pub fn everyone_reads_the_same(
  db: State,
  one: User,
  other: User,
  pet_id: Text,
  day: time.Date?,
) -> Bool {
  claim if succeeds { result }

  page(one, db, pet_id, day) == page(other, db, pet_id, day)
}

pub fn everyone_sees_the_same_week(db: State, one: User, other: User, pet_id: Text) -> Bool {
  claim if succeeds { result }

  week(one, db, pet_id) == week(other, db, pet_id)
}
