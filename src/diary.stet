// Reading the diary. Its days are those of the pet's own time zone, so each page is the same for
// everyone, wherever they are.
import time
import zone { Zone }
import server/backend { User }
import ../share/act { Act }
import ../share/activity { Activity }
import ../share/hunger { Hunger }
import ./access { Visitor }
import ./account { name_of }
import ./hours { clock_at, day_of, hours_on, start_of, zone_named }
import ./state { State }

pub data Remark { name: Text, act: Act, note: Text }

// `clock` is when the hour began in the pet's time zone. People are given by name.
pub data Line {
  key starts: Moment,
  clock: time.TimeOfDay,
  activity: Activity,
  hunger: Hunger,
  encouraged_by: List<Text>,
  treat_from: Text?,
  remarks: List<Remark>,
}

// The newest line comes first.
pub data DiaryPage { day: time.Date, first_day: time.Date, last_day: time.Date, lines: List<Line> }

// With no day this gives the latest page, and for a day outside the pet's life, the nearest.
export query page(user: User, db: State, pet_id: Text, day: time.Date?) -> DiaryPage {
  visitor = access.visitor(db, user, pet_id, :look)
  pet = visitor.pet(db)
  home = zone_named(pet.zone)
  (first_day, last_day) = (day_of(home, pet.life.first_hour), day_of(home, pet.life.hour))
  shown = max(first_day, min(last_day, day else last_day))
  lived = hours_on(home, shown).filter(hour => pet.life.has_lived(hour))
  lines = lived.reversed().map(hour => line(db, visitor, home, hour))
  DiaryPage { day: shown, first_day, last_day, lines }
}

fn line(db: State, visitor: Visitor, home: Zone, hour: Int) -> Line {
  entry = visitor.entry(db, hour)
  Line {
    starts: start_of(hour),
    clock: clock_at(home, hour),
    activity: entry.activity,
    hunger: entry.hunger,
    encouraged_by: entry.encouraged_by.map(id => name_of(db, id)),
    treat_from: entry.treat_from.map(id => name_of(db, id)),
    remarks: visitor.deeds(db, hour)
      .map(deed => Remark { name: name_of(db, deed.person_id), act: deed.act, note: deed.note }),
  }
}

pub data HourGlance { clock: time.TimeOfDay, activity: Activity }
pub data DayGlance { key day: time.Date, hours: List<HourGlance> }

// The last seven days, or as many as the pet has lived, beginning with the latest.
export query week(user: User, db: State, pet_id: Text) -> List<DayGlance> {
  visitor = access.visitor(db, user, pet_id, :look)
  pet = visitor.pet(db)
  home = zone_named(pet.zone)
  var days = List<DayGlance>()
  for days_ago in 0..7 {
    day = day_of(home, pet.life.hour).plus_days(-days_ago) else break
    lived = hours_on(home, day).filter(hour => pet.life.has_lived(hour))
    glances = lived.map(hour => HourGlance {
      clock: clock_at(home, hour),
      activity: visitor.entry(db, hour).activity,
    })

    if not lived.is_empty() { days.push(DayGlance { day, hours: glances }) }
  }

  days
}
