// The last seven days, with a colored square for each hour.
import locale
import time
import ../../share/activity { Kind }
import ../../share/day { Part }
import ../../share/isolation { isolated }
import ../../src/diary { DayGlance }

pub view WeekCard(days: List<DayGlance>, open_day: time.Date, on.open: time.Date) {
  <div class="card stack week">
    <h2>"The week at a glance"</h2>
    <div>
      <div class="strip axis muted" aria-hidden="true">
        <span></span>
        for part in [Part.night, Part.morning, Part.afternoon, Part.evening] {
          <small class.night={part is :night}>{part.label}</small>
        }
      </div>
      for glance in days {
        <button
          class="plain strip"
          aria-label="Open the diary for {locale.date(glance.day, :weekday)}"
          aria-current={if glance.day == open_day { "date" }}
          on.click={on.open(glance.day)}
        >
          <small>{locale.date(glance.day, :short_weekday)}</small>
          <Slots glance={glance}/>
        </button>
      }
    </div>
    <ul class="row legend" aria-label="Hours this week">
      for kind in Kind.all {
        hours = days.sum(glance => glance.hours.count(hour => hour.activity.kind == kind))
        <li><span class="swatch square kind-{kind.name}"></span>"{kind.label} {hours}h"</li>
      }
    </ul>
  </div>
}

// When the clocks change, one slot has two squares or none.
view Slots(glance: DayGlance) {
  for slot in 0..24 {
    <span class="slot">
      for i, hour in glance.hours.filter(hour => hour.clock.hour == slot) key i {
        <span
          class="square kind-{hour.activity.kind.name}"
          data-tip="{locale.time(hour.clock)}: {isolated(hour.activity.name)}"
        ></span>
      }
    </span>
  }
}
