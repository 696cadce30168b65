// A bar for each habit, split into the pet's own instinct and what each person's praise has added,
// as those count in one part of the day.
import widgets/tabs
import ../../share/day { Part }
import ../../share/isolation { isolated }
import ../../src/chart { HabitBar }
import ./kinds { KindIcon }
import ./parts { PartIcon }

// Young habits are drawn short, so that there's room to see them grow.
const least_scale = 60

data Teacher { key id: Text, name: Text }

pub view HabitChart(bars: List<HabitBar>, present: Part) {
  var chosen: Part? = none  // Until the reader chooses, it follows the pet's day.
  live part = @chosen else present

  // All four parts have one scale, so that they can be compared.
  live strengths = bars.flat_map(bar => Part.all.map(it => bar.strength.at(it)))
  live scale = max(least_scale, @strengths.max() else 0)
  live teachers = teachers_in(bars)

  <div class="card stack habits">
    <div class="row">
      <h2>"Habits"</h2>
      <small class="muted end">"Chance at its present hunger"</small>
    </div>
    <tabs.Tabs
      id="parts"
      aria-label="Part of the day"
      items={Part.all}
      selected={@part}
      on.select={@chosen = value}
    >
      view label(it) { <PartIcon part={it}/> {it.label} }
    </tabs.Tabs>
    <tabs.Panel id="parts">
      <ol>
        for bar in bars.sorted_by(bar => (not bar.ticks.at(@part), -bar.strength.at(@part))) {
          <Bar bar={bar} part={@part} scale={@scale} teachers={@teachers}/>
        }
      </ol>
    </tabs.Panel>
    <ul class="row legend" aria-label="Key">
      <li><span class="swatch instinct"></span>"Instinct"</li>
      for teacher in @teachers {
        <li>
          <span class="swatch series-{series(@teachers, teacher.id)}"></span>
          "{isolated(teacher.name)}'s praise"
        </li>
      }
    </ul>
    <small class="muted">
      "Praise adds 10 to a habit, which counts four times over in the part of the day when it was given. A scolding takes away a quarter, and a tenth of the praise is forgotten each day."
    </small>
  </div>
}

view Bar(bar: HabitBar, part: Part, scale: Int, teachers: List<Teacher>) {
  <li class="kind-{bar.activity.kind.name}" class.not-allowed={not bar.ticks.at(part)}>
    <div class="label">
      <KindIcon kind={bar.activity.kind}/>
      <span class="name">{isolated(bar.activity.title())}</span>
      <small class="muted chance">{chance_text(bar, part)}</small>
    </div>
    <div
      class="bar"
      role="img"
      tabindex="0"
      aria-label={describe(bar, part)}
      data-tip={describe(bar, part)}
    >
      <span
        class="part instinct"
        style.width="{width(bar.instinct, scale)}%"
        data-tip="Instinct: {bar.instinct}"
      ></span>
      for share in bar.praise {
        <span
          class="part series-{series(teachers, share.person_id)}"
          style.width="{width(share.points.at(part), scale)}%"
          data-tip="{isolated(share.name)}'s praise: {share.points.at(part)}"
        ></span>
      }
      <strong>{bar.strength.at(part)}</strong>
    </div>
  </li>
}

fn width(points: Int, scale: Int) -> F64 { F64(points) * 100.0 / F64(scale) }

// An activity that's allowed is never impossible, so a tiny chance isn't shown as 0.
fn chance_text(bar: HabitBar, part: Part) -> Text {
  if not bar.ticks.at(part) { return "Not allowed" }
  percent = bar.percent_chance.at(part)
  if percent == 0 { "<1%" } else { "{percent}%" }
}

fn describe(bar: HabitBar, part: Part) -> Text {
  from_people =
    bar.praise.map(share => Text(", {share.points.at(part)} from {isolated(share.name)}")).join("")
  "Strength {bar.strength.at(part)}: {bar.instinct} from instinct{from_people}"
}

// They're in the order of their ids, so that colors don't swap when one habit overtakes another.
fn teachers_in(bars: [HabitBar]) -> List<Teacher> {
  var by_id = Map<Text, Teacher>()
  for bar in bars {
    for share in bar.praise {
      by_id[share.person_id] = Teacher { id: share.person_id, name: share.name }
    }
  }

  by_id.values().sorted_by(teacher => teacher.id[..])
}

fn series(teachers: [Teacher], id: Str) -> Int {
  (teachers.find_where(teacher => teacher.id == id) else 0) % 8 + 1
}
