// Naming a new pet, and listing what it can do and when.
import editing { Draft }
import icons { Icon }
import locale
import router
import ../../share/activity { Listing, max_activities, TypedActivity }
import ../../share/day { all_day, ByPart, Ticks }
import ../../share/profile { Profile }
import ../../src/pets { Adoption }
import ./kinds { KindOptions, kinds_hint }
import ./layout { HomeLayout }
import ./parts { Tick, TickRow, ticks_hint }
import ./presses { row_adder }
import ./profile_fields { ProfileFields }

data Line { key id: Int, activity: TypedActivity, ticks: Ticks = all_day }
data Papers { profile: Profile, lines: List<Line> = suggestions }

const awake: Ticks = ByPart { ..all_day, night: false }
const in_daylight: Ticks = ByPart { ..awake, evening: false }

const suggestions: List<Line> = [
  Line { id: 1, activity: TypedActivity { name: "napping", kind: :rest } },
  Line {
    id: 2,
    activity: TypedActivity { name: "dozing in the sun", kind: :rest },
    ticks: in_daylight,
  },
  Line { id: 3, activity: TypedActivity { name: "chasing a ball", kind: :play }, ticks: awake },
  Line { id: 4, activity: TypedActivity { name: "chewing slippers", kind: :mischief } },
  Line {
    id: 5,
    activity: TypedActivity { name: "digging up the fern", kind: :mischief },
    ticks: awake,
  },
  Line {
    id: 6,
    activity: TypedActivity { name: "begging for scraps", kind: :scrounging },
    ticks: awake,
  },
]

view AdoptScreen() at "/adopt" in HomeLayout {
  live cards = await Server.pets.mine()
  live adder = row_adder()
  var draft = Draft<Papers>.blank()

  fn adopt(papers: Papers) {
    activities = papers.lines.map(line => Listing { activity: line.activity, ticks: line.ticks })
    zone = locale.zone_name() else "UTC"
    adoption = Adoption { profile: papers.profile, activities, zone }
    id = await @adder.add(
      shown: @cards,
      fetch: () => await Server.pets.mine(),
      id_if_alike: card => if card.profile == papers.profile.trimmed() { card.id } else { none },
      save: press => await Server.pets.adopt(adoption, _press: press),
    )

    router.push("/pets/{id}")
  }

  <title>"Adopt a pet"</title>
  <form class="papers" edits={edit @draft} key={1} on.submit={await adopt(form)}>
    <hgroup>
      <h1>"Adopt a pet"</h1>
      <p>"You'll be its organizer, and can change all of this later."</p>
    </hgroup>
    <div class="card"><ProfileFields profile={edit @draft.profile}/></div>
    <div class="card stack">
      <hgroup>
        <h2>"What can it spend an hour doing?"</h2>
        <p>"{ticks_hint} {kinds_hint}"</p>
      </hgroup>
      for i, line in @draft.lines {
        <div class="stack listing">
          <LineFields
            number={i + 1}
            activity={edit @draft.lines[i].activity}
            on.remove={_ = @draft.lines.remove(i)}
          />
          <TickFields
            activity={line.activity.name.value() else "activity {i + 1}"}
            ticks={edit @draft.lines[i].ticks}
          />
        </div>
      }
      if @draft.lines.size < max_activities {
        <button type="button" on.click={@draft.lines.add().id.set(Random.below(1 << 50))}>
          <Icon name={icons.plus}/>
          "Add another"
        </button>
      }
    </div>
    <footer><button class="primary">"Bring it home"</button></footer>
  </form>
}

view LineFields(number: Int, edit activity: Draft<TypedActivity>, on.remove) {
  <div class="line">
    <div>
      <input
        aria-label="Activity {number}"
        value={edit @activity.name}
        autocapitalize="none"
        required
      />
    </div>
    <select aria-label="Kind of activity {number}" value={edit @activity.kind}>
      <KindOptions/>
    </select>
    <button
      type="button"
      class="ghost icon"
      aria-label="Remove activity {number}"
      on.click={on.remove()}
    >
      <Icon name={icons.x}/>
    </button>
  </div>
}

view TickFields(activity: Str, edit ticks: Draft<Ticks>) {
  <TickRow activity={activity}>
    <Tick activity={activity} part={:morning} checked={edit @ticks.morning}/>
    <Tick activity={activity} part={:afternoon} checked={edit @ticks.afternoon}/>
    <Tick activity={activity} part={:evening} checked={edit @ticks.evening}/>
    <Tick activity={activity} part={:night} checked={edit @ticks.night}/>
  </TickRow>
}
