// The organizer's list of what a pet can do, and when.
import widgets/dialog
import ../../share/day { Part }
import ../../share/isolation { isolated }
import ../../src/activities
import ../../src/chart { HabitBar }
import ./kinds { KindBadge, KindOptions, kinds_hint }
import ./layout { Field }
import ./parts { Tick, TickRow, ticks_hint }
import ./presses { new_press }
import ./rename_dialog { RenameDialog }

pub view ActivitiesCard(pet_id: Text, habits: List<HabitBar>) {
  // This is a copy from when the control was opened, so it doesn't follow another screen's changes.
  var renaming: HabitBar? = none

  <div class="card stack">
    <hgroup>
      <h2>"Things it can do"</h2>
      <p>"{ticks_hint} {kinds_hint}"</p>
    </hgroup>
    <ul class="list">
      for habit in habits {
        <ActivityRow pet_id={pet_id} habit={habit} on.rename={@renaming = habit}/>
      }
    </ul>
    <form
      class="inline-form"
      on.submit={
        // allow(unchecked-edit): This only adds, and its ticks start from no saved value.
        await Server.activities.add(pet_id, form, _press: new_press())
        form.reset()
      }
    >
      <Field
        label="Something new"
        name="name"
        placeholder="stealing socks"
        required
        autocomplete="off"
        autocapitalize="none"
      />
      <label>"Kind" <select name="kind" value="mischief"><KindOptions/></select></label>
      <TickRow activity="the new activity">
        for part in Part.all {
          <Tick activity="the new activity" part={part} name={part.name} checked/>
        }
      </TickRow>
      <button>"Add"</button>
    </form>
  </div>
  if @renaming is some(opened) {
    <RenameDialog
      key={opened.id}
      pet_id={pet_id}
      opened={opened}
      habits={habits}
      on.close={@renaming = none}
    />
  }
}

view ActivityRow(pet_id: Text, habit: HabitBar, on.rename) {
  fn remove() {
    name = copy habit.activity.name  // `habit` follows any change while the question is open.
    question = "Take “{isolated(name)}” off the list?"
    detail = "The habit will be forgotten. The diary keeps the hours that were spent on it."
    if await dialog.confirm(question, detail: detail, accept: "Take it off", is_destructive: true) {
      await Server.activities.remove(pet_id, habit.id, name)
    }
  }

  <li class="listing">
    <div class="name">{isolated(habit.activity.title())}</div>
    <KindBadge kind={habit.activity.kind}/>
    <button
      class="ghost"
      aria-label="Rename {isolated(habit.activity.name)}"
      on.click={on.rename()}
    >
      "Rename"
    </button>
    <button
      class="ghost"
      aria-label="Remove {isolated(habit.activity.name)}"
      on.click={await remove()}
    >
      "Remove"
    </button>
    <TickRow activity={habit.activity.name}>
      for part in Part.all { <SavedTick pet_id={pet_id} habit={habit} part={part}/> }
    </TickRow>
  </li>
}

// It shows a press at once, and goes back if that's refused.
view SavedTick(pet_id: Text, habit: HabitBar, part: Part) {
  live unsaved = Server.activities.set_tick.pending.last_where(
    call => call.args.pet_id == pet_id and call.args.id == habit.id and call.args.part == part
  )

  <Tick
    activity={habit.activity.name}
    part={part}
    checked={@unsaved?.args.is_allowed else habit.ticks.at(part)}
    on.change={Server.activities.set_tick(pet_id, habit.id, part, checked)}
  />
}
