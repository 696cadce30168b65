// The organizer's list of what a pet can do.
import widgets/dialog
import ../../share/activity { Activity }
import ../../share/day { all_day }
import ../../src/activities { HabitBar }
import ./kinds { KindBadge, KindOptions, kinds_hint }
import ./layout { Field }

pub view ActivitiesCard(pet_id: Text, habits: List<HabitBar>) {
  fn add(activity: Activity) { await Server.activities.add(pet_id, activity, all_day) }

  <div class="card stack">
    <hgroup>
      <h2>"Things it can do"</h2>
      <p>{kinds_hint}</p>
    </hgroup>
    <ul class="list">
      for habit in habits { <ActivityRow pet_id={pet_id} habit={habit}/> }
    </ul>
    <form
      class="inline-form"
      on.submit={
        await add(form)
        form.reset()
      }
    >
      <Field
        label="Something new"
        name="name"
        placeholder="stealing socks"
        required
        autocomplete="off"
        autocapitalize="none"
      />
      <label>"Kind" <select name="kind" value="mischief"><KindOptions/></select></label>
      <button>"Add"</button>
    </form>
  </div>
}

view ActivityRow(pet_id: Text, habit: HabitBar) {
  fn remove() {
    question = "Take “{habit.activity.name}” off the list?"
    detail = "The habit will be forgotten. The diary keeps the hours that were spent on it."
    if await dialog.confirm(question, detail: detail, accept: "Take it off", is_destructive: true) {
      await Server.activities.remove(pet_id, habit.id)
    }
  }

  <li>
    <div>{habit.activity.title()}</div>
    <KindBadge kind={habit.activity.kind}/>
    <button class="ghost" aria-label="Remove {habit.activity.name}" on.click={await remove()}>
      "Remove"
    </button>
  </li>
}
