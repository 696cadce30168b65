// Correcting an activity's name.
import widgets/dialog
import ../../share/isolation { isolated }
import ../../share/refusals { renamed_elsewhere }
import ../../src/activities
import ../../src/chart { HabitBar }
import ./layout { Field }
import ./presses { new_press }

// `opened` is the activity as it was when this was opened, and `habits` is the list as it is now.
pub view RenameDialog(pet_id: Text, opened: HabitBar, habits: List<HabitBar>, on.close) {
  var seen_name: Text = opened.activity.name
  var conflict: Text? = none

  fn save(name: Text) {
    @conflict = none
    await Server.activities.rename(
      pet_id,
      opened.id,
      @seen_name,
      name,
      _press: new_press(),
    ) catch refusal {
      if refusal.code != renamed_elsewhere { fail refusal }
      @conflict = refusal.message
      return
    }

    on.close()
  }

  // This is like opening it again, but keeps what was typed.
  fn start_from_present_name() {
    if habits.first_where(it => it.id == opened.id) is some(now) { @seen_name = now.activity.name }
    @conflict = none
    Window.focus("new-name")
  }

  <dialog.Dialog aria-labelledby="rename-heading" on.close={on.close()}>
    <form
      data-never-store=""
      on.submit={
        // allow(unchecked-edit): The server checks `seen_name`. A draft would follow a new name unasked.
        await save(form)
      }
    >
      <h2 id="rename-heading">"Rename “{isolated(@seen_name)}”"</h2>
      <Field
        id="new-name"
        label="New name"
        name="name"
        value={opened.activity.name}
        autofocus
        autocomplete="off"
        autocapitalize="none"
      />
      if @conflict is some(reason) {
        <div class="alert warning">
          <div class="stack">
            <p role="alert">"Not saved. {reason}"</p>
            <button type="button" on.click={start_from_present_name()}>
              "Rename that instead"
            </button>
          </div>
        </div>
      }
      <small class="muted">
        "It keeps all of its praise. Hours that are already in the diary keep the old name."
      </small>
      <footer>
        <button type="button" on.click={on.close()}>"Cancel"</button>
        <button class="primary">"Save"</button>
      </footer>
    </form>
  </dialog.Dialog>
}
