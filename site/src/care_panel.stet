// The buttons for praising, scolding, feeding and leaving a treat.
import widgets/toasts
import ../../share/act { Act, Note }
import ../../share/isolation { isolated }
import ../../share/refusals { moved_on }
import ../../src/care { Option }
import ../../src/pets { Overview }
import ./acts { ActIcon }
import ./presses { press_in_hour }

pub view CarePanel(pet: Overview, options: List<Option>) {
  // What the pet was doing when a note was begun. If it moves on while someone is typing, their
  // praise mustn't go to the new activity.
  var noted_habit_id: Int? = none
  live obstacles = Set.of(options.filter_map(option => option.obstacle))

  fn give(act: Act, note: Note) {
    (seen_habit_id, press) = (@noted_habit_id else pet.habit_id, press_in_hour(pet.until))
    await Server.care.give(pet.id, act, seen_habit_id, note, _press: press) catch refusal {
      // They've now been told what it's doing, so another press is meant for that.
      if refusal.code == moved_on { @noted_habit_id = none }
      fail refusal
    }

    @noted_habit_id = none
    toasts.show(response(pet, act), kind: :success)
  }

  <form
    on.submit={
      // allow(unchecked-edit): This only adds to the diary, and replaces nothing.
      await give(form)
      form.reset()
    }
  >
    <div>
      // Enter would press Praise, which may be the opposite of what's meant.
      <input
        name="note"
        aria-label="Note"
        placeholder="Add a few words for the diary, if you like"
        autocomplete="off"
        on.input={
          @noted_habit_id = if value.is_empty() { none } else { @noted_habit_id else pet.habit_id }
        }
        on.keydown.enter.prevent={}
      />
    </div>
    <div class="acts">
      for option in options key option.act {
        <button
          name="act"
          value={option.act.name}
          class.primary={option == options[0]}
          disabled={option.obstacle is not none}
        >
          <ActIcon act={option.act}/>
          {label(option.act)}
        </button>
      }
    </div>
    <p class="muted obstacles">
      for obstacle in @obstacles { <small>"{obstacle} "</small> }
    </p>
  </form>
}

table label(act: Act) -> Str {
  :praise   => "Praise"
  :scolding => "Scold"
  :meal     => "Feed"
  :treat    => "Leave a treat"
}

fn response(pet: Overview, act: Act) -> Text {
  match act {
    :praise => "{isolated(pet.profile.name)} is now keener on {isolated(pet.activity.name)}."
    :scolding => "{isolated(pet.profile.name)} looks sheepish."
    :meal => "{isolated(pet.profile.name)} has eaten, and is full."
    :treat => "Your treat is in the jar, for when {isolated(pet.profile.name)} gets peckish."
  }
}
