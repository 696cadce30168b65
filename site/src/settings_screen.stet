// Where the organizer changes a pet.
import editing { Draft }
import router
import text_search
import widgets/combobox
import widgets/dialog
import widgets/toasts
import ../../share/isolation { isolated }
import ../../src/activities
import ../../src/pet_settings
import ../../src/pets { Overview }
import ./activities_card { ActivitiesCard }
import ./layout { NameConflicts }
import ./pet_layout { PetLayout }
import ./presses { new_press }
import ./profile_fields { ProfileFields }

view SettingsScreen(pet_id: Text) at "/pets/{pet_id}/settings" in PetLayout {
  live pet = await Server.pets.overview(pet_id)
  live habits = await Server.activities.habits(pet_id)

  <title>"{isolated(@pet.profile.name)}'s settings"</title>
  <h1>"{isolated(@pet.profile.name)}'s settings"</h1>
  if @pet.standing.may(:organize) {
    <div class="spread">
      <ActivitiesCard pet_id={pet_id} habits={@habits}/>
      <div class="stack">
        <SleepCard pet={@pet}/>
        <ProfileForm pet={@pet}/>
        <ZoneForm pet={@pet}/>
        <DeleteCard pet={@pet}/>
      </div>
    </div>
  } else {
    <p>"Only the organizer can change these."</p>
  }
}

view SleepCard(pet: Overview) {
  live unsaved = Server.pet_settings.set_sleep.pending_for(pet.id)

  <div class="card stack">
    <h2>"Sleep"</h2>
    <label>
      <input
        type="checkbox"
        role="switch"
        checked={@unsaved?.sleeps_at_night else pet.sleeps_at_night}
        on.change={Server.pet_settings.set_sleep(pet.id, checked)}
      />
      "Sleeps at night"
    </label>
    <small class="muted">
      "While this is on, its urge to rest is five times as strong from 22:00 to 7:00."
    </small>
  </div>
}

view ProfileForm(pet: Overview) {
  var draft = Draft.of(pet.profile)

  <form
    class="card"
    edits={edit @draft}
    key={pet.id}
    on.submit={
      await Server.pet_settings.update(pet.id, form, _press: new_press())
      toasts.show("Saved.", kind: :success)
    }
  >
    <h2>"Name and looks"</h2>
    <ProfileFields profile={edit @draft}/>
    <NameConflicts/>
    <button>"Save"</button>
  </form>
}

fn zone_option(name: Str) -> combobox.Option {
  combobox.Option { value: name, label: name.replace("_", " ") }
}

view ZoneForm(pet: Overview) {
  var search = ""
  live zones = Server.pet_settings.zones()
  live matches = @zones.map(
    names => names
      .map(name => zone_option(name))
      .filter(option => text_search.contains(option.label, @search))
  )

  <form
    class="card"
    on.submit={
      // allow(unchecked-edit): It saves just the one value that's shown, which only one person can set.
      await Server.pet_settings.set_zone(pet.id, form, _press: new_press())
      toasts.show("{isolated(pet.profile.name)} now lives in that time zone.", kind: :success)
    }
  >
    <h2>"Where it lives"</h2>
    <div>
      <label>
        "Time zone"
        <combobox.SearchableSelect
          name="zone"
          options={@matches}
          initial={zone_option(pet.zone)}
          on.search={@search = value}
          required
        />
      </label>
    </div>
    <small class="muted">
      "This decides where the diary's days begin, and from the next hour, the pet's time of day."
    </small>
    <button>"Move house"</button>
  </form>
}

view DeleteCard(pet: Overview) {
  fn delete() {
    name = copy pet.profile.name  // `pet` follows any change while the question is open.
    question = "Delete {isolated(name)} for everyone?"
    detail = "Its whole diary goes too, and can't be brought back."
    if await dialog.confirm(question, detail: detail, accept: "Delete", is_destructive: true) {
      await Server.pet_settings.delete(pet.id, name)
      router.push("/")
    }
  }

  <div class="card stack">
    <h2>"Saying goodbye"</h2>
    <button class="danger" on.click={await delete()}>"Delete this pet"</button>
  </div>
}
