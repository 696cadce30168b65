// The fields for a pet's name and looks, beside a drawing that follows them.
import editing { Draft }
import ../../share/profile { Coat, Profile, Species }
import ./creature { Portrait }
import ./layout { Field }

pub view ProfileFields(edit profile: Draft<Profile>) {
  <div class="profile">
    <div class="preview">
      <Portrait
        species={@profile.species.value() else :cat}
        coat={@profile.coat.value() else :ginger}
      />
    </div>
    <div class="stack">
      <Field label="Name" value={edit @profile.name} required autocomplete="off"/>
      <fieldset>
        <legend>"Species"</legend>
        <div class="row">
          for species in Species.all {
            <label>
              <input type="radio" value={species.name} checked={edit @profile.species}/>
              {species.label}
            </label>
          }
        </div>
      </fieldset>
      <fieldset>
        <legend>"Coat"</legend>
        <div class="row">
          for coat in Coat.all {
            <label>
              <input type="radio" value={coat.name} checked={edit @profile.coat}/>
              {coat.label}
            </label>
          }
        </div>
      </fieldset>
    </div>
  </div>
}
