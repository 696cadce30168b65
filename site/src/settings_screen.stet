// Where the organizer changes a pet.
import ../../src/activities
import ../../src/pets
import ./activities_card { ActivitiesCard }
import ./pet_layout { PetLayout }

view SettingsScreen(pet_id: Text) at "/pets/{pet_id}/settings" in PetLayout {
  live pet = await Server.pets.overview(pet_id)
  live habits = await Server.activities.habits(pet_id)

  <title>"{@pet.profile.name}'s settings"</title>
  <h1>"{@pet.profile.name}'s settings"</h1>
  if @pet.standing.may(:organize) {
    <ActivitiesCard pet_id={pet_id} habits={@habits}/>
  } else {
    <p>"Only the organizer can change these."</p>
  }
}
