// A pet's main screen.
import ../../src/care
import ../../src/pets
import ./care_panel { CarePanel }
import ./now_card { NowCard }
import ./pet_layout { PetLayout }

view HomeScreen(pet_id: Text) at "/pets/{pet_id}" in PetLayout {
  live pet = await Server.pets.overview(pet_id)
  live options = await Server.care.options(pet_id)

  <NowCard pet={@pet}><CarePanel pet={@pet} options={@options}/></NowCard>
}
