// A pet's main screen.
import ../../src/pets
import ./now_card { NowCard }
import ./pet_layout { PetLayout }

view HomeScreen(pet_id: Text) at "/pets/{pet_id}" in PetLayout {
  live pet = await Server.pets.overview(pet_id)

  <NowCard pet={@pet}/>
}
