// A pet's main screen.
import time
import ../../src/activities
import ../../src/care
import ../../src/diary
import ../../src/pets
import ./care_panel { CarePanel }
import ./diary_card { DiaryCard }
import ./habit_chart { HabitChart }
import ./now_card { NowCard }
import ./pet_layout { PetLayout }

view HomeScreen(pet_id: Text, edit day: time.Date? = none) at "/pets/{pet_id}" in PetLayout {
  live pet = await Server.pets.overview(pet_id)
  live options = await Server.care.options(pet_id)
  live page = await Server.diary.page(pet_id, @day)
  live bars = await Server.activities.habits(pet_id)

  <NowCard pet={@pet}><CarePanel pet={@pet} options={@options}/></NowCard>
  <div class="spread">
    <DiaryCard page={@page} zone={@pet.zone} on.turn={@day = value}/>
    <HabitChart bars={@bars}/>
  </div>
}
