// A pet's main screen.
import time
import ../../share/isolation { isolated }
import ../../src/activities
import ../../src/care
import ../../src/diary
import ../../src/pets
import ./care_panel { CarePanel }
import ./diary_card { DiaryCard }
import ./habit_chart { HabitChart }
import ./now_card { NowCard }
import ./pet_layout { PetLayout }
import ./week_card { WeekCard }

view HomeScreen(pet_id: Text, edit day: time.Date? = none) at "/pets/{pet_id}" in PetLayout {
  live pet = await Server.pets.overview(pet_id)
  live options = await Server.care.options(pet_id)
  live page = await Server.diary.page(pet_id, @day)
  live bars = await Server.activities.habits(pet_id)
  live week = await Server.diary.week(pet_id)

  // The latest page has no day in its address, so that it moves on by itself at midnight.
  fn turn_to(wanted: time.Date?) {
    @day = if wanted == @page.last_day { none } else { wanted }
  }

  <NowCard pet={@pet}><CarePanel pet={@pet} options={@options}/></NowCard>
  if @pet.household_size == 1 {
    <p class="alert">
      <span>
        "{isolated(@pet.profile.name)} hasn't met anyone else yet. "
        <a href="/pets/{pet_id}/household">"Invite your family"</a>
      </span>
    </p>
  }
  <div class="spread">
    <DiaryCard page={@page} zone={@pet.zone} on.turn={turn_to(value)}/>
    <div class="stack">
      <HabitChart bars={@bars} present={@pet.part}/>
      <WeekCard
        days={@week}
        open_day={@page.day}
        on.open={
          turn_to(value)
          Window.focus("diary-heading")  // On a phone, that's far above.
        }
      />
    </div>
  </div>
}
