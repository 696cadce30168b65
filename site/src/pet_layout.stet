// Goes around each of a pet's screens, and keeps the pet up to date while one is open.
import icons { Icon }
import router
import ../../src/account
import ../../src/pets
import ../../src/visits
import ./layout { AccountMenu, Brand, Layout }

pub view PetLayout(pet_id: Text, children: view()) at "/pets/{pet_id}" in Layout {
  live name = await Server.account.my_name()
  live pet = await Server.pets.overview(pet_id)
  live section = Text(router.segments().get(2) else "")

  task live { await Server.follow_changes() }

  task catch_up {
    run while @pet.hours_behind > 0

    loop {
      // The page already says when the server is out of reach, so this just tries again.
      await Server.visits.visit(pet_id) catch _ { await sleep(10s) }
      await sleep(200ms)
    }
  }

  <title>{@pet.profile.name}</title>
  <div class="shell">
    <header>
      <Brand/>
      <nav>
        <a href="/pets/{pet_id}" aria-current={if @section == "" { "page" }}><Icon name={icons.house}/>"Home"</a>
        <a href="/pets/{pet_id}/household" aria-current={if @section == "household" { "page" }}><Icon name={icons.users}/>"Household"</a>
      </nav>
      <AccountMenu name={@name}/>
    </header>
    <main class="flow">children()</main>
  </div>
}
