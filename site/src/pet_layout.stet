// Goes around each of a pet's screens, and keeps the pet up to date while one is open.
import icons { Icon }
import router
import ../../src/account
import ../../src/pets
import ../../src/visits
import ./layout { AccountMenu, Brand, Layout }

pub view PetLayout(pet_id: Text, children: view()) at "/pets/{pet_id}" in Layout {
  live name = await Server.account.my_name()
  live pet = await Server.pets.overview(pet_id)
  live section = Text(router.segments().get(2) else "")

  task live { await Server.follow_changes() }

  task catch_up {
    run while @pet.hours_behind > 0

    loop {
      // The page already says when the server is out of reach, so this just tries again.
      await Server.visits.visit(pet_id) catch _ { await sleep(10s) }
      await sleep(200ms)
    }
  }

  <title>{@pet.profile.name}</title>
  <div class="shell">
    <header>
      <Brand/>
      <nav>
        <NavLink to="/pets/{pet_id}" is_current={@section == ""}>
          <Icon name={icons.house}/>
          "Home"
        </NavLink>
        <NavLink to="/pets/{pet_id}/household" is_current={@section == "household"}>
          <Icon name={icons.users}/>
          "Household"
        </NavLink>
        if @pet.standing.may(:organize) {
          <NavLink to="/pets/{pet_id}/settings" is_current={@section == "settings"}>
            <Icon name={icons.settings}/>
            "Settings"
          </NavLink>
        }
      </nav>
      <AccountMenu name={@name}/>
    </header>
    <main class="flow">children()</main>
  </div>
}

view NavLink(to: Href, is_current: Bool, children: view()) {
  <a href={to} aria-current={if is_current { "page" }}>
    children()
  </a>
}
