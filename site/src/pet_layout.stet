// Goes around each of a pet's screens, and keeps the pet up to date while one is open.
import icons { Icon }
import router
import widgets/toasts
import ../../share/isolation { isolated }
import ../../src/account
import ../../src/pets
import ../../src/visits { Absence }
import ./layout { AccountMenu, Brand, Layout }

pub view PetLayout(pet_id: Text, children: view()) at "/pets/{pet_id}" in Layout {
  live name = await Server.account.my_name()
  live pet = await Server.pets.overview(pet_id)
  live section = Text(router.segments().get(2) else "")

  task live { await Server.follow_changes() }

  task keep_visiting {
    run while @pet.is_visit_due

    loop {
      visit()
      await sleep(500ms)
    }
  }

  // This is an action, so that it can finish after its own success has stopped the task.
  action visit() {
    skip if running

    missed = await Server.visits.visit(pet_id) catch _ {
      // The page already says when the server is out of reach, so this only delays the next try.
      await sleep(10s)
      return
    }

    if missed is some(absence) and absence.hours > 1 {
      toasts.show(welcome_back(isolated(@pet.profile.name), absence), duration: 12s)
    }
  }

  <title>{isolated(@pet.profile.name)}</title>
  <div class="shell">
    <header>
      <Brand/>
      <nav>
        <NavLink to="/pets/{pet_id}" is_current={@section == ""}>
          <Icon name={icons.house}/>
          "Home"
        </NavLink>
        <NavLink to="/pets/{pet_id}/household" is_current={@section == "household"}>
          <Icon name={icons.users}/>
          "Household"
        </NavLink>
        if @pet.standing.may(:organize) {
          <NavLink to="/pets/{pet_id}/settings" is_current={@section == "settings"}>
            <Icon name={icons.settings}/>
            "Settings"
          </NavLink>
        }
      </nav>
      <AccountMenu name={@name}/>
    </header>
    <main class="flow">children()</main>
  </div>
}

view NavLink(to: Href, is_current: Bool, children: view()) {
  <a href={to} aria-current={if is_current { "page" }}>
    children()
  </a>
}

fn welcome_back(pet_name: Str, absence: Absence) -> Text {
  away = "You were away for {absence.hours.with_commas()} hours"
  if absence.hours_of_mischief == 0 { return "{away}, and {pet_name} was as good as gold." }
  "{away}, and {pet_name} spent {absence.hours_of_mischief.with_commas()} of them on mischief."
}
