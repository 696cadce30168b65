// The first screen, which has every pet that the user knows.
import icons { Icon }
import ../../share/isolation { isolated }
import ../../src/pets { PetCard }
import ./creature { Portrait }
import ./layout { HomeLayout }

view PetsScreen() at "/" in HomeLayout {
  live cards = await Server.pets.mine()

  <header>
    <h1>"Your pets"</h1>
    <a class="button" class.primary={@cards.is_empty()} href="/adopt">
      <Icon name={icons.plus}/>
      "Adopt a pet"
    </a>
  </header>
  if @cards.is_empty() {
    <div class="empty">
      <div class="waiting"><Portrait species={:rabbit} coat={:cream}/></div>
      <p>"Nobody lives here yet. Adopt a pet, and then invite your family."</p>
      <p>"If your family already has one, ask its organizer for an invitation link."</p>
    </div>
  }
  <ul class="pet-cards">
    for card in @cards { <Card card={card}/> }
  </ul>
}

view Card(card: PetCard) {
  <li>
    <a
      class="card pet-card"
      href="/pets/{card.id}"
      aria-label="Visit {isolated(card.profile.name)}"
    >
      <div class="backdrop">
        <Portrait species={card.profile.species} coat={card.profile.coat}/>
      </div>
      <h2>{isolated(card.profile.name)}</h2>
      <span class="badge">{card.standing.label}</span>
      <small class="muted">
        if card.hours_unseen == 0 {
          "You're up to date"
        } else {
          "{card.hours_unseen.with_noun("hour", "hours")} to catch up on"
        }
      </small>
    </a>
  </li>
}
