// The first screen, which has every pet that the user knows.
import ../../src/pets { PetCard }
import ./layout { HomeLayout }

view PetsScreen() at "/" in HomeLayout {
  live cards = await Server.pets.mine()

  <h1>"Your pets"</h1>
  <ul class="pet-cards">
    for card in @cards { <Card card={card}/> }
  </ul>
}

view Card(card: PetCard) {
  <li class="card pet-card">
    <h2>{card.profile.name}</h2>
    <span class="badge">{card.standing.label}</span>
  </li>
}
