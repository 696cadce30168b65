// What the pet is doing at this moment.
import locale
import ../../share/hunger { appetite, Hunger }
import ../../share/isolation { isolated }
import ../../src/pets { Overview }
import ./kinds { KindBadge }
import ./parts { PartIcon }
import ./room { Room }

pub view NowCard(pet: Overview, children: view()) {
  <div class="card now">
    <div><Room pet={pet}/></div>
    <div class="stack details">
      // At the turn of an hour the pet is behind for an instant, which isn't worth a flicker.
      if pet.hours_behind > 1 {
        <h1>"What has {isolated(pet.profile.name)} been up to?"</h1>
        <p role="status">"Working out the last {pet.hours_behind.with_commas()} hours…"</p>
      } else {
        <p class="row muted time-of-day">
          <PartIcon part={pet.part}/>
          "It's {pet.part.name} for {isolated(pet.profile.name)}"
        </p>
        <h1>"{isolated(pet.profile.name)} is {isolated(pet.activity.name)}"</h1>
        <p class="row">
          <KindBadge kind={pet.activity.kind}/>
          <span class="muted until">"until {locale.moment_time(pet.until)} your time"</span>
          if pet.treats > 0 {
            <span class="badge">"{pet.treats.with_noun("treat", "treats")} in the jar"</span>
          }
        </p>
        <HungerMeter hunger={pet.hunger}/>
        children()
      }
    </div>
  </div>
}

view HungerMeter(hunger: Hunger) {
  <div class="hunger">
    <strong>{appetite(hunger).label}</strong>
    <meter
      aria-label="Hunger"
      min="0"
      max="100"
      low="49"
      high="79"
      optimum="0"
      value={hunger}
    ></meter>
    <span class="muted">"Hunger {hunger}%"</span>
  </div>
}
