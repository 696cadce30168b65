// The screen that an invitation opens. Its link is /join#CODE, since a browser doesn't send what
// follows the # to any server's log.
import router
import ../../src/invitations { Greeting }
import ./creature { Portrait }
import ./layout { NarrowLayout }
import ./sign_in { SignInForm }

view JoinScreen() at "/join" in NarrowLayout {
  live code = Text(router.fragment())
  live greeting = Server.invitations.greeting(@code)

  <title>"You're invited"</title>
  if @code.is_empty() {
    // The server's first draw never has the code, so this mustn't read as a refusal.
    <h1>"Looking for your invitation…"</h1>
    <p class="muted">"If it doesn't appear, check that you've opened the whole link."</p>
  } else if @greeting.failure is some(refusal) {
    <h1>"This invitation can't be opened"</h1>
    <p>{refusal.message}</p>
    <a href="/">"Go to your pets"</a>
  } else if @greeting is some(greeting) {
    <Doorstep greeting={greeting} code={@code}/>
  }
}

view Doorstep(greeting: Greeting, code: Text) {
  <div class="doorstep">
    <div class="host">
      <Portrait species={greeting.profile.species} coat={greeting.profile.coat}/>
    </div>
    <h1>"{greeting.organizer} invites you to meet {greeting.profile.name}"</h1>
    <p class="muted">
      if greeting.is_member {
        "You're already in this household, so this link won't change your role. The organizer can do that on the Household screen."
      } else if greeting.standing is :guest {
        "As a guest, you can read this imaginary pet's diary, and leave it treats."
      } else {
        "As one of the family, you can feed, praise and scold this imaginary pet, and read its diary."
      }
    </p>
    if greeting.is_signed_in {
      <button
        class="primary"
        on.click={
          pet_id = await Server.invitations.accept(code)
          router.replace("/pets/{pet_id}")
        }
      >
        if greeting.is_member { "Visit {greeting.profile.name}" } else { "Accept the invitation" }
      </button>
    }
  </div>
  if not greeting.is_signed_in { <SignInForm/> }
}
