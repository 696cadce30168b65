// The screen that an invitation opens. Its link is /join#CODE, since a browser doesn't send what
// follows the # to any server's log.
import router
import ../../share/isolation { isolated }
import ../../share/refusals { name_taken }
import ../../src/account
import ../../src/invitations { Greeting }
import ./creature { Portrait }
import ./layout { NarrowLayout }
import ./name_form { NameForm }
import ./presses { new_press }
import ./sign_in { SignInForm }

view JoinScreen() at "/join" in NarrowLayout {
  live code = Text(router.fragment())
  live greeting = Server.invitations.greeting(@code)

  <title>"You're invited"</title>
  if @code.is_empty() {
    // The server's first draw never has the code, so this mustn't read as a refusal.
    <h1>"Looking for your invitation…"</h1>
    <p class="muted">"If it doesn't appear, check that you've opened the whole link."</p>
  } else if @greeting.failure is some(refusal) {
    <h1>"This invitation can't be opened"</h1>
    <p>{refusal.message}</p>
    <a href="/">"Go to your pets"</a>
  } else if @greeting is some(greeting) {
    <Doorstep greeting={greeting} code={@code}/>
  }
}

view Doorstep(greeting: Greeting, code: Text) {
  var name_refusal: Text? = none

  fn accept() {
    pet_id = await Server.invitations.accept(code, _press: new_press()) catch error {
      if error.code != name_taken { fail error }
      @name_refusal = error.message
      return
    }

    router.replace("/pets/{pet_id}")
  }

  <div class="doorstep">
    <div class="host">
      <Portrait species={greeting.profile.species} coat={greeting.profile.coat}/>
    </div>
    <h1>"{isolated(greeting.organizer)} invites you to meet {isolated(greeting.profile.name)}"</h1>
    <p class="muted">
      if greeting.is_member {
        "You're already in this household, so this link won't change your role. The organizer can do that on the Household screen."
      } else if greeting.standing is :guest {
        "As a guest, you can read this imaginary pet's diary, and leave it treats."
      } else {
        "As one of the family, you can feed, praise and scold this imaginary pet, and read its diary."
      }
    </p>
    if greeting.is_signed_in {
      <button id="accept" class="primary" on.click={await accept()}>
        if greeting.is_member {
          "Visit {isolated(greeting.profile.name)}"
        } else {
          "Accept the invitation"
        }
      </button>
    }
  </div>
  if not greeting.is_signed_in { <SignInForm/> }
  if @name_refusal is some(reason) {
    <NameClash
      reason={reason}
      on.rename={
        @name_refusal = none
        Window.focus("accept")
      }
    />
  }
}

view NameClash(reason: Text, on.rename) {
  live name = Server.account.my_name()

  <p class="alert warning" role="alert">
    "{reason} Change your name, and then accept again. Any other households that you're in will see the new one too."
  </p>
  if @name is some(name) { <NameForm name={name} on.rename={on.rename()}/> }
}
