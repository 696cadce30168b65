// What someone sees before they've signed in.
import ./creature { Portrait }
import ./sign_in { SignInForm }

pub view Welcome() {
  <div class="welcome">
    <div class="litter">
      <Portrait species={:rabbit} coat={:lilac}/>
      <Portrait species={:cat} coat={:ginger}/>
      <Portrait species={:dog} coat={:cocoa}/>
      <Portrait species={:dragon} coat={:mint}/>
    </div>
    <h1>"The Household Pet"</h1>
    <p class="muted">
      "One imaginary pet for your whole family, however far apart you live. It learns from what you praise, and keeps a diary of its mischief."
    </p>
  </div>
  <SignInForm/>
}
