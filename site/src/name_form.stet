// Changing the name that your households know you by.
import editing { Draft }
import widgets/toasts
import ../../src/account
import ./layout { Field, NameConflicts }
import ./presses { new_press }

pub view NameForm(name: account.UserName, on.rename) {
  var draft = Draft.of(name)

  <form
    class="card"
    edits={edit @draft}
    key={1}
    on.submit={
      await Server.account.rename(form, _press: new_press())
      toasts.show("Your name has been changed.", kind: :success)
      await on.rename()
    }
  >
    <Field label="Your name in the diary" value={edit @draft} required/>
    <NameConflicts/>
    <button>"Change name"</button>
  </form>
}
