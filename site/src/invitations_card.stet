// The organizer's form for inviting someone, and the links that haven't been used yet.
import browser
import locale
import widgets/toasts
import ../../share/isolation { isolated }
import ../../share/standing { Standing }
import ../../src/account { UserName }
import ../../src/invitations { OpenInvitation }
import ./layout { Field }
import ./presses { row_adder }

// The server draws the first screen and has no window, so a task reads this.
var origin = ""

task read_origin { @origin = window.origin }

pub view InvitationsCard(pet_id: Text, open: List<OpenInvitation>) {
  live adder = row_adder()

  fn invite(name: UserName, standing: Standing) {
    await @adder.add(
      shown: open,
      fetch: () => await Server.invitations.list(pet_id),
      id_if_alike: it => if it.name == name and it.standing == standing { it.id } else { none },
      save: press => await Server.invitations.invite(pet_id, name, standing, _press: press),
    )
  }

  <div class="card stack">
    <hgroup>
      <h2>"Invite someone"</h2>
      <p>"Make a link for each person, and send it to them however you like. It works once."</p>
    </hgroup>
    <form
      class="inline-form"
      on.submit={
        await invite(form)
        form.reset()
      }
    >
      <Field label="Who is it for?" name="name" required autocomplete="off"/>
      <label>
        "Their role"
        <select name="standing" value="family">
          <option value="family">"Family: feeds, praises and scolds"</option>
          <option value="guest">"Guest: only leaves treats"</option>
        </select>
      </label>
      <button class="primary">"Make a link"</button>
    </form>
    if not open.is_empty() {
      <ul class="list">
        for invitation in open { <InvitationRow pet_id={pet_id} invitation={invitation}/> }
      </ul>
    }
  </div>
}

view InvitationRow(pet_id: Text, invitation: OpenInvitation) {
  live link = "{@origin}/join#{invitation.code}"

  <li>
    <div>
      "{isolated(invitation.name)} ({invitation.standing.name})"
      <small>
        if invitation.has_expired {
          "Expired"
        } else {
          "Works until {locale.date_time(invitation.expires)}"
        }
      </small>
    </div>
    if not invitation.has_expired {
      <input readonly aria-label="Link for {isolated(invitation.name)}" value={@link}/>
      <button
        aria-label="Copy the link for {isolated(invitation.name)}"
        on.click={await copy_link(@link)}
      >
        "Copy"
      </button>
    }
    <button
      class="ghost"
      aria-label="Withdraw the link for {isolated(invitation.name)}"
      on.click={await Server.invitations.withdraw(pet_id, invitation.id)}
    >
      "Withdraw"
    </button>
  </li>
}

fn copy_link(link: Text) {
  if await Clipboard.write(link) {
    toasts.show("The link has been copied.", kind: :success)
  } else {
    toasts.show(
      "This browser wouldn't copy it. Select the link, and copy it yourself.",
      kind: :error,
    )
  }
}
