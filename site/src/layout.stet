// What the screens share.
import avatar { Avatar }
import icons { Icon }
import notices { Notices }
import widgets/dialog
import widgets/menus
import widgets/toasts
import widgets/tooltips
import ../../share/isolation { isolated }
import ../../src/account
import ./sign_in { SignInAgain }

// Goes around every screen.
pub view Layout(children: view()) {
  <title>"The Household Pet"</title>
  if Server.session_ended { <SignInAgain/> }

  // An invisible screen keeps its typing and its scroll position.
  <div class.signed-out={Server.session_ended}>children()</div>
  <dialog.ConfirmDialog/>
  <toasts.ToastList/>
  <tooltips.Tooltips/>

  // The last title wins, and the screen's may be private.
  if Server.session_ended { <title>"Sign in again"</title> }
}

// For a short screen that needs no account.
pub view NarrowLayout(children: view()) in Layout { <main class="flow narrow">children()</main> }

// For a signed-in screen that isn't about one pet.
pub view HomeLayout(children: view()) in Layout {
  live name = await Server.account.my_name()

  <div class="shell">
    <header>
      <Brand/>
      <AccountMenu name={@name}/>
    </header>
    <main class="flow">children()</main>
  </div>
}

pub view Brand() {
  <a class="brand" href="/"><Icon name={icons.paw_print}/>"The Household Pet"</a>
}

pub view AccountMenu(name: Str) {
  <div class="row end">
    <menus.Menu class="ghost" aria-label="Account">
      view label() {
        <Avatar name={name}/>
        <span class="wide-only">{isolated(name)}</span>
      }
      <menus.MenuLink href="/">"All your pets"</menus.MenuLink>
      <menus.MenuLink href="/account">"Your account"</menus.MenuLink>
      <menus.MenuItem on.click={Server.sign_out("/")}>"Sign out"</menus.MenuItem>
    </menus.Menu>
  </div>
}

// An input and its label. If what's typed is refused, Stet puts the reason after the label, inside
// the div.
pub view Field(label: Str, ...input) {<div><label>{label} <input .../></label></div>}

// For a form that edits a saved name, which Stet quotes if another screen has changed it. This
// draws that question if the name would garble it, and leaves every other message to Stet.
pub view NameConflicts() {
  <Notices class="form-error">
    view show(notice) {
      if notice.kind is :changed_elsewhere and isolated(notice.text) != notice.text {
        "{isolated(notice.text)} "
        <notices.Buttons notice={notice}/>
      }
    }
  </Notices>
}
