// What the screens share.
import avatar { Avatar }
import icons { Icon }
import router
import widgets/dialog
import widgets/toasts
import widgets/tooltips
import ../../src/account
import ./sign_in { SignInAgain }

// Goes around every screen.
pub view Layout(children: view()) {
  <title>"Ready for the Fitting"</title>
  if Server.session_ended { <SignInAgain/> }

  // An invisible screen keeps its typing and its scroll position.
  <div class.signed-out={Server.session_ended}>children()</div>
  <dialog.ConfirmDialog/>
  <toasts.ToastList/>
  <tooltips.Tooltips/>

  // The last title wins, and the screen's may be private.
  if Server.session_ended { <title>"Sign in again"</title> }
}

// Frames a screen that needs no account.
pub view Doorway(children: view()) {
  <main class="doorway">
    <header>
      <p class="brand"><Icon name={icons.scissors}/>"Ready for the Fitting"</p>
      <p class="muted">"The right things sewn by the day that someone comes to try them on."</p>
    </header>
    children()
  </main>
}

// Goes around the screens that need an account.
pub view Shell(children: view()) in Layout {
  live me = await Server.account.me()

  // This shows what everyone else has done meanwhile.
  task live { await Server.follow_changes() }

  <div class="shell">
    <header>
      <a class="brand" href="/">
        <Icon name={icons.scissors}/><span>"Ready for the Fitting"</span>
      </a>
      <nav>
        if @me.role is :sewer {
          <NavLink section="plan"><Icon name={icons.ruler}/>"Plan"</NavLink>
          <NavLink section="schedule"><Icon name={icons.clock}/>"Schedule"</NavLink>
          <NavLink section="garments"><Icon name={icons.shirt}/>"Garments"</NavLink>
          <NavLink section="visits"><Icon name={icons.calendar_days}/>"Visits"</NavLink>
          <NavLink section="people"><Icon name={icons.users}/>"People"</NavLink>
        } else {
          <NavLink section="wardrobe"><Icon name={icons.shirt}/>"My garments"</NavLink>
          <NavLink section="visits"><Icon name={icons.calendar_days}/>"My visits"</NavLink>
        }
      </nav>
      <a class="me" href="/account" aria-label="Your account">
        <Avatar name={@me.name}/>
        <span class="wide-only">{@me.name}</span>
      </a>
    </header>
    <main class="flow">children()</main>
  </div>
}

view NavLink(section: Str, children: view()) {
  <a href="/{section}" aria-current={if router.segments().first() == section { "page" }}>
    children()
  </a>
}

// An input and its label. If what's typed is refused, Stet puts the reason after the label, inside
// the div.
pub view Field(label: Str, ...input) {<div><label>{label} <input .../></label></div>}

// A dialog for a form, which a click outside leaves open. Escape sends `on.close`.
pub view FormDialog(on.close, children: view(), ...dialog) {
  <dialog.AlertDialog role="dialog" on.close={on.close()} ...>children()</dialog.AlertDialog>
}

// The buttons at the foot of a form that's in a dialog.
pub view DialogButtons(accept: Str, on.cancel) {
  <footer>
    <button class="primary">{accept}</button>
    <button type="button" on.click={on.cancel()}>"Cancel"</button>
  </footer>
}
