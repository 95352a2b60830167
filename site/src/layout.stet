// What the screens share.
import avatar { Avatar }
import widgets/dialog
import widgets/toasts
import ../../src/account
import ./sign_in { SignInAgain }

// Goes around every screen.
pub view Layout(children: view()) {
  <title>"Four Printing Plates"</title>
  if Server.session_ended { <SignInAgain/> }

  // An invisible screen keeps its typing and its scroll position.
  <div class.signed-out={Server.session_ended}>children()</div>
  <dialog.ConfirmDialog/>
  <toasts.ToastList/>

  // The last title wins, and the screen's may be private.
  if Server.session_ended { <title>"Sign in again"</title> }
}

// Goes around the screens that need an account.
pub view Shell(children: view()) in Layout {
  live name = await Server.account.my_name()

  // Shows what the other players do, as they do it.
  task live { await Server.follow_changes() }

  <div class="shell">
    <header>
      <a class="brand" href="/"><Logo/>"Four Printing Plates"</a>
      <div class="row end">
        <a class="account" href="/account" aria-label="Your account">
          <Avatar name={@name}/>
          <span class="wide-only">{@name}</span>
        </a>
        <button class="ghost small" on.click={Server.sign_out("/")}>"Sign out"</button>
      </div>
    </header>
    children()
  </div>
}

pub view NarrowPage(children: view()) in Shell { <main class="flow narrow">children()</main> }

pub view VisitorPage(children: view()) in Layout { <main class="flow narrow">children()</main> }

// One square of each ink.
pub view Logo() {
  <svg class="logo" viewBox="0 0 2 2" aria-hidden="true">
    <rect class="ink-cyan" width="1" height="1"/>
    <rect class="ink-magenta" x="1" width="1" height="1"/>
    <rect class="ink-yellow" y="1" width="1" height="1"/>
    <rect class="ink-black" x="1" y="1" width="1" height="1"/>
  </svg>
}

// An input and its label. If what's typed is refused, Stet puts the reason after the label, inside
// the div.
pub view Field(label: Str, ...input) {<div><label>{label} <input .../></label></div>}
