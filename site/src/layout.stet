// What the screens share.
import icons { Icon }
import router
import widgets/dialog
import widgets/toasts
import ../../src/account
import ./sign_in { SignInAgain }

// Goes around every screen.
pub view Layout(children: view()) {
  <title>"The Crest Is Coming"</title>
  if Server.session_ended { <SignInAgain/> }

  // An invisible screen keeps its typing and its scroll position.
  <div class.signed-out={Server.session_ended}>children()</div>
  <dialog.ConfirmDialog/>
  <toasts.ToastList/>

  // The last title wins, and the screen's may be private.
  if Server.session_ended { <title>"Sign in again"</title> }
}

// The bar with the links that suit whoever is looking.
pub view Shell(children: view()) in Layout {
  live me = await Server.account.me()

  task live { await Server.follow_changes() }

  <div class="shell">
    <header>
      <a class="brand" href="/"><Icon name={icons.waves}/>"The Crest Is Coming"</a>
      if @me is some(me) {
        <nav>
          <NavLink to="/"><Icon name={icons.activity}/>"Board"</NavLink>
          if me.has_gauges or not me.is_officer {
            <NavLink to="/report"><Icon name={icons.pencil_line}/>"Report"</NavLink>
          }
          if me.is_officer {
            <NavLink to="/calls"><Icon name={icons.phone}/>"Calls"</NavLink>
            <NavLink to="/notices"><Icon name={icons.megaphone}/>"Notices"</NavLink>
            <NavLink to="/gauges"><Icon name={icons.ruler}/>"Gauges"</NavLink>
            <NavLink to="/people"><Icon name={icons.users}/>"People"</NavLink>
          }
        </nav>
        <a class="button ghost end" href="/account" aria-label="Your account">
          <Icon name={icons.circle_user}/>
          <span class="wide-only">{me.name}</span>
        </a>
      } else {
        <a class="button end" href="/sign-in">"Sign in"</a>
      }
    </header>
    <main class="flow">children()</main>
  </div>
}

view NavLink(to: Href, children: view()) {
  <a href={to} aria-current={if "/{router.segments().join("/")}" == "{to}" { "page" }}>
    children()
  </a>
}

// An input with its label and a hint. If what's typed is refused, Stet puts the reason after the
// label, inside the div.
pub view Field(label: Str, hint: Str = "", ...input) {
  <div>
    <label>{label} <input .../></label>
    if not hint.is_empty() { <small class="muted">{hint}</small> }
  </div>
}

pub view DialogButtons(accept: Str, on.cancel) {
  <footer>
    <button class="primary">{accept}</button>
    <button type="button" on.click={on.cancel()}>"Cancel"</button>
  </footer>
}
