// What goes around the screens.
import avatar { Avatar }
import icons { Icon }
import router
import widgets/dialog
import widgets/toasts
import ../../src/account
import ../../src/roles { Duty }
import ./sign_in { SignInAgain }

// Goes around every screen.
view Layout(children: view()) {
  <title>"Call Before We Fix It"</title>
  if Server.session_ended { <SignInAgain/> }

  // An invisible screen keeps its typing and its scroll position.
  <div class.signed-out={Server.session_ended}>children()</div>

  // The last title wins, and the screen's may be private.
  if Server.session_ended { <title>"Sign in again"</title> }
}

// For the screens that a visitor can reach.
pub view PlainLayout(children: view()) in Layout {
  <main class="flow narrow plain-page">children()</main>
}

// For the screens that need an account.
pub view ShopLayout(children: view()) in Layout {
  live me = await Server.account.me()

  // The counter and the workshop see each other's changes as they happen.
  task live { await Server.follow_changes() }

  <div class="shell">
    <header>
      <a class="brand" href="/"><Icon name={icons.bike}/>"Call Before We Fix It"</a>
      <Navigation duties={@me.duties}/>
      <div class="row">
        <a class="me" href="/account" aria-label="Your account">
          <Avatar name={@me.name}/>
          <span class="wide-only">{@me.name}<small>{@me.role.title}</small></span>
        </a>
        <button
          class="ghost icon"
          aria-label="Sign out"
          title="Sign out"
          on.click={Server.sign_out("/")}
        >
          <Icon name={icons.log_out}/>
        </button>
      </div>
    </header>
    <main class="flow">children()</main>
  </div>
  <dialog.ConfirmDialog/>
  <toasts.ToastList/>
}

view Navigation(duties: List<Duty>) {
  <nav>
    if duties.has(:customers) {
      <NavLink section="calls"><Icon name={icons.phone}/>"Calls"</NavLink>
      <NavLink section="check-in"><Icon name={icons.circle_plus}/>"Check in"</NavLink>
    }
    <NavLink section="workshop"><Icon name={icons.wrench}/>"Workshop"</NavLink>
    <NavLink section="tickets"><Icon name={icons.tags}/>"Tickets"</NavLink>
    if duties.has(:accounts) {
      <NavLink section="people"><Icon name={icons.users}/>"People"</NavLink>
    }
  </nav>
}

view NavLink(section: Str, children: view()) {
  live is_current = router.segments().first() == section

  <a href="/{section}" aria-current={if @is_current { "page" }}>
    children()
  </a>
}

// An input and its label. If what's typed is refused, Stet puts the reason after the label, inside
// the div.
pub view Field(label: Str, ...input) {<div><label>{label} <input .../></label></div>}
