// What goes around the screens.
import avatar { Avatar }
import icons { Icon }
import router
import widgets/dialog
import widgets/toasts
import ../../src/account
import ./sign_in { SignInAgain }

// Goes around every screen.
view Layout(children: view()) {
  <title>"Call Before We Fix It"</title>
  if Server.session_ended { <SignInAgain/> }

  // An invisible screen keeps its typing and its scroll position.
  <div class.signed-out={Server.session_ended}>children()</div>

  // The last title wins, and the screen's may be private.
  if Server.session_ended { <title>"Sign in again"</title> }
}

// For the screens that a visitor can reach.
pub view PlainLayout(children: view()) in Layout { <main class="flow narrow">children()</main> }

// For the screens that need an account.
pub view ShopLayout(children: view()) in Layout {
  live me = await Server.account.me()

  // The counter and the workshop see each other's changes as they happen.
  task live { await Server.follow_changes() }

  <div class="shell">
    <header>
      <a class="brand" href="/"><Icon name={icons.bike}/>"Call Before We Fix It"</a>
      <nav>
        if @me.duties.has(:customers) {
          <a href="/calls" aria-current={current_if("calls")}><Icon name={icons.phone}/>"Calls"</a>
        }
        <a href="/workshop" aria-current={current_if("workshop")}>
          <Icon name={icons.wrench}/>"Workshop"
        </a>
        if @me.duties.has(:customers) {
          <a href="/check-in" aria-current={current_if("check-in")}>
            <Icon name={icons.circle_plus}/>"Check in"
          </a>
        }
        if @me.duties.has(:accounts) {
          <a href="/people" aria-current={current_if("people")}>
            <Icon name={icons.users}/>"People"
          </a>
        }
      </nav>
      <div class="row">
        <a class="me" href="/account" aria-label="Your account">
          <Avatar name={@me.name}/>
          <span class="wide-only">{@me.name}<small>{@me.role.title}</small></span>
        </a>
        <button
          class="ghost icon"
          aria-label="Sign out"
          title="Sign out"
          on.click={Server.sign_out("/")}
        >
          <Icon name={icons.log_out}/>
        </button>
      </div>
    </header>
    <main class="flow">children()</main>
  </div>
  <dialog.ConfirmDialog/>
  <toasts.ToastList/>
}

fn current_if(section: Str) -> Literal? {
  if (router.segments().first() else "") == section { "page" } else { none }
}

// An input and its label. If what's typed is refused, Stet puts the reason after the label, inside
// the div.
pub view Field(label: Str, ...input) {<div><label>{label} <input .../></label></div>}
