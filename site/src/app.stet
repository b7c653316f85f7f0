// The page. Each screen is a view with an address. To add one, write it in a file of its own and
// import that file here.
import calls { CallError }
import router
import site
import ../../src/account
import ./layout { PlainLayout, ShopLayout }
import ./account_screen
import ./archive_screen
import ./call_list_screen
import ./call_screen
import ./intake_forms
import ./people_screen
import ./reset_screens
import ./ticket_screen
import ./workshop_screen
import ./sign_in { SignInForm }

// If the server drew a screen that nobody has touched, it would be reloaded when the session ends,
// and so forget what the person had seen (decisions.stet).
const config = site.Config { render: :in_browser }

// Each person starts at the list that they work from.
view Home() at "/" in ShopLayout {
  live me = await Server.account.me()

  task go_to_own_list {
    if @me.duties.has(:customers) { router.replace("/calls") } else { router.replace("/workshop") }
  }
}

// This takes a screen's place if there's no such address, or if a query that the screen awaits is
// refused.
view ErrorPage(error: CallError) at else in PlainLayout {
  // If a session has just ended, the layout is already offering a sign-in.
  if error.kind is :signed_out and not Server.session_ended {
    // This takes the place of the shop's layout, so nothing else gives it a margin.
    <main class="flow narrow plain-page"><SignInForm/></main>
  } else {
    <h1>{error.message}</h1>
    <a href="/">"Back to the shop"</a>
  }
}
