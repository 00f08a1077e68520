// The page. Each screen is a view with an address. To add one, write it in a file of its own and
// import that file here.
import calls { CallError }
import site
import ./layout { Layout, Porch }
import ./account_screen
import ./book_screen
import ./history_screen
import ./house_screen
import ./news_screen
import ./proposal_screens
import ./reset_screens
import ./rule_forms
import ./rule_screen
import ./sign_in { SignInForm }
import ./trial_screen
import ./trials_screen

// The page's settings, which an ordinary app leaves as they are.
const config = site.Config {}

// This takes a screen's place if there's no such address, or if a query that the screen awaits is
// refused.
view ErrorPage(error: CallError) at else in Layout {
  // If a session has just ended, the layout is already offering a sign-in.
  if error.kind is :signed_out and not Server.session_ended {
    <Porch><SignInForm/></Porch>
  } else if error.code == "not_let_in" {
    <Porch><Doorstep/></Porch>
  } else {
    <div class="empty refusal">
      <h1>{error.message}</h1>
      <a href="/">"Go to the rule book"</a>
    </div>
  }
}

view Doorstep() {
  <div class="card stack">
    <h1>"You're at the door"</h1>
    <p>"You've joined. Ask the house's steward to let you in, and the rule book will open here."</p>
    <div class="row">
      <button class="primary" on.click={Nav.reload()}>"Check again"</button>
      <button on.click={Server.sign_out("/")}>"Sign out"</button>
    </div>
  </div>
}
