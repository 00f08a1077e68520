// The frames that go around the screens.
import avatar { Avatar }
import icons { Icon }
import widgets/dialog
import widgets/menus
import widgets/toasts
import ../../src/account
import ../../src/cards
import ../../src/house
import ../../src/news
import ./navigation { Navigation }
import ./sign_in { SignInAgain }

// Goes around every screen.
pub view Layout(children: view()) {
  <title>"House Rules on Trial"</title>
  if Server.session_ended { <SignInAgain/> }

  // An invisible screen keeps its typing and its scroll position.
  <div class.signed-out={Server.session_ended}>children()</div>
  <dialog.ConfirmDialog/>
  <toasts.ToastList/>

  // The last title wins, and the screen's may be private.
  if Server.session_ended { <title>"Sign in again"</title> }
}

// Goes around the screens for people who aren't in the house.
pub view Porch(children: view()) {
  <main class="porch">
    <div class="stack">
      <Icon name={icons.scale} class="emblem"/>
      <p class="name">"House Rules on Trial"</p>
      <p class="muted">
        "Try a new house rule for a couple of weeks. If nobody confirms it, the old one comes back by itself."
      </p>
    </div>
    <div class="stack">children()</div>
  </main>
}

// Goes around the housemates' screens.
pub view Shell(children: view()) in Layout {
  live me = await Server.account.me()
  live details = await Server.house.details()
  live open = await Server.cards.open()
  live lapsing = @open.cards.count(card => card.stage is :about_to_lapse)
  live unread = await Server.news.unread_count()

  task live { await Server.follow_changes() }

  <div class="shell">
    <header>
      <a class="brand" href="/">
        <Icon name={icons.scale}/><span class="cut-short">{@details.name}</span>
      </a>
      <Navigation is_steward={@me.is_steward} lapsing={@lapsing} unread={@unread}/>
      <AccountMenu name={@me.name}/>
    </header>
    <main class="flow">children()</main>
  </div>
}

view AccountMenu(name: Str) {
  <div class="row account">
    <menus.Menu class="ghost" aria-label="Account">
      view label() {
        <Avatar name={name}/><span class="wide-only cut-short">{name}</span>
      }
      <menus.MenuLink href="/account">"Your account"</menus.MenuLink>
      <menus.MenuItem on.click={Server.sign_out("/")}>"Sign out"</menus.MenuItem>
    </menus.Menu>
  </div>
}

// An input and its label. If what's typed is refused, Stet puts the reason after the label, inside
// the div.
pub view Field(label: Str, ...input) {<div><label>{label} <input .../></label></div>}
