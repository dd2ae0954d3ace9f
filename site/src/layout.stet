// What goes around the screens.
import avatar { Avatar }
import drafts
import icons { Icon }
import router
import widgets/dialog
import widgets/menus
import widgets/toasts
import ../../src/account
import ./sign_in { SignInAgain }

// Goes around every screen, including the sign-in form.
pub view Layout(children: view()) {
  <title>"Days at the Loom"</title>
  if Server.session_ended { <SignInAgain/> }

  // An invisible screen keeps its typing and its scroll position.
  <div class.signed-out={Server.session_ended}>children()</div>
  <dialog.ConfirmDialog/>
  <toasts.ToastList/>

  // The last title wins, and the screen's may be private.
  if Server.session_ended { <title>"Sign in again"</title> }
}

// Goes around the short forms and messages that need no account.
pub view Leaflet(children: view()) in Layout { <main class="flow narrow">children()</main> }

// Goes around the screens that need an account.
pub view Shell(children: view()) in Layout {
  live me = await Server.account.me()

  // Keeps each screen up to date with what other people do.
  task live { await Server.follow_changes() }

  <div class="shell">
    <header>
      <a class="brand" href="/"><Icon name={icons.spool}/>"Days at the Loom"</a>
      <Navigation me={@me}/>
      <AccountMenu me={@me}/>
    </header>
    <main class="flow">
      <drafts.UnsavedDrafts/>
      children()
    </main>
  </div>
}

view Navigation(me: account.Me) {
  <nav>
    if me.abilities.has(:see_board) {
      <Link to="board" label="Board" icon={icons.layout_grid}/>
    } else {
      <Link to="design" label="Design" icon={icons.palette}/>
    }
    if me.has_loom { <Link to="loom" label="My loom" icon={icons.spool}/> }
    if me.abilities.has(:manage) { <Link to="ledger" label="Ledger" icon={icons.book_open}/> }
    <Link to="orders" label="My orders" icon={icons.shopping_bag}/>
    <Link to="prices" label="Price list" icon={icons.indian_rupee}/>
    if me.abilities.has(:manage) { <Link to="people" label="People" icon={icons.users}/> }
  </nav>
}

view Link(to: Str, label: Str, icon: icons.Drawing) {
  <a href="/{to}" aria-current={if router.segments().first() == to { "page" }}>
    <Icon name={icon}/>
    {label}
  </a>
}

view AccountMenu(me: account.Me) {
  <div class="row">
    <menus.Menu class="ghost" aria-label="Your account">
      view label() {
        <Avatar name={me.name}/>
        <span class="wide-only own-name">{me.name}</span>
      }
      <menus.MenuLink href="/account">"Change password"</menus.MenuLink>
      <menus.MenuItem on.click={Server.sign_out("/")}>"Sign out"</menus.MenuItem>
    </menus.Menu>
  </div>
}

// An input and its label. If what's typed is refused, Stet puts the reason after the label, inside
// the div.
pub view Field(label: Str, hint: Str = "", ...input) {
  <div>
    <label>{label} <input .../></label>
    if not hint.is_empty() { <small class="muted">{hint}</small> }
  </div>
}

pub view DialogButtons(accept: Str, on.cancel) {
  <footer>
    <button type="button" on.click={on.cancel()}>"Cancel"</button>
    <button class="primary">{accept}</button>
  </footer>
}
