// What the screens share.
import avatar { Avatar }
import icons { Icon }
import router
import widgets/dialog
import widgets/menus
import widgets/toasts
import ../../src/account
import ./sign_in { SignInAgain }

// Goes around every screen.
pub view Layout(children: view()) {
  <title>"Whole Screen"</title>
  if Server.session_ended { <SignInAgain/> }

  // An invisible screen keeps its typing and its scroll position.
  <div class.signed-out={Server.session_ended}>children()</div>

  // The last title wins, and the screen's may be private.
  if Server.session_ended { <title>"Sign in again"</title> }
}

// Goes around the screens that a visitor can open.
pub view Lobby(children: view()) in Layout { <LobbyFrame>children()</LobbyFrame> }

pub view LobbyFrame(children: view()) {
  <main class="flow narrow lobby">
    <p class="brand"><Icon name={icons.languages}/>"Whole Screen"</p>
    children()
  </main>
}

// Goes around the screens that need an account.
pub view Shell(children: view()) in Layout {
  live name = await Server.account.my_name()
  live is_developer = await Server.account.is_developer()

  task live { await Server.follow_changes() }

  <div class="shell">
    <header>
      <a class="brand" href="/"><Icon name={icons.languages}/>"Whole Screen"</a>
      <nav>
        <NavLink section="" label="Overview"><Icon name={icons.gauge}/></NavLink>
        <NavLink section="screens" label="Screens"><Icon name={icons.smartphone}/></NavLink>
        <NavLink section="translate" label="Translate"><Icon name={icons.pen_line}/></NavLink>
        <NavLink section="messages" label="Messages"><Icon name={icons.message_square}/></NavLink>
        <NavLink section="languages" label="Languages"><Icon name={icons.globe}/></NavLink>
      </nav>
      <div class="row"><AccountMenu name={@name} is_developer={@is_developer}/></div>
    </header>
    <main class="flow">children()</main>
  </div>
  <dialog.ConfirmDialog/>
  <toasts.ToastList/>
}

view NavLink(section: Str, label: Str, children: view()) {
  live is_current = (router.segments().first() else "") == section

  // A hole in an address can't be empty.
  address: Href = if section.is_empty() { "/" } else { "/{section}" }

  <a href={address} aria-current={if @is_current { "page" }}>
    children() {label}
  </a>
}

view AccountMenu(name: Str, is_developer: Bool) {
  <menus.Menu class="ghost" aria-label="Account menu">
    view label() {
      <Avatar name={name}/> <span class="wide-only">{name}</span>
    }
    if is_developer { <menus.MenuLink href="/people">"People"</menus.MenuLink> }
    <menus.MenuLink href="/account">"Your account"</menus.MenuLink>
    <menus.MenuItem on.click={Server.sign_out("/")}>"Sign out"</menus.MenuItem>
  </menus.Menu>
}

// The buttons at the foot of a form in a dialog.
pub view DialogButtons(submit: Str, on.close) {
  <footer>
    <button class="primary">{submit}</button>
    <button type="button" on.click={on.close()}>"Cancel"</button>
  </footer>
}

// An input and its label. If what's typed is refused, Stet puts the reason after the label, inside
// the div.
pub view Field(label: Str, ...input) {<div><label>{label} <input .../></label></div>}
