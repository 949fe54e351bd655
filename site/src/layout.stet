// What the screens share.
import avatar { Avatar }
import icons { Icon }
import router
import widgets/dialog
import widgets/menus
import widgets/toasts
import widgets/tooltips
import ../../src/account
import ./sign_in { SignInAgain }

// Goes around every screen.
pub view Layout(children: view()) {
  <title>"Treiglo"</title>
  if Server.session_ended { <SignInAgain/> }

  // An invisible screen keeps its typing and its scroll position.
  <div class.signed-out={Server.session_ended}>children()</div>

  // The last title wins, and the screen's may be private.
  if Server.session_ended { <title>"Sign in again"</title> }
}

// Goes around the screens that a visitor can see.
pub view Porch(children: view()) in Layout { <FrontPage>children()</FrontPage> }

pub view FrontPage(children: view()) {
  <main class="flow narrow porch">
    <hgroup class="masthead">
      <p class="name" lang="cy">"Treiglo"</p>
      <p>"Welsh mutation practice that finds out why you slipped"</p>
    </hgroup>
    children()
  </main>
}

// Goes around the screens that need an account.
pub view Shell(children: view()) in Layout {
  live name = await Server.account.my_name()
  live is_editor = await Server.account.is_editor()

  task live { await Server.follow_changes() }

  <div class="shell">
    <header>
      <a class="brand" href="/" lang="cy">"Treiglo"</a>
      <nav>
        <NavLink section=""><Icon name={icons.pencil_line}/>"Practise"</NavLink>
        <NavLink section="grid"><Icon name={icons.layout_grid}/>"My grid"</NavLink>
        if @is_editor {
          <NavLink section="team"><Icon name={icons.users}/>"Team"</NavLink>
        }
        <NavLink section="triggers"><Icon name={icons.zap}/>"Triggers"</NavLink>
        <NavLink section="vocabulary"><Icon name={icons.book_open}/>"Vocabulary"</NavLink>
      </nav>
      <div class="row"><AccountMenu name={@name} is_editor={@is_editor}/></div>
    </header>
    <main class="flow">children()</main>
  </div>
  <dialog.ConfirmDialog/>
  <toasts.ToastList/>
  <tooltips.Tooltips/>
}

view NavLink(section: Str, children: view()) {
  live is_current = (router.segments().first() else "") == section

  // A hole in an address can't be empty.
  <a
    href={if section.is_empty() { "/" } else { "/{section}" }}
    aria-current={if @is_current { "page" }}
  >
    children()
  </a>
}

view AccountMenu(name: Str, is_editor: Bool) {
  <menus.Menu class="ghost" aria-label="Account menu">
    view label() {
      <Avatar name={name}/> <span class="wide-only">{name}</span>
    }
    <menus.MenuLink href="/account">"Your account"</menus.MenuLink>
    if is_editor { <menus.MenuLink href="/people">"People"</menus.MenuLink> }
    <menus.MenuItem on.click={Server.sign_out("/")}>"Sign out"</menus.MenuItem>
  </menus.Menu>
}

// A screen's title, with its buttons as the children.
pub view Heading(title: Str, about: Str, children: view()) {
  <title>"{title} · Treiglo"</title>
  <header>
    <hgroup><h1>{title}</h1><p>{about}</p></hgroup>
    children()
  </header>
}

// An input and its label. If what's typed is refused, Stet puts the reason after the label, inside
// the div.
pub view Field(label: Str, ...input) {<div><label>{label} <input .../></label></div>}
