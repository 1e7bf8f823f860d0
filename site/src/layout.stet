// What the screens share.
import avatar { Avatar }
import drafts
import icons { Icon }
import locale
import router
import widgets/dialog
import widgets/menus
import widgets/toasts
import ../../src/account
import ./sign_in { SignInAgain }

// Goes around every screen.
pub view Layout(children: view()) {
  <title>"Street Names"</title>
  if Server.session_ended { <SignInAgain/> }

  // An invisible screen keeps its typing and its scroll position.
  <div class.signed-out={Server.session_ended}>children()</div>

  // The last title wins, and the screen's may be private.
  if Server.session_ended { <title>"Sign in again"</title> }
}

// Goes around the screens that a visitor may open.
pub view Porch(children: view()) in Layout { <main class="flow narrow">children()</main> }

// Goes around the screens that need an account.
pub view Shell(children: view()) in Layout {
  live me = await Server.account.me()

  task live { await Server.follow_changes() }

  <div class="shell">
    <header>
      <a class="brand" href="/"><Icon name={icons.signpost}/>"Street Names"</a>
      <nav>
        <a href="/" aria-current={current("")}><Icon name={icons.inbox}/>"Desk"</a>
        <a href="/proposals" aria-current={current("proposals")}>
          <Icon name={icons.files}/>"Proposals"
        </a>
        <a href="/submissions" aria-current={current("submissions")}>
          <Icon name={icons.land_plot}/>"Submissions"
        </a>
        <a href="/streets" aria-current={current("streets")}><Icon name={icons.map}/>"Streets"</a>
        <a href="/check" aria-current={current("check")}>
          <Icon name={icons.search_check}/>
          if @me.role is :developer { "Propose" } else { "Check" }
        </a>
        if @me.role is :registrar {
          <a href="/people" aria-current={current("people")}><Icon name={icons.users}/>"People"</a>
        }
      </nav>
      <div class="row"><AccountMenu me={@me}/></div>
    </header>
    <main class="flow"><drafts.UnsavedDrafts/>children()</main>
  </div>
  <dialog.ConfirmDialog/>
  <toasts.ToastList/>
}

fn current(section: Str) -> Literal? {
  if (router.segments().first() else "") == section { "page" } else { none }
}

view AccountMenu(me: account.Me) {
  <menus.Menu aria-label="Account" class="ghost">
    view label() {
      <Avatar name={me.name}/>
      <span class="wide-only">{me.name}</span>
      <span class="badge role">{me.role.name}</span>
    }
    <menus.MenuLink href="/account">"Your account"</menus.MenuLink>
    <menus.MenuItem on.click={Server.sign_out("/")}>"Sign out"</menus.MenuItem>
  </menus.Menu>
}

// An input and its label. If what's typed is refused, Stet puts the reason after the label, inside
// the div.
pub view Field(label: Str, ...input) {<div><label>{label} <input .../></label></div>}

pub view Day(at: Moment) {
  if locale.local_date(at) is some(day) { "{locale.date(day)}" }
}
