// What the screens share.
import avatar { Avatar }
import icons { Icon }
import router
import widgets/dialog
import widgets/menus
import widgets/toasts
import widgets/tooltips
import ../../src/account
import ../../src/roles { Role }
import ./sign_in { SignInAgain }

// Goes around every screen.
pub view Layout(children: view()) {
  <title>"Exit Answers"</title>
  if Server.session_ended { <SignInAgain/> }

  // An invisible screen keeps its typing and its scroll position.
  <div class.signed-out={Server.session_ended}>children()</div>
  <dialog.ConfirmDialog/>
  <toasts.ToastList/>
  <tooltips.Tooltips/>

  // The last title wins, and the screen's may be private.
  if Server.session_ended { <title>"Sign in again"</title> }
}

// Goes around the screens that need an account.
pub view Shell(children: view()) in Layout {
  live profile = await Server.account.profile()

  task live { await Server.follow_changes() }

  <div class="shell">
    <header>
      <Brand/>
      <Navigation role={@profile.role}/>
      <div class="row">
        <menus.Menu class="ghost" aria-label="Account menu">
          view label() {
            <Avatar name={@profile.name}/>
            <span class="wide-only">{@profile.name}</span>
            <Icon name={icons.chevron_down}/>
          }
          <menus.MenuLink href="/account">"Change password"</menus.MenuLink>
          <menus.MenuItem on.click={Server.sign_out("/")}>"Sign out"</menus.MenuItem>
        </menus.Menu>
      </div>
    </header>
    children()
  </div>
}

pub view Brand() {
  <a class="brand" href="/"><Icon name={icons.mails}/>"Exit Answers"</a>
}

view Navigation(role: Role) {
  match role {
    :leaver => {}
    :officer => <nav>
      <a href="/overview" aria-current={current("overview")}>
        <Icon name={icons.chart_column}/>"Overview"
      </a>
      <a href="/batches" aria-current={current("batches")}><Icon name={icons.layers}/>"Batches"</a>
    </nav>
    :admin => <nav>
      <a href="/people" aria-current={current("people")}><Icon name={icons.users}/>"People"</a>
      <a href="/settings" aria-current={current("settings")}>
        <Icon name={icons.settings}/>"Settings"
      </a>
    </nav>
  }
}

fn current(section: Str) -> Literal? {
  if router.segments().first() == section { "page" } else { none }
}

// An input and its label. If what's typed is refused, Stet puts the reason after the label, inside
// the div.
pub view Field(label: Str, ...input) {<div><label>{label} <input .../></label></div>}
