// What the screens share.
import avatar { Avatar }
import icons { Icon }
import router
import widgets/dialog
import widgets/menus
import widgets/toasts
import widgets/tooltips
import ../../src/account
import ../../src/roles { Role }
import ./session
import ./welcome { Welcome }

// Goes around every screen. Once a sign-in has ended, even a dialog or a toast could tell the next
// person that a leaver replied.
pub view Layout(children: view()) {
  <title>"Exit Answers"</title>
  if session.has_ended {
    <Welcome/>
  } else {
    children()
    <dialog.ConfirmDialog/>
    <toasts.ToastList/>
    <tooltips.Tooltips/>
  }
}

// Goes around the screens that need an account.
pub view Shell(children: view()) in Layout {
  live profile = await Server.account.profile()
  live minutes_left = await Server.account.minutes_left()

  task live { await Server.follow_changes() }

  task keep_time {
    restart on @minutes_left

    session.end_in(@minutes_left)
  }

  <div class="shell">
    <header>
      <Brand/>
      <Navigation role={@profile.role}/>
      <div class="row">
        <menus.Menu class="ghost" aria-label="Account menu">
          view label() {
            <Avatar name={@profile.name}/>
            <span class="wide-only">{@profile.name}</span>
            <Icon name={icons.chevron_down}/>
          }
          <menus.MenuLink href="/account">"Change password"</menus.MenuLink>
          <menus.MenuItem on.click={Server.sign_out("/")}>"Sign out"</menus.MenuItem>
        </menus.Menu>
      </div>
    </header>
    children()
  </div>
}

pub view Brand() {
  <a class="brand" href="/"><Icon name={icons.mails}/>"Exit Answers"</a>
}

view Navigation(role: Role) {
  match role {
    :leaver => {}
    :officer => <nav>
      <a href="/overview" aria-current={current("overview")}>
        <Icon name={icons.chart_column}/>"Overview"
      </a>
      <a href="/batches" aria-current={current("batches")}><Icon name={icons.layers}/>"Batches"</a>
      <a href="/by-department" aria-current={current("by-department")}>
        <Icon name={icons.network}/>"By department"
      </a>
    </nav>
    :admin => <nav>
      <a href="/people" aria-current={current("people")}><Icon name={icons.users}/>"People"</a>
      <a href="/departments" aria-current={current("departments")}>
        <Icon name={icons.network}/>"Departments"
      </a>
      <a href="/settings" aria-current={current("settings")}>
        <Icon name={icons.settings}/>"Settings"
      </a>
    </nav>
  }
}

fn current(section: Str) -> Literal? {
  if router.segments().first() == section { "page" } else { none }
}

// An input and its label. If what's typed is refused, Stet puts the reason after the label, inside
// the div.
pub view Field(label: Str, ...input) {<div><label>{label} <input .../></label></div>}
