// The page. Each screen is a view with an address.
import calls { CallError }
import site
import ./layout { Layout }
import ./account_screen
import ./batch_screens
import ./departments_screen
import ./home_screen
import ./overview_screen
import ./people_screen
import ./reply_screen
import ./reset_screens
import ./settings_screen
import ./trend_screen
import ./welcome { Welcome }

// Only the scripts can clear a page when its sign-in ends. So the server draws nothing, or a screen
// whose scripts never came would stay for good.
const config = site.Config { render: :in_browser }

// This takes a screen's place if there's no such address, or if a query that the screen awaits is
// refused.
view ErrorPage(error: CallError) at else in Layout {
  if error.kind is :signed_out {
    <Welcome/>
  } else {
    <main class="flow narrow">
      <h1>{error.message}</h1>
      <a href="/">"Go to the start"</a>
    </main>
  }
}
