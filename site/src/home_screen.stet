// Sends each person to the screen for their role.
import router
import ../../src/account
import ./layout { Shell }

view HomeScreen() at "/" in Shell {
  live profile = await Server.account.profile()

  task move_on {
    if @profile.role is :admin { router.replace("/people") }
  }

  <main aria-busy="true"></main>
}
