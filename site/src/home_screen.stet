// Sends each person to the screen for their role.
import router
import ../../src/account
import ./layout { Shell }

view HomeScreen() at "/" in Shell {
  live profile = await Server.account.profile()

  task move_on {
    match @profile.role {
      :leaver => router.replace("/reply")
      :officer => router.replace("/overview")
      :admin => router.replace("/people")
    }
  }

  <main aria-busy="true"></main>
}
