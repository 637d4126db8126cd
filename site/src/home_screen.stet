// Sends each person to the screen that they start from.
import router
import ../../src/account
import ./layout { Shell }

view HomeScreen() at "/" in Shell {
  live is_officer = await Server.account.is_officer()

  task move_on {
    router.replace(if @is_officer { "/students" } else { "/matches" })
  }

  <main></main>
}
