// Where someone lands when they sign in.
import ../../src/account
import ./layout { Layout }

view HomeScreen() at "/" in Layout {
  live name = await Server.account.my_name()

  <h1>"Hello, {@name}"</h1>
  <button on.click={Server.sign_out("/")}>"Sign out"</button>
}
