// The first screen.
import ../../src/account
import ../../src/hosting
import ./layout { Layout }

view HomeScreen() at "/" in Layout {
  live name = await Server.account.my_name()
  var code = ""

  <h1>"Hello, {@name}"</h1>
  <button class="primary" on.click={@code = await Server.hosting.open()}>"Host a game"</button>
  <p role="status">{@code}</p>
  <button on.click={Server.sign_out("/")}>"Sign out"</button>
}
