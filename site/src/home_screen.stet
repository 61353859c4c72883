// The first screen.
import ../../src/account
import ../../src/hosting
import ./layout { DinerLayout }

view HomeScreen() at "/" in DinerLayout {
  live name = await Server.account.my_name()
  var code = ""

  <h1>"Hello, {@name}"</h1>
  <button class="primary" on.click={@code = await Server.hosting.open()}>"Host a game"</button>
  <p role="status">{@code}</p>
}
