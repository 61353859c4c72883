// The first screen, where someone hosts a game or joins one.
import router
import ../../src/hosting
import ../../src/my_games
import ./codes
import ./game_lists { OpenGames, PastGames }
import ./how_to_play { HowToPlay }
import ./layout { DinerLayout }
import ./slice_art { SliceArt }

view HomeScreen() at "/" in DinerLayout {
  live open = await Server.my_games.open()
  live past = await Server.my_games.past()

  <Counter/>
  if not @open.is_empty() { <OpenGames games={@open}/> }
  if @past.is_empty() {
    <section class="card stack"><h2>"New here?"</h2><HowToPlay/></section>
  } else {
    <PastGames games={@past}/>
  }
}

view Counter() {
  fn go_to_booth(code: Text) { router.push("/booth/{codes.read(code)}") }

  <section class="counter light">
    <div class="stack">
      <h1>"Who's hungry?"</h1>
      <p>"Fill the windows and invite your friends, or practice against the regulars."</p>
      <div class="row">
        <button
          class="primary"
          on.click={
            code = await Server.hosting.open()
            router.push("/booth/{code}")
          }
        >
          "Host a game"
        </button>
        <form class="row" on.submit={go_to_booth(form)}>
          <input
            name="code"
            aria-label="Booth code"
            placeholder="Booth code"
            autocomplete="off"
            autocapitalize="characters"
            data-never-store=""
            required
          />
          <button>"Join a game"</button>
        </form>
      </div>
    </div>
    <div class="display wide-only" aria-hidden="true">
      <SliceArt flavor={:blueberry}/>
      <SliceArt flavor={:pumpkin}/>
      <SliceArt flavor={:lemon}/>
    </div>
  </section>
}
