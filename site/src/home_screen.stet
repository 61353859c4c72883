// The first screen, where someone hosts a game or joins one.
import router
import ../../src/hosting
import ./layout { DinerLayout }
import ./slice_art { SliceArt }

view HomeScreen() at "/" in DinerLayout {
  <Counter/>
}

view Counter() {
  fn go_to_booth(code: Text) { router.push("/booth/{code.trim().upper_ascii()}") }

  <section class="counter dark">
    <div class="stack">
      <h1>"Who's hungry?"</h1>
      <p>"Fill the windows and invite your friends, or practice against the regulars."</p>
      <div class="row">
        <button
          class="primary"
          on.click={
            code = await Server.hosting.open()
            router.push("/booth/{code}")
          }
        >
          "Host a game"
        </button>
        <form class="row" on.submit={go_to_booth(form)}>
          <input
            name="code"
            aria-label="Booth code"
            placeholder="Booth code"
            autocomplete="off"
            autocapitalize="characters"
            data-never-store=""
            required
          />
          <button>"Join a game"</button>
        </form>
      </div>
    </div>
    <div class="display wide-only" aria-hidden="true">
      <SliceArt flavor={:blueberry}/>
      <SliceArt flavor={:pumpkin}/>
      <SliceArt flavor={:lemon}/>
    </div>
  </section>
}
