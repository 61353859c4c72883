// What takes the announcer's place once a game is over.
import icons { Icon }
import router
import ../../src/booths { Round }
import ../../src/rematch
import ./verdict

pub view Finale(code: Str, round: Round) {
  <div class="finale card stack">
    <header>
      <span class="trophy"><Icon name={icons.trophy}/></span>
      <div role="status">
        <h1>{verdict.winners(round)}</h1>
        <p class="muted">{verdict.ending(round.sight)}</p>
      </div>
      <button
        class="primary"
        on.click={
          next = await Server.rematch.join(code)
          router.push("/booth/{next}")
        }
      >
        if round.rematch_host is some(host) { "Join {host}'s rematch" } else { "Play again" }
      </button>
    </header>
    <dl class="honors">
      if verdict.best_bargain(round) is some(story) {
        <div><dt>"Best bargain"</dt><dd>{story}</dd></div>
      }
      if verdict.most_generous(round) is some(story) {
        <div><dt>"Most generous"</dt><dd>{story}</dd></div>
      }
    </dl>
  </div>
}
