// What takes the announcer's place once a wall is over.
import icons { Icon }
import router
import ../../src/booths { Round }
import ../../src/playing
import ../../src/rematch
import ./countdown { Countdown }
import ./narration
import ./standings { Standings }
import ./verdict

// `shown` is the wall that the player is looking at, here and in a break.
pub view Finale(code: Str, round: Round, shown: Round) {
  <div class="finale card stack">
    <header>
      <span class="trophy"><Icon name={icons.trophy}/></span>
      <div role="status">
        <h1>{verdict.winners(round)}</h1>
        <p class="muted">{verdict.ending(round)}</p>
      </div>
      <button
        class="primary"
        on.click={
          next = await Server.rematch.join(code)
          router.push("/booth/{next}")
        }
      >
        if round.rematch_host is some(host) { "Join {host}'s rematch" } else { "Play again" }
      </button>
    </header>
    if round.wall_count > 1 { <Standings round={round}/> }
    <Honors round={shown}/>
  </div>
}

pub view Intermission(code: Str, round: Round, shown: Round) {
  <div class="finale card stack">
    <header>
      <div role="status">
        <h1>{narration.break_headline(round)}</h1>
        <p class="muted">
          "Wall {round.earlier.size + 1} of {round.wall_count} is over. {verdict.ending(round)}"
        </p>
        <p class="awaited">{narration.awaited(round)}</p>
      </div>
      if round.deadline is some(deadline) { <Countdown deadline={deadline}/> }
      if round.awaited.has(round.sight.seat) {
        <button
          class="primary"
          on.click={await Server.playing.press_ready(code, round.earlier.size)}
        >
          "Ready"
        </button>
      }
    </header>
    <Standings round={round}/>
    <Honors round={shown}/>
  </div>
}

view Honors(round: Round) {
  <dl class="honors">
    if verdict.best_bargain(round) is some(story) {
      <div><dt>"Best bargain{narration.on_wall(round)}"</dt><dd>{story}</dd></div>
    }
    if verdict.most_generous(round) is some(story) {
      <div><dt>"Most generous{narration.on_wall(round)}"</dt><dd>{story}</dd></div>
    }
  </dl>
}
