// What takes the announcer's place once a wall is over.
import icons { Icon }
import router
import ../../share/match_sight { MatchSight }
import ../../src/playing
import ../../src/rematch
import ./countdown { Countdown }
import ./narration
import ./shown_wall { ShownWall }
import ./standings { Standings }
import ./verdict

pub view Finale(code: Str, contest: MatchSight, shown: ShownWall) {
  <div class="finale card stack">
    <header>
      <span class="trophy"><Icon name={icons.trophy}/></span>
      <div role="status">
        <h1>{verdict.winners(contest)}</h1>
        <p class="muted">{verdict.ending(contest)}</p>
      </div>
      <button
        class="primary"
        on.click={
          next = await Server.rematch.join(code)
          router.push("/booth/{next}")
        }
      >
        if contest.rematch_host is some(host) { "Join {host}'s rematch" } else { "Play again" }
      </button>
    </header>
    if contest.wall_count > 1 { <Standings contest={contest}/> }
    <Honors wall={shown}/>
  </div>
}

pub view Intermission(code: Str, contest: MatchSight, shown: ShownWall) {
  <div class="finale card stack">
    <header>
      <div role="status">
        <h1>{narration.break_headline(contest)}</h1>
        <p class="muted">
          "Wall {contest.wall_index() + 1} of {contest.wall_count} is over. {verdict.ending(contest)}"
        </p>
        <p class="awaited">{narration.awaited(contest)}</p>
      </div>
      if contest.deadline is some(deadline) { <Countdown deadline={deadline}/> }
      if contest.awaited.has(contest.sight.seat) {
        <button
          class="primary"
          on.click={await Server.playing.press_ready(code, contest.wall_index())}
        >
          "Ready"
        </button>
      }
    </header>
    <Standings contest={contest}/>
    <Honors wall={shown}/>
  </div>
}

view Honors(wall: ShownWall) {
  <dl class="honors">
    if verdict.best_bargain(wall) is some(story) {
      <div><dt>"Best bargain{narration.on_wall(wall)}"</dt><dd>{story}</dd></div>
    }
    if verdict.most_generous(wall) is some(story) {
      <div><dt>"Most generous{narration.on_wall(wall)}"</dt><dd>{story}</dd></div>
    }
  </dl>
}
