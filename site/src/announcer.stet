// Whose turn it is, the last move and the clock, while a wall is being played.
import ../../share/match_sight { MatchSight }
import ./countdown { Countdown }
import ./narration
import ./shown_wall { ShownWall }

pub view Announcer(contest: MatchSight) {
  <header class.mine={contest.sight.turn == contest.sight.seat}>
    <div role="status">
      if contest.wall_count > 1 {
        <p class="which-wall">"Wall {contest.wall_index() + 1} of {contest.wall_count}"</p>
      }
      <h1 class="clipped">{narration.headline(contest)}</h1>
      <p class="news">
        if contest.sight.events.last() is some(event) {
          {narration.describe(ShownWall(contest, contest.wall_index()), event)}
        } else {
          "The windows are full, and not a coin has fallen."
        }
      </p>
    </div>
    <div class="chute" key={contest.sight.events.size} aria-hidden="true">
      for _ in 0..(contest.sight.events.last()?.action.coins_heard() else 0) {
        <i class="coin"></i>
      }
    </div>
    if contest.sight.turn is some(seat)
        and not contest.diners[seat].is_regular
        and contest.deadline is some(deadline) {
      <Countdown deadline={deadline}/>
    }
  </header>
}
