// Plays each move's tune as it arrives, one at a time. This view draws nothing.
import ../../share/match_sight { MatchSight }
import ./sounds
import ./steady_timer { sleep_steadily }
import ./tunes

pub view MoveSounds(contest: MatchSight) {
  var moves_heard = move_count(contest)
  var quiet_from = Clock.monotonic()

  task listen {
    restart on (contest.wall_index(), contest.sight.events.size)

    // Coins can't be counted if they fall among those of the move before.
    still_playing = @quiet_from - Clock.monotonic()
    if still_playing > 0s { await sleep_steadily(still_playing) }

    tune = tunes.since(contest.walls(), @moves_heard)
    sounds.play(tune)
    @moves_heard = move_count(contest)
    @quiet_from = Clock.monotonic() + tunes.beat_length * tune.size
  }
}

fn move_count(contest: MatchSight) -> Int {
  contest.earlier.sum(sight => sight.events.size) + contest.sight.events.size
}
