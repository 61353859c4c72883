// Giving up, which leaves the whole match.
import widgets/dialog
import ../../share/match_sight { MatchSight }
import ../../src/playing
import ./narration { game_or_match }

pub view LeaveButton(code: Str, contest: MatchSight) {
  if may_give_up(contest) {
    <button class="ghost" on.click={await give_up(code, contest)}>
      "Leave the {game_or_match(contest)}"
    </button>
  }
}

fn may_give_up(contest: MatchSight) -> Bool {
  seat = contest.sight.seat
  has_wall_to_come = contest.wall_index() + 1 < contest.wall_count
  not contest.is_over
    and not contest.left.has(seat)
    and (contest.sight.purses[seat] > 0 or has_wall_to_come)
}

// The next wall may begin while the question is open, so it's worded to be true on any.
fn give_up(code: Str, contest: MatchSight) {
  detail = if contest.wall_count > 1 {
    "You'll leave the whole match, and get no coins on any later wall. You'll lose the coins that you have left, but keep your points, which can still win."
  } else {
    "You'll lose the coins that you have left, and keep what's on your plate."
  }

  if await dialog.confirm(
    "Leave the {game_or_match(contest)}?",
    detail: detail,
    accept: "Leave",
    is_destructive: true,
  ) {
    await Server.playing.give_up(code)
  }
}
