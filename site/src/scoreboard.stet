// Everyone's purse and plate, in the order of play. When a game of one wall is over, these are its
// standings.
import avatar { Avatar }
import ../../share/match_sight { MatchSight }
import ../../share/plates
import ./narration
import ./shown_wall { ShownWall }
import ./slice_art { SliceArt }
import ./standings { WinnerMark }

// The totals, and who has left, are the whole match's, whichever wall is `shown`.
pub view Scoreboard(contest: MatchSight, shown: ShownWall) {
  live walls = contest.walls()
  live is_final = contest.is_over and contest.wall_count == 1
  live seats = if @is_final {
    plates.ranking(@walls, contest.diners.size)
  } else {
    List.filled_by(contest.diners.size, seat => seat)
  }

  <section class="card stack">
    <h2>"Plates{narration.on_wall(shown)}"</h2>
    <ul class="plates">
      for seat in @seats {
        <Plate
          contest={contest}
          wall={shown}
          seat={seat}
          total={plates.total(@walls, seat)}
          is_winner={@is_final and plates.is_best(@walls, seat)}
        />
      }
    </ul>
  </section>
}

view Plate(contest: MatchSight, wall: ShownWall, seat: Int, total: Int, is_winner: Bool) {
  sight = wall.sight
  points = plates.points(sight.wall, sight.takers, seat)

  <li
    id="plate-{seat}"
    class.winner={is_winner}
    aria-current={if sight.turn is some(turn) and turn == seat { "true" }}
  >
    <Avatar name={contest.diners[seat].name}/>
    <div class="who">
      <b class="clipped">{wall.names[seat]}</b>
      <small class="purse"><i class="coin"></i>{narration.coins(sight.purses[seat])}</small>
      if contest.wall_count > 1 and contest.left.any(leaver => leaver == seat) {
        <small class="gone muted">"Left the match"</small>
      }
    </div>
    if is_winner { <WinnerMark/> }
    <div class="slices">
      for slot, slice in sight.wall if plates.has_slice(sight.takers, seat, slot) key slot {
        <SliceArt
          flavor={slice.flavor}
          class="served"
          data-tip="{slice.flavor.title}, {slice.points.with_noun("point", "points")}"
        />
      }
    </div>
    <p>
      <b class="score">{points}</b>
      <small>
        if points == 1 { " pt" } else { " pts" }
      </small>
      if contest.wall_count > 1 { <small class="in-all muted">"{total} in all"</small> }
    </p>
  </li>
}
