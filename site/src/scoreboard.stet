// Everyone's purse and plate, in the order of play.
import avatar { Avatar }
import ../../share/plates
import ../../src/booths { Round }
import ./narration
import ./slice_art { SliceArt }

pub view Scoreboard(round: Round) {
  <section class="card stack">
    <h2>"Plates"</h2>
    <ul class="plates">
      for seat, diner in round.diners { <Plate round={round} seat={seat} name={diner.name}/> }
    </ul>
  </section>
}

view Plate(round: Round, seat: Int, name: Str) {
  sight = round.sight

  <li id="plate-{seat}" aria-current={if sight.turn is some(turn) and turn == seat { "true" }}>
    <Avatar name={name}/>
    <div class="who">
      <b class="clipped">{narration.name_at(round, seat)}</b>
      <small class="purse"><i class="coin"></i>{narration.coins(sight.purses[seat])}</small>
    </div>
    <div class="slices">
      for slot, slice in sight.wall if plates.has_slice(sight.takers, seat, slot) key slot {
        <SliceArt
          flavor={slice.flavor}
          class="served"
          data-tip="{slice.flavor.title}, {slice.points.with_noun("point", "points")}"
        />
      }
    </div>
    <p><b class="score">{plates.points(sight.wall, sight.takers, seat)}</b><small>" pts"</small></p>
  </li>
}
