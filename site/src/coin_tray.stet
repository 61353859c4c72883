// The buttons with which a player takes their turn.
import icons { Icon }
import ../../share/pie { Slot }
import ../../share/sight { Sight }
import ../../share/turns { Choice }
import ../../src/playing
import ./narration

pub view CoinTray(code: Str, wall_index: Int, sight: Sight, chosen: Slot?, on.played) {
  live purse = sight.purses[sight.seat]
  live may_play = sight.turn == sight.seat and chosen is not none and not play.running

  action play(choice: Choice) {
    skip if running

    await Server.playing.take_turn(code, wall_index, sight.events.size, choice)
    await on.played()
  }

  <div class="tray card" class.ready={@may_play}>
    <p>
      <b class="prompt">{prompt(sight, chosen)}</b>
      <small class="muted">"You have {narration.coins(@purse)}."</small>
    </p>
    <div class="moves">
      for count in 1..=3 {
        <button
          disabled={not @may_play or count > @purse}
          on.click={if chosen is some(slot) { play(:drop(slot, count)) }}
        >
          <span aria-hidden="true">
            for _ in 0..count { <i class="coin"></i> }
          </span>
          "Drop {count}"
        </button>
      }
      <button disabled={not @may_play} on.click={if chosen is some(slot) { play(:peek(slot)) }}>
        <span><Icon name={icons.eye}/></span>
        "Peek for 1"
      </button>
    </div>
  </div>
}

fn prompt(sight: Sight, chosen: Slot?) -> Text {
  if sight.purses[sight.seat] == 0 { return "Sit back while the others finish" }
  if chosen is some(slot) { return narration.window_name(sight, slot) }
  if sight.turn == sight.seat { "Choose a window" } else { "Listen for the coins" }
}
