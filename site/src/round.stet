// A booth once its game has started.
import ../../share/pie { Slot }
import ../../src/booths { Round }
import ./coin_tray { CoinTray }
import ./live_wall { LiveWall }
import ./narration

pub view RoundView(code: Str, round: Round) {
  var picked: Slot? = none

  // A player can pick a window while they wait, and someone else may open it first.
  live chosen = if @picked is some(slot) and round.sight.takers[slot] is none { @picked } else { none }

  <title>{headline(round)}</title>
  <div class="booth">
    <section>
      <Announcer round={round}/>
      <LiveWall round={round} chosen={@chosen} on.choose={@picked = value}/>
      if round.sight.turn is not none {
        <CoinTray code={code} sight={round.sight} chosen={@chosen} on.played={@picked = none}/>
      }
    </section>
  </div>
}

fn headline(round: Round) -> Text {
  seat = round.sight.turn else return "The game is over"
  if seat == round.sight.seat { "Your turn" } else { "{round.diners[seat].name}'s turn" }
}

view Announcer(round: Round) {
  <header class.mine={round.sight.turn == round.sight.seat}>
    <div role="status">
      <h1 class="clipped">{headline(round)}</h1>
      <p class="news">
        if round.sight.events.last() is some(event) {
          {narration.describe(round, event)}
        } else {
          "The windows are full, and not a coin has fallen."
        }
      </p>
    </div>
  </header>
}
