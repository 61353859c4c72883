// A booth once its game has started.
import widgets/dialog
import ../../share/pie { Slot }
import ../../src/booths { Round }
import ../../src/playing
import ./coin_tray { CoinTray }
import ./countdown { Countdown }
import ./finale { Finale }
import ./live_wall { LiveWall }
import ./move_log { MoveLog }
import ./narration
import ./scoreboard { Scoreboard }
import ./sounds
import ./tunes

pub view RoundView(code: Str, round: Round) {
  var picked: Slot? = none

  // A player can pick a window while they wait, and someone else may open it first.
  live chosen = if @picked is some(slot) and round.sight.takers[slot] is none {
    @picked
  } else {
    none
  }

  var moves_heard = round.sight.events.size
  var quiet_from = Clock.monotonic()

  task listen {
    restart on round.sight.events.size

    // Coins can't be counted if they fall among those of the move before.
    still_playing = @quiet_from - Clock.monotonic()
    if still_playing > 0s { await sleep(still_playing) }

    tune = tunes.since(round.sight, @moves_heard)
    sounds.play(tune)
    @moves_heard = round.sight.events.size
    @quiet_from = Clock.monotonic() + tunes.beat_length * tune.size
  }

  <title>{headline(round)}</title>
  <div class="booth" on.mount={sounds.wake()} on.pointerup={sounds.wake()} on.keyup={sounds.wake()}>
    <section>
      if round.sight.turn is none {
        <Finale code={code} round={round}/>
      } else {
        <Announcer round={round}/>
      }
      <LiveWall round={round} chosen={@chosen} on.choose={@picked = value}/>
      if round.sight.turn is not none {
        <CoinTray
          code={code}
          wall_index={round.earlier.size}
          sight={round.sight}
          chosen={@chosen}
          on.played={@picked = none}
        />
      }
    </section>
    <aside>
      <Scoreboard round={round}/>
      <MoveLog round={round}/>
      if round.sight.turn is not none and round.sight.purses[round.sight.seat] > 0 {
        <button class="ghost" on.click={await give_up(code)}>"Leave the game"</button>
      }
    </aside>
  </div>
}

fn headline(round: Round) -> Text {
  seat = round.sight.turn else return "The game is over"
  if seat == round.sight.seat { "Your turn" } else { "{round.diners[seat].name}'s turn" }
}

view Announcer(round: Round) {
  <header class.mine={round.sight.turn == round.sight.seat}>
    <div role="status">
      <h1 class="clipped">{headline(round)}</h1>
      <p class="news">
        if round.sight.events.last() is some(event) {
          {narration.describe(round, event)}
        } else {
          "The windows are full, and not a coin has fallen."
        }
      </p>
    </div>
    <div class="chute" key={round.sight.events.size} aria-hidden="true">
      for _ in 0..(round.sight.events.last()?.action.coins_heard() else 0) { <i class="coin"></i> }
    </div>
    if round.sight.turn is some(seat)
        and not round.diners[seat].is_regular
        and round.deadline is some(deadline) {
      <Countdown deadline={deadline}/>
    }
  </header>
}

fn give_up(code: Str) {
  detail = "You'll lose the coins that you have left, and keep what's on your plate."
  if await dialog.confirm(
    "Leave the game?",
    detail: detail,
    accept: "Leave",
    is_destructive: true,
  ) {
    await Server.playing.give_up(code)
  }
}
