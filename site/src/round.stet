// A booth once its match has started.
import widgets/dialog
import widgets/tabs
import ../../share/pie { Slot }
import ../../src/booths { Round }
import ../../src/playing
import ./coin_tray { CoinTray }
import ./countdown { Countdown }
import ./finale { Finale, Intermission }
import ./live_wall { LiveWall }
import ./move_log { MoveLog }
import ./narration { walls_of }
import ./scoreboard { Scoreboard }
import ./sounds
import ./steady_timer { sleep_steadily }
import ./tunes

pub view RoundView(code: Str, round: Round) {
  var picked: (Int, Slot)? = none  // A pick is only for the wall with that index.

  // A player can pick a window while they wait, and someone else may open it first.
  live chosen = if @picked is some((index, slot))
      and index == round.earlier.size
      and round.sight.takers[slot] is none {
    some(slot)
  } else {
    none
  }

  // A player can look back from one wall at another, until the next begins.
  var looked_back: (Int, Int)? = none

  live shown = match @looked_back {
    some((from, index)) if from == round.earlier.size and index < from => as_it_ended(round, index)
    else => round
  }

  // A window's story is open until another wall is shown, or the next begins.
  var opened_story: (Int, Slot)? = none

  live reading = match @opened_story {
    some((from, slot)) if from == round.earlier.size => some(slot)
    else => none
  }

  fn read_story(window: Slot?) {
    @opened_story = window.map(slot => (round.earlier.size, slot))
  }

  fn show_wall(index: Int) {
    if index != @shown.earlier.size { @opened_story = none }
    @looked_back = (round.earlier.size, index)
  }

  // Whoever has scrolled down to a story mustn't miss the next wall's first turn.
  task leave_story {
    restart on round.earlier.size

    if @opened_story is not none { Window.scroll("html", 0, 0) }
    @opened_story = none
  }

  var moves_heard = move_count(round)
  var quiet_from = Clock.monotonic()

  task listen {
    restart on (round.earlier.size, round.sight.events.size)

    // Coins can't be counted if they fall among those of the move before.
    still_playing = @quiet_from - Clock.monotonic()
    if still_playing > 0s { await sleep_steadily(still_playing) }

    tune = tunes.since(walls_of(round), @moves_heard)
    sounds.play(tune)
    @moves_heard = move_count(round)
    @quiet_from = Clock.monotonic() + tunes.beat_length * tune.size
  }

  <title>{headline(round)}</title>
  <div class="booth" on.mount={sounds.wake()} on.pointerup={sounds.wake()} on.keyup={sounds.wake()}>
    <section>
      if round.is_over {
        <Finale code={code} round={round} shown={@shown}/>
      } else if round.sight.turn is none {
        <Intermission code={code} round={round} shown={@shown}/>
      } else {
        <Announcer round={round}/>
      }
      if round.earlier.is_empty() {
        <LiveWall
          round={round}
          chosen={@chosen}
          reading={@reading}
          on.choose={@picked = (0, value)}
          on.read={read_story(value)}
        />
      } else {
        <tabs.Tabs
          id="walls"
          aria-label="Walls"
          items={List.filled_by(round.earlier.size + 1, index => index)}
          selected={@shown.earlier.size}
          on.select={show_wall(value)}
        >
          view label(index) { "Wall {index + 1}" }
        </tabs.Tabs>
        <tabs.Panel id="walls">
          <LiveWall
            key={@shown.earlier.size}
            round={@shown}
            chosen={@chosen}
            reading={@reading}
            on.choose={@picked = (round.earlier.size, value)}
            on.read={read_story(value)}
          />
        </tabs.Panel>
      }
      if @shown.sight.turn is not none {
        <CoinTray
          code={code}
          wall_index={round.earlier.size}
          sight={round.sight}
          chosen={@chosen}
          on.played={@picked = none}
        />
      }
    </section>
    <aside>
      <Scoreboard round={round} shown={@shown}/>
      <MoveLog round={@shown}/>
      if may_give_up(round) {
        <button class="ghost" on.click={await give_up(code, round)}>
          "Leave the {game_or_match(round)}"
        </button>
      }
    </aside>
  </div>
}

fn as_it_ended(round: Round, index: Int) -> Round {
  Round { ..round, earlier: round.earlier[..index], sight: round.earlier[index] }
}

fn move_count(round: Round) -> Int {
  round.earlier.sum(sight => sight.events.size) + round.sight.events.size
}

fn game_or_match(round: Round) -> Str {
  if round.wall_count > 1 { "match" } else { "game" }
}

fn headline(round: Round) -> Text {
  if round.is_over { return "The {game_or_match(round)} is over" }
  seat = round.sight.turn else return narration.break_headline(round)
  if seat == round.sight.seat { "Your turn" } else { "{round.diners[seat].name}'s turn" }
}

view Announcer(round: Round) {
  <header class.mine={round.sight.turn == round.sight.seat}>
    <div role="status">
      if round.wall_count > 1 {
        <p class="which-wall">"Wall {round.earlier.size + 1} of {round.wall_count}"</p>
      }
      <h1 class="clipped">{headline(round)}</h1>
      <p class="news">
        if round.sight.events.last() is some(event) {
          {narration.describe(round, event)}
        } else {
          "The windows are full, and not a coin has fallen."
        }
      </p>
    </div>
    <div class="chute" key={round.sight.events.size} aria-hidden="true">
      for _ in 0..(round.sight.events.last()?.action.coins_heard() else 0) { <i class="coin"></i> }
    </div>
    if round.sight.turn is some(seat)
        and not round.diners[seat].is_regular
        and round.deadline is some(deadline) {
      <Countdown deadline={deadline}/>
    }
  </header>
}

fn has_wall_to_come(round: Round) -> Bool { round.earlier.size + 1 < round.wall_count }

fn may_give_up(round: Round) -> Bool {
  seat = round.sight.seat
  not round.is_over
    and not round.left.has(seat)
    and (round.sight.purses[seat] > 0 or has_wall_to_come(round))
}

// The next wall may begin while the question is open, so it's worded to be true on any.
fn give_up(code: Str, round: Round) {
  detail = if round.wall_count > 1 {
    "You'll leave the whole match, and get no coins on any later wall. You'll lose the coins that you have left, but keep your points, which can still win."
  } else {
    "You'll lose the coins that you have left, and keep what's on your plate."
  }

  if await dialog.confirm(
    "Leave the {game_or_match(round)}?",
    detail: detail,
    accept: "Leave",
    is_destructive: true,
  ) {
    await Server.playing.give_up(code)
  }
}
