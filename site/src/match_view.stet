// A booth once its match has started.
import widgets/dialog
import widgets/tabs
import ../../share/match_sight { MatchSight }
import ../../share/pie { Slot }
import ../../src/playing
import ./coin_tray { CoinTray }
import ./countdown { Countdown }
import ./finale { Finale, Intermission }
import ./live_wall { LiveWall }
import ./move_log { MoveLog }
import ./narration
import ./scoreboard { Scoreboard }
import ./shown_wall { ShownWall }
import ./sounds
import ./steady_timer { sleep_steadily }
import ./tunes

pub view MatchView(code: Str, contest: MatchSight) {
  var picked: (Int, Slot)? = none  // A pick is only for the wall with that index.

  // A player can pick a window while they wait, and someone else may open it first.
  live chosen = if @picked is some((index, slot))
      and index == contest.wall_index()
      and contest.sight.takers[slot] is none {
    some(slot)
  } else {
    none
  }

  // A player can look back from one wall at another, until the next begins.
  var looked_back: (Int, Int)? = none

  live shown_index = match @looked_back {
    some((from, index)) if from == contest.wall_index() => index
    else => contest.wall_index()
  }

  live shown = ShownWall(contest, @shown_index)

  // A window's story is open until another wall is shown, or the next begins.
  var opened_story: (Int, Slot)? = none

  live reading = match @opened_story {
    some((from, slot)) if from == contest.wall_index() => some(slot)
    else => none
  }

  fn read_story(window: Slot?) {
    @opened_story = window.map(slot => (contest.wall_index(), slot))
  }

  fn show_wall(index: Int) {
    if index != @shown_index { @opened_story = none }
    @looked_back = (contest.wall_index(), index)
  }

  // Whoever has scrolled down to a story mustn't miss the next wall's first turn.
  task leave_story {
    restart on contest.wall_index()

    if @opened_story is not none { Window.scroll("html", 0, 0) }
    @opened_story = none
  }

  var moves_heard = move_count(contest)
  var quiet_from = Clock.monotonic()

  task listen {
    restart on (contest.wall_index(), contest.sight.events.size)

    // Coins can't be counted if they fall among those of the move before.
    still_playing = @quiet_from - Clock.monotonic()
    if still_playing > 0s { await sleep_steadily(still_playing) }

    tune = tunes.since(contest.walls(), @moves_heard)
    sounds.play(tune)
    @moves_heard = move_count(contest)
    @quiet_from = Clock.monotonic() + tunes.beat_length * tune.size
  }

  <title>{headline(contest)}</title>
  <div class="booth" on.mount={sounds.wake()} on.pointerup={sounds.wake()} on.keyup={sounds.wake()}>
    <section>
      if contest.is_over {
        <Finale code={code} contest={contest} shown={@shown}/>
      } else if contest.sight.turn is none {
        <Intermission code={code} contest={contest} shown={@shown}/>
      } else {
        <Announcer contest={contest}/>
      }
      if contest.earlier.is_empty() {
        <LiveWall
          wall={@shown}
          chosen={@chosen}
          reading={@reading}
          on.choose={@picked = (0, value)}
          on.read={read_story(value)}
        />
      } else {
        <tabs.Tabs
          id="walls"
          aria-label="Walls"
          items={List.filled_by(contest.wall_index() + 1, index => index)}
          selected={@shown_index}
          on.select={show_wall(value)}
        >
          view label(index) { "Wall {index + 1}" }
        </tabs.Tabs>
        <tabs.Panel id="walls">
          <LiveWall
            key={@shown_index}
            wall={@shown}
            chosen={@chosen}
            reading={@reading}
            on.choose={@picked = (contest.wall_index(), value)}
            on.read={read_story(value)}
          />
        </tabs.Panel>
      }
      if @shown.sight.turn is not none {
        <CoinTray
          code={code}
          wall_index={contest.wall_index()}
          sight={contest.sight}
          chosen={@chosen}
          on.played={@picked = none}
        />
      }
    </section>
    <aside>
      <Scoreboard contest={contest} shown={@shown}/>
      <MoveLog wall={@shown}/>
      if may_give_up(contest) {
        <button class="ghost" on.click={await give_up(code, contest)}>
          "Leave the {game_or_match(contest)}"
        </button>
      }
    </aside>
  </div>
}

fn move_count(contest: MatchSight) -> Int {
  contest.earlier.sum(sight => sight.events.size) + contest.sight.events.size
}

fn game_or_match(contest: MatchSight) -> Str {
  if contest.wall_count > 1 { "match" } else { "game" }
}

fn headline(contest: MatchSight) -> Text {
  if contest.is_over { return "The {game_or_match(contest)} is over" }
  seat = contest.sight.turn else return narration.break_headline(contest)
  if seat == contest.sight.seat { "Your turn" } else { "{contest.diners[seat].name}'s turn" }
}

view Announcer(contest: MatchSight) {
  <header class.mine={contest.sight.turn == contest.sight.seat}>
    <div role="status">
      if contest.wall_count > 1 {
        <p class="which-wall">"Wall {contest.wall_index() + 1} of {contest.wall_count}"</p>
      }
      <h1 class="clipped">{headline(contest)}</h1>
      <p class="news">
        if contest.sight.events.last() is some(event) {
          {narration.describe(ShownWall(contest, contest.wall_index()), event)}
        } else {
          "The windows are full, and not a coin has fallen."
        }
      </p>
    </div>
    <div class="chute" key={contest.sight.events.size} aria-hidden="true">
      for _ in 0..(contest.sight.events.last()?.action.coins_heard() else 0) {
        <i class="coin"></i>
      }
    </div>
    if contest.sight.turn is some(seat)
        and not contest.diners[seat].is_regular
        and contest.deadline is some(deadline) {
      <Countdown deadline={deadline}/>
    }
  </header>
}

fn has_wall_to_come(contest: MatchSight) -> Bool { contest.wall_index() + 1 < contest.wall_count }

fn may_give_up(contest: MatchSight) -> Bool {
  seat = contest.sight.seat
  not contest.is_over
    and not contest.left.has(seat)
    and (contest.sight.purses[seat] > 0 or has_wall_to_come(contest))
}

// The next wall may begin while the question is open, so it's worded to be true on any.
fn give_up(code: Str, contest: MatchSight) {
  detail = if contest.wall_count > 1 {
    "You'll leave the whole match, and get no coins on any later wall. You'll lose the coins that you have left, but keep your points, which can still win."
  } else {
    "You'll lose the coins that you have left, and keep what's on your plate."
  }

  if await dialog.confirm(
    "Leave the {game_or_match(contest)}?",
    detail: detail,
    accept: "Leave",
    is_destructive: true,
  ) {
    await Server.playing.give_up(code)
  }
}
