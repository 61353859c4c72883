// A booth once its match has started.
import widgets/tabs
import ../../share/match_sight { MatchSight }
import ../../share/pie { Slot }
import ./announcer { Announcer }
import ./coin_tray { CoinTray }
import ./finale { Finale, Intermission }
import ./leave_button { LeaveButton }
import ./live_wall { LiveWall }
import ./move_log { MoveLog }
import ./move_sounds { MoveSounds }
import ./narration
import ./scoreboard { Scoreboard }
import ./shown_wall { ShownWall }
import ./sounds

pub view MatchView(code: Str, contest: MatchSight) {
  var picked: (Int, Slot)? = none  // A pick is only for the wall with that index.

  // A player can pick a window while they wait, and someone else may open it first.
  live chosen = if @picked is some((index, slot))
      and index == contest.wall_index()
      and contest.sight.takers[slot] is none {
    some(slot)
  } else {
    none
  }

  // A player can look back from one wall at another, until the next begins.
  var looked_back: (Int, Int)? = none

  live shown_index = match @looked_back {
    some((from, index)) if from == contest.wall_index() => index
    else => contest.wall_index()
  }

  live shown = ShownWall(contest, @shown_index)

  // A window's story is open until another wall is shown, or the next begins.
  var opened_story: (Int, Slot)? = none

  live reading = match @opened_story {
    some((from, slot)) if from == contest.wall_index() => some(slot)
    else => none
  }

  fn read_story(window: Slot?) {
    @opened_story = window.map(slot => (contest.wall_index(), slot))
  }

  fn show_wall(index: Int) {
    if index != @shown_index { @opened_story = none }
    @looked_back = (contest.wall_index(), index)
  }

  // Whoever has scrolled down to a story mustn't miss the next wall's first turn.
  task leave_story {
    restart on contest.wall_index()

    if @opened_story is not none { Window.scroll("html", 0, 0) }
    @opened_story = none
  }

  <title>{narration.headline(contest)}</title>
  <MoveSounds contest={contest}/>
  <div class="booth" on.mount={sounds.wake()} on.pointerup={sounds.wake()} on.keyup={sounds.wake()}>
    <section>
      if contest.is_over {
        <Finale code={code} contest={contest} shown={@shown}/>
      } else if contest.sight.turn is none {
        <Intermission code={code} contest={contest} shown={@shown}/>
      } else {
        <Announcer contest={contest}/>
      }
      if contest.earlier.is_empty() {
        <LiveWall
          wall={@shown}
          chosen={@chosen}
          reading={@reading}
          on.choose={@picked = (0, value)}
          on.read={read_story(value)}
        />
      } else {
        <tabs.Tabs
          id="walls"
          aria-label="Walls"
          items={List.filled_by(contest.wall_index() + 1, index => index)}
          selected={@shown_index}
          on.select={show_wall(value)}
        >
          view label(index) { "Wall {index + 1}" }
        </tabs.Tabs>
        <tabs.Panel id="walls">
          <LiveWall
            key={@shown_index}
            wall={@shown}
            chosen={@chosen}
            reading={@reading}
            on.choose={@picked = (contest.wall_index(), value)}
            on.read={read_story(value)}
          />
        </tabs.Panel>
      }
      if @shown.sight.turn is not none {
        <CoinTray
          code={code}
          wall_index={contest.wall_index()}
          sight={contest.sight}
          chosen={@chosen}
          on.played={@picked = none}
        />
      }
    </section>
    <aside>
      <Scoreboard contest={contest} shown={@shown}/>
      <MoveLog wall={@shown}/>
      <LeaveButton code={code} contest={contest}/>
    </aside>
  </div>
}
