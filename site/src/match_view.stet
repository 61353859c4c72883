// A booth once its match has started.
import widgets/tabs
import ../../share/match_sight { MatchSight }
import ./announcer { Announcer }
import ./attention { Attention }
import ./coin_tray { CoinTray }
import ./finale { Finale, Intermission }
import ./leave_button { LeaveButton }
import ./live_wall { LiveWall }
import ./move_log { MoveLog }
import ./move_sounds { MoveSounds }
import ./narration
import ./scoreboard { Scoreboard }
import ./shown_wall { ShownWall }
import ./sounds

pub view MatchView(code: Str, contest: MatchSight) {
  live wall_index = contest.wall_index()
  var last_choices = Attention(contest.wall_index())
  live attention = @last_choices.as_of(@wall_index)
  live shown_index = @attention.shown_index
  live shown = ShownWall(contest, @shown_index)
  live chosen = @attention.pick_if_closed(contest.sight)

  // Whoever has scrolled down to a story mustn't miss the next wall's first turn.
  task leave_story {
    restart on @wall_index

    if @last_choices.story is not none { Window.scroll("html", 0, 0) }
    @last_choices.story = none
  }

  <title>{narration.headline(contest)}</title>
  <MoveSounds contest={contest}/>
  <div class="booth" on.mount={sounds.wake()} on.pointerup={sounds.wake()} on.keyup={sounds.wake()}>
    <section>
      if contest.is_over {
        <Finale code={code} contest={contest} shown={@shown}/>
      } else if contest.sight.turn is none {
        <Intermission code={code} contest={contest} shown={@shown}/>
      } else {
        <Announcer contest={contest}/>
      }
      <WallTabs
        count={@wall_index + 1}
        selected={@shown_index}
        on.select={@last_choices = @attention.showing(value)}
      >
        <LiveWall
          key={@shown_index}
          wall={@shown}
          chosen={@chosen}
          reading={@attention.story}
          on.choose={@last_choices = Attention { ..@attention, picked: value }}
          on.read={@last_choices = Attention { ..@attention, story: value }}
        />
      </WallTabs>
      if @shown.sight.turn is not none {
        <CoinTray
          code={code}
          wall_index={@wall_index}
          sight={contest.sight}
          chosen={@chosen}
          on.played={@last_choices.picked = none}
        />
      }
    </section>
    <aside>
      <Scoreboard contest={contest} shown={@shown}/>
      <MoveLog wall={@shown}/>
      <LeaveButton code={code} contest={contest}/>
    </aside>
  </div>
}

// There are no tabs until there's a wall to look back at.
view WallTabs(count: Int, selected: Int, on.select: Int, children: view()) {
  if count == 1 {
    children()
  } else {
    <tabs.Tabs
      id="walls"
      aria-label="Walls"
      items={List.filled_by(count, index => index)}
      selected={selected}
      on.select={on.select(value)}
    >
      view label(index) { "Wall {index + 1}" }
    </tabs.Tabs>
    <tabs.Panel id="walls">children()</tabs.Panel>
  }
}
