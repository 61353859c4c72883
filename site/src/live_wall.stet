// The wall during a game, with what this player knows under each window. Once it's finished,
// choosing a window opens its story.
import ../../share/notebook
import ../../share/pie { Slot }
import ../../share/sight { Sight }
import ./cabinet { Cabinet, PieWindow }
import ./narration
import ./shown_wall { ShownWall }
import ./window_story { WindowStory }

pub view LiveWall(wall: ShownWall, chosen: Slot?, reading: Slot?, on.choose: Slot, on.read: Slot?) {
  live sight = wall.sight
  live is_finished = @sight.turn is none
  live is_playing = @sight.turn is not none and @sight.purses[@sight.seat] > 0

  fn open_story(slot: Slot) {
    on.read(slot)
    Window.scroll_into_view("story")
    Window.focus("story")
  }

  fn close_story(slot: Slot) {
    on.read(none)
    Window.focus("choose-{slot}")
  }

  if @is_finished {
    <p class="hint muted">"Choose a window to read its story."</p>
  }
  <Cabinet>
    for slot, slice in @sight.wall key slot {
      taker = @sight.takers[slot].map(seat => wall.names[seat])
      <div>
        <button
          id="choose-{slot}"
          class="plain window-button"
          aria-label="Window {slot + 1}"
          aria-describedby="window-{slot} note-{slot}"
          aria-pressed={reading == slot or (@is_playing and chosen == slot)}
          disabled={not @is_finished and (taker is not none or not @is_playing)}
          on.click={if @is_finished { open_story(slot) } else { on.choose(slot) }}
        >
          <PieWindow id="window-{slot}" slot={slot} slice={slice} taker={taker}/>
        </button>
        <div class="ledge">
          if taker is none { <CoinGauge sight={@sight} slot={slot}/> }
          <p class="note" id="note-{slot}">
            {
              if taker is none {
                narration.contents(@sight, slot)
              } else {
                narration.receipt(wall, slot)
              }
            }
          </p>
        </div>
      </div>
    }
  </Cabinet>
  if reading is some(slot) {
    <WindowStory wall={wall} slot={slot} on.close={close_story(slot)}/>
  }
}

// There's a ring for each coin of the price. It's solid if that coin is surely in, and half full if
// it may be.
view CoinGauge(sight: Sight, slot: Int) {
  estimate = notebook.estimate(sight, slot)

  <div class="gauge" id="gauge-{slot}" aria-hidden="true">
    for coin in 1..=sight.wall[slot].price {
      <i
        class.sure={coin <= estimate.least}
        class.maybe={estimate.least < coin <= estimate.most}
      ></i>
    }
  </div>
}
