// The walls and the house rules before a game. Everyone can read them, and the host can change
// them.
import editing { Draft }
import icons { Icon }
import widgets/dialog
import ../../share/house_rules { HouseRules, Pace }
import ../../share/pie { Flavor, Slice, Slot, Wall }
import ../../src/booths { Lobby }
import ../../src/hosting
import ./cabinet { Cabinet, PieWindow }
import ./layout { Field }
import ./narration
import ./slice_art { SliceArt }

pub view StockedWalls(code: Str, lobby: Lobby) {
  for index, wall in lobby.walls key index {
    if lobby.walls.size > 1 {
      <hgroup class="wall-terms">
        <h2>"Wall {index + 1}"</h2>
        <p>
          "{narration.coins(coins_each(lobby, wall))} each, for slices that cost {price_of(wall)}"
        </p>
      </hgroup>
    }
    <StockedWall code={code} lobby={lobby} index={index} wall={wall}/>
  }
}

fn coins_each(lobby: Lobby, wall: Wall) -> Int {
  lobby.rules.starting_coins(wall, lobby.diners.size)
}

fn coins_by_wall(lobby: Lobby) -> Text {
  counts = lobby.walls.map(wall => "{coins_each(lobby, wall)}")
  if Set.of(counts).size == 1 { counts[0] } else { counts.join(", ") }
}

fn price_of(wall: Wall) -> Int { wall.sum(slice => slice.price) }

view StockedWall(code: Str, lobby: Lobby, index: Int, wall: Wall) {
  var filling: Slot? = none

  live of_wall: Text = if lobby.walls.size > 1 { " of wall {index + 1}" } else { "" }

  <Cabinet>
    for slot, slice in wall key slot {
      if lobby.may_host {
        <button
          class="plain window-button"
          aria-label="Change window {slot + 1}{@of_wall}"
          on.click={@filling = slot}
        >
          <PieWindow slot={slot} slice={slice}/>
        </button>
      } else {
        <PieWindow slot={slot} slice={slice}/>
      }
    }
  </Cabinet>
  if lobby.may_host {
    <div class="row">
      <p class="muted">"Choose a window to change its slice, price or points."</p>
      <button class="end" on.click={await Server.hosting.restock(code, index)}>
        <Icon name={icons.shuffle}/>"Refill all six{@of_wall} at random"
      </button>
    </div>
  }
  if @filling is some(slot) {
    <SliceEditor
      code={code}
      wall_index={index}
      slot={slot}
      slice={wall[slot]}
      title="Window {slot + 1}{@of_wall}"
      on.close={@filling = none}
    />
  }
}

view SliceEditor(code: Str, wall_index: Int, slot: Slot, slice: Slice, title: Str, on.close) {
  var draft = Draft.of(slice)

  <dialog.Dialog aria-label="Fill a window" on.close={on.close()}>
    <form
      edits={edit @draft}
      key="{wall_index}-{slot}"
      on.submit={
        await Server.hosting.fill_window(code, wall_index, slot, form)
        on.close()
      }
    >
      <h2>{title}</h2>
      <SliceArt
        flavor={@draft.flavor.value() else slice.flavor}
        style.height="7rem"
        style.margin="auto"
      />
      <label>
        "Slice"
        <select value={edit @draft.flavor}>
          for flavor in Flavor.all { <option value={flavor.name}>{flavor.title}</option> }
        </select>
      </label>
      <Field label="Price in coins" type="number" value={edit @draft.price} required/>
      <Field label="Points" type="number" value={edit @draft.points} required/>
      <SaveOrCancel on.cancel={on.close()}/>
    </form>
  </dialog.Dialog>
}

pub view HouseRulesCard(code: Str, lobby: Lobby) {
  var is_editing = false

  <section class="card stack">
    <div class="row">
      <h2>"House rules"</h2>
      if lobby.may_host {
        <button class="small end" aria-label="Change the house rules" on.click={@is_editing = true}>
          "Change"
        </button>
      }
    </div>
    <dl class="bill">
      <div><dt>"Coins each"</dt><dd>{coins_by_wall(lobby)}</dd></div>
      if lobby.walls is [wall] {
        <div><dt>"Price of all six slices"</dt><dd>{price_of(wall)}</dd></div>
      }
      <div><dt>"Time for a turn"</dt><dd>{lobby.rules.pace.title}</dd></div>
      <div><dt>"Walls"</dt><dd>{lobby.walls.size}</dd></div>
    </dl>
    <small class="muted">"A missed turn costs a coin, and three in a row cost your purse."</small>
  </section>
  if @is_editing {
    <RulesEditor code={code} rules={lobby.rules} on.close={@is_editing = false}/>
  }
}

view RulesEditor(code: Str, rules: HouseRules, on.close) {
  var draft = Draft.of(rules)

  <dialog.Dialog aria-label="Set the house rules" on.close={on.close()}>
    <form
      edits={edit @draft}
      key={code}
      on.submit={
        await Server.hosting.set_rules(code, form)
        on.close()
      }
    >
      <h2>"House rules"</h2>
      <Field
        label="Coins each"
        type="number"
        placeholder="Leave it to the house"
        value={edit @draft.coins_each}
      />
      <label>
        "Time for a turn"
        <select value={edit @draft.pace}>
          for pace in Pace.all { <option value={pace.name}>{pace.title}</option> }
        </select>
      </label>
      <Field label="Number of walls" type="number" value={edit @draft.wall_count} required/>
      <SaveOrCancel on.cancel={on.close()}/>
    </form>
  </dialog.Dialog>
}

view SaveOrCancel(on.cancel) {
  <footer>
    <button class="primary">"Save"</button>
    <button type="button" on.click={on.cancel()}>"Cancel"</button>
  </footer>
}
