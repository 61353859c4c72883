// A booth before its game: the walls, who has sat down, and the house rules.
import avatar { Avatar }
import browser
import icons { Icon }
import router
import widgets/dialog
import widgets/toasts
import ../../share/match_sight { Diner }
import ../../share/turns { max_players, min_players }
import ../../src/booths { Lobby }
import ../../src/hosting
import ../../src/seating
import ./codes
import ./set_up { HouseRulesCard, StockedWalls }

pub view LobbyView(code: Str, lobby: Lobby) {
  live host = lobby.diners.first_where(diner => diner.is_host)?.name else "The host"

  // On a phone, several walls would push the players and the house rules far down the page.
  live are_walls_last = lobby.walls.size > 1

  <title>"{@host}'s booth"</title>
  <div class="booth" class.walls-last={@are_walls_last}>
    <section>
      <header>
        <hgroup>
          <h1 class="clipped">"{@host}'s booth"</h1>
          <p>"Friends join with the code " <b class="code">{codes.grouped(code)}</b></p>
        </hgroup>
        <button on.click={await copy_link()}><Icon name={icons.link}/>"Copy the link"</button>
        <NextStep code={code} lobby={lobby}/>
      </header>
      if not @are_walls_last { <StockedWalls code={code} lobby={lobby}/> }
    </section>
    <aside>
      <Seats code={code} lobby={lobby}/>
      <HouseRulesCard code={code} lobby={lobby}/>
      if lobby.may_host {
        <button class="ghost" on.click={close_booth(code)}>"Close this booth"</button>
      } else if is_seated(lobby) {
        <button
          class="ghost"
          on.click={
            await Server.seating.leave(code)
            router.push("/")
          }
        >
          "Leave this booth"
        </button>
      }
    </aside>
    if @are_walls_last {
      <section><StockedWalls code={code} lobby={lobby}/></section>
    }
  </div>
}

fn is_seated(lobby: Lobby) -> Bool { lobby.diners.any(diner => diner.is_you) }

view NextStep(code: Str, lobby: Lobby) {
  if lobby.may_host {
    <button
      class="primary"
      disabled={lobby.diners.size < min_players}
      on.click={
        player_ids = lobby.diners.map(diner => diner.id)
        await Server.hosting.start_game(code, player_ids, lobby.set_up_stamp)
      }
    >
      "Start the game"
    </button>
  } else if is_seated(lobby) {
    <p class="status success">"You're in. The host will start the game."</p>
  } else if lobby.seat_refusal is some(reason) {
    <p class="status warning">{reason}</p>
  } else {
    <button class="primary" on.click={await Server.seating.sit(code)}>"Take a seat"</button>
  }
}

view Seats(code: Str, lobby: Lobby) {
  <section class="card stack">
    <h2>"Players " <small class="muted">"{lobby.diners.size} of {max_players}"</small></h2>
    <ul class="seats" tabindex="-1">
      for diner in lobby.diners {
        <SeatRow code={code} diner={diner} may_remove={lobby.may_host and not diner.is_you}/>
      }
    </ul>
    if lobby.may_host and lobby.diners.size < max_players {
      <button on.click={await Server.hosting.add_regular(code)}>
        <Icon name={icons.bot}/>"Seat a regular"
      </button>
      <small class="muted">
        "It takes two to play. Regulars are played by the computer, and see no more than you do."
      </small>
    }
  </section>
}

view SeatRow(code: Str, diner: Diner, may_remove: Bool) {
  <li>
    <Avatar name={diner.name}/>
    <span class="name clipped">{diner.name}</span>
    if diner.is_you { <span class="badge">"You"</span> }
    if diner.is_host { <span class="badge">"Host"</span> }
    if diner.is_regular { <span class="badge">"Regular"</span> }
    if may_remove {
      <button
        class="ghost icon small end"
        aria-label="Remove {diner.name}"
        on.click={await remove(code, diner)}
      >
        <Icon name={icons.x}/>
      </button>
    }
  </li>
}

fn remove(code: Str, diner: Diner) {
  detail = "They can't come back with the same account or as the same guest, but the booth's code will still let them in as a new guest."
  if diner.is_regular
      or await dialog.confirm(
        "Remove {diner.name}?",
        detail: detail,
        accept: "Remove",
        is_destructive: true,
      ) {
    await Server.hosting.remove_player(code, diner.id)
  }
}

// This is an action, so that it goes on once the booth's screen has gone.
action close_booth(code: Text) {
  skip if running

  if await dialog.confirm(
    "Close this booth for everyone?",
    accept: "Close it",
    is_destructive: true,
  ) {
    await Server.hosting.close(code)
    router.replace("/")
  }
}

fn copy_link() {
  if await Clipboard.write(window.location.href) {
    toasts.show("The link is copied. Send it to your friends.", kind: :success)
  } else {
    toasts.show("This browser wouldn't copy it. Send them this page's address.", kind: :warning)
  }
}
