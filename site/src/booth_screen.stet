// A booth keeps one address from its invitation to its result, so one link does for everything.
import tab
import ../../src/booths
import ./codes
import ./layout { DinerLayout }
import ./lobby { LobbyView }
import ./match_view { MatchView }
import ./steady_timer { SteadyTimer, sleep_steadily }

view BoothScreen(written: Text) at "/booth/{written}" in DinerLayout {
  live stage = await Server.booths.show(codes.read(written))
  live code = codes.read(written)

  // A hidden tab isn't sent changes, but its title and its chime have to say when it's your turn.
  task keep_listening {
    run while not tab.visible

    loop {
      await sleep_steadily(4s)
      Server.refresh()
    }
  }

  <SteadyTimer/>
  match @stage {
    :waiting(lobby) => <LobbyView code={@code} lobby={lobby}/>
    :started(contest) => <MatchView code={@code} contest={contest}/>
  }
}
