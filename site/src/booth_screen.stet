// A booth keeps one address from its invitation to its result, so one link does for everything.
import ../../src/booths
import ./layout { DinerLayout }
import ./lobby { LobbyView }
import ./round { RoundView }

view BoothScreen(code: Text) at "/booth/{code}" in DinerLayout {
  live stage = await Server.booths.show(code)

  match @stage {
    :waiting(lobby) => <LobbyView code={code} lobby={lobby}/>
    :started(round) => <RoundView code={code} round={round}/>
  }
}
