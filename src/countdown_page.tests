// The countdown, against the time that the server will really allow.
import test_tabs { BrowserTab, css }
import server/scenarios { wait }
import ./main { play }
import ./playing { Party, party_of }

with scenarios, test_tabs

// How much more time the page shows than there is. It rounds up to a whole second.
fn time_overstated(tab: BrowserTab, party: Party) -> Duration {
  (minutes, seconds) = tab.texts(css(".countdown"))[0].cut(':')
  shown = 1m * (minutes.to_int() else never) + 1s * (seconds?.to_int() else never)
  shown - ((party.round(0).deadline else never) - party.players[0].send(Server.playing.time()))
}

test "one slow reply doesn't leave the countdown wrong for the rest of the game" {
  play(() => {
    party = party_of(["ann", "bo"])
    bo = party.players[1].open_tab("/")
    bo.click("Mute")
    bo.set_network(:late_reply(2s), only: "playing/time")
    bo.visit("/booth/{party.code}")
    wait(1m)
    party.take_turns([:peek(0), :peek(0)])
    wait(1m)
    expect -1s <= time_overstated(bo, party) <= 1500ms
  })
}
