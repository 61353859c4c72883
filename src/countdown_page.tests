// The countdown, against the time that the server will really allow.
import test_server { NetworkMode }
import test_tabs { BrowserTab, css }
import server/scenarios { wait }
import ./main { play }
import ./playing
import ./helpers/parties { Party, party_of }

with scenarios, test_tabs

// How much more time the page shows than there is. It rounds up to a whole second.
fn time_overstated(tab: BrowserTab, party: Party) -> Duration {
  (minutes, seconds) = tab.texts(css(".countdown"))[0].cut(':')
  shown = 1m * (minutes.to_int() else never) + 1s * (seconds?.to_int() else never)
  shown - ((party.contest(0).deadline else never) - party.players[0].send(Server.playing.time()))
}

test "one slow reply doesn't leave the countdown wrong for the rest of the game" {
  play(() => {
    party = party_of(["ann", "bo"])
    bo = party.players[1].open_tab("/")
    bo.click("Mute")
    bo.set_network(:late_reply(2s), only: "playing/time")
    bo.visit("/booth/{party.code}")
    wait(1m)
    party.take_turns([:peek(0), :peek(0)])
    wait(1m)
    expect -1s <= time_overstated(bo, party) <= 1500ms
  })
}

test "the countdown never shows more time than there is, and is soon right again" {
  delay = each(1s, 2s, 3500ms, 8s)
  fault =
    each(NetworkMode.late_reply(delay), :late_request(delay), :lost_request(1), :lost_reply(1))
  play(() => {
    party = party_of(["ann", "bo"])
    bo = party.players[1].open_tab("/")
    bo.click("Mute")
    bo.set_network(fault, only: "playing/time")
    bo.visit("/booth/{party.code}")
    for _ in 0..25 {
      expect time_overstated(bo, party) <= 1500ms
      wait(1s)
    }

    expect time_overstated(bo, party) >= -500ms
  })
}
