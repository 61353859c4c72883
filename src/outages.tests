// What becomes of a turn while the server is down.
import calls { Edit }
import test_tabs { css }
import server/scenarios { kill, start, wait }
import ../share/house_rules { HouseRules, Pace }
import ./account { joined }
import ./game_page { tab_at }
import ./hosting
import ./main { play }
import ./playing { Party }
import ./seating { booth_with, starting }

with scenarios

// Ann and Bo have 9 coins each, and it's Bo's turn.
fn party_at(pace: Pace) -> Party {
  (ann, bo) = (joined("ann"), joined("bo"))
  (code, rules) = (booth_with(ann, [bo]), HouseRules { coins_each: 9, pace })
  _ = ann.send(Server.hosting.set_rules(code, Edit.of(HouseRules {}, rules)))
  ann.send(starting(ann, code))
  Party { code, players: [ann, bo] }
}

fn outage(length: Duration) {
  kill()
  wait(length)
  start([])
}

fn Party.time_left(self) -> Duration {
  (@round(0).deadline else panic("the game is over")) - @players[0].send(Server.playing.time())
}

test "an overdue turn begins again after an outage, and earlier misses still count" with test_tabs {
  play(() => {
    party = party_at(:brisk)
    for _ in 0..2 {
      wait(31s)
      party.take_turns([:peek(0)])
    }

    before = party.sight(1)
    expect before.purses == [7, 7] and before.turn == 1
    outage(40s)
    bo = tab_at(party, 1)
    expect bo.texts(css("h1")) == ["Your turn"] and bo.texts(css(".countdown")) == ["0:30"]
    wait(28s)
    expect party.sight(1) == before
    wait(3s)
    expect party.sight(1).purses == [7, 0]
  })
}

test "a turn that still has time after an outage keeps its deadline" {
  play(() => {
    party = party_at(:relaxed)
    wait(10s)
    outage(20s)
    expect 89s < party.time_left() <= 90s
  })
}

test "an outage of an hour costs nothing" {
  play(() => {
    party = party_at(:relaxed)
    outage(1h)
    wait(5s)
    expect party.sight(0).purses == [9, 9]
  })
}
