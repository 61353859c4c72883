import server/scenarios { wait }
import ../share/house_rules { Pace }
import ../share/sight { Event }
import ./main { play }
import ./playing
import ./helpers/parties { party_of }

with scenarios

test "a turn that isn't taken in time costs a coin, and each turn has a full clock" {
  play(() => {
    party = party_of(["ann", "bo"])
    wait(100s)
    party.take_turns([:drop(0, 2)])
    wait(119s)
    expect party.sight(0).turn == 0
    wait(2s)
    expect party.sight(0).turn == 1 and party.sight(0).purses == [11, 10]
    expect party.players[0].send(Server.playing.take_turn(party.code, 0, 1, :drop(0, 2))) fails e
      and e.message.contains("moved on")
  })
}

test "a turn lasts as long as the host chose" {
  (pace, limit) = each((Pace.brisk, 30s), (Pace.relaxed, 2m), (Pace.daily, 24h))
  play(() => {
    party = party_of(["ann", "bo"], pace: pace)
    wait(limit - 1s)
    expect party.sight(0).events.is_empty()
    wait(3s)
    expect party.sight(0).events == [Event { seat: 1, action: :missed }]
  })
}

test "a drop at the deadline either counts or is missed, and never both" {
  early = each(1s, 5ms, 2ms, 0ms, -1s)
  play(() => {
    party = party_of(["ann", "bo"])
    (bo, deadline) = (party.players[1], party.contest(1).deadline else never)
    wait(deadline - early - bo.send(Server.playing.time()))
    drop = Server.playing.take_turn(party.code, 0, 0, :drop(5, 3))
    counted = simulate(only: [], () => bo.post_call(drop)).status() == 200
    wait(5s)
    sight = party.sight(0)
    expect sight.events
      == [Event { seat: 1, action: if counted { :opened(5, 3) } else { :missed } }]
    expect sight.purses == [12, if counted { 9 } else { 11 }]
    if early == 1s or early == -1s { expect counted == (early == 1s) }
  })
}

test "a game that everyone has abandoned ends by itself" {
  play(() => {
    party = party_of(["ann", "bo"])
    wait(13m)
    expect party.sight(0).turn is none and party.sight(0).events.size == 6
  })
}

test "regulars take their turns by themselves, and then wait for a person" {
  play(() => {
    party = party_of(["ann"], regulars: 2)
    wait(20s)
    sight = party.sight(0)
    expect sight.events.map(event => event.seat) == [1, 2] and sight.turn == 0
    expect sight.events.all(event => event.action is not :missed)
  })
}
