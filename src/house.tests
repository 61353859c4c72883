import server/scenarios { kill, start, wait }
import ./main { play }
import ./playing { party_of }

with scenarios

test "a turn that isn't taken in time costs a coin, and each turn has a full clock" {
  play(() => {
    party = party_of(["ann", "bo"])
    wait(100s)
    party.take_turns([:drop(0, 2)])
    wait(119s)
    expect party.sight(0).turn == 0
    wait(2s)
    expect party.sight(0).turn == 1 and party.sight(0).purses == [11, 10]
    expect party.players[0].send(Server.playing.take_turn(party.code, 1, :drop(0, 2))) fails e
      and e.message.contains("moved on")
  })
}

test "a game that everyone has abandoned ends by itself" {
  play(() => {
    party = party_of(["ann", "bo"])
    wait(13m)
    expect party.sight(0).turn is none and party.sight(0).events.size == 6
  })
}

test "an hour with no server costs just one turn" {
  play(() => {
    party = party_of(["ann", "bo"])
    kill()
    wait(1h)
    start([])
    wait(5s)
    expect party.sight(0).purses == [12, 11]
  })
}

test "giving up out of turn leaves the current player's clock running" {
  play(() => {
    party = party_of(["ann", "bo", "cy"])
    deadline = party.round(0).deadline
    wait(30s)
    party.players[2].send(Server.playing.give_up(party.code))
    expect party.sight(0).purses == [12, 12, 0] and party.round(0).deadline == deadline
    expect party.players[2].send(Server.playing.give_up(party.code)) fails e
      and e.message == "You have no coins left."
  })
}
