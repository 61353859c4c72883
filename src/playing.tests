import tasks
import server/scenarios { kill, start, wait }
import ../share/sight { Event }
import ./booths
import ./main { play }
import ./seating
import ./helpers/lobbies { booth_with, starting }
import ./helpers/parties { get_ready, party_of, plain_party }
import ./helpers/users { joined, signed_in }

with scenarios

test "neither a stranger nor an admin can see, join or play a game" {
  play(() => {
    code = party_of(["ann", "bo"]).code
    for outsider in [joined("mal"), signed_in("admin")] {
      expect outsider.send(Server.booths.show(code)) fails e and e.kind is :not_found
      expect outsider.send(Server.seating.sit(code)) fails e and e.kind is :not_found
      expect outsider.send(Server.playing.take_turn(code, 0, 0, :peek(0))) fails e
        and e.kind is :not_found
    }
  })
}

test "a tab that has fallen behind can't spend a later turn" {
  play(() => {
    party = party_of(["ann", "bo"])
    party.take_turns([:drop(3, 1), :drop(3, 1)])
    expect party.players[1].send(Server.playing.take_turn(party.code, 0, 0, :drop(3, 3))) fails e
      and e.message.contains("moved on")
    expect party.sight(1).purses == [11, 11]
  })
}

test "when everyone drops at once, twice each, just one drop counts" {
  play(() => {
    party = party_of(["ann", "bo", "cy"])
    grab = Server.playing.take_turn(party.code, 0, 0, :drop(5, 3))
    replies =
      simulate(only: [], () => tasks.map_index(6, i => party.players[i % 3].post_call(grab)))
    expect replies.count(reply => reply.status() == 200) == 1
    expect party.sight(0).purses == [12, 9, 12] and party.sight(0).takers[5] == 1
  })
}

test "a drop is paid for once, even if the server crashes or its disk fails" {
  play(() => {
    party = party_of(["ann", "bo"])
    same_call = party.players[1].with_header("idempotency-key", "first-drop")
    drop = Server.playing.take_turn(party.code, 0, 0, :drop(0, 2))
    _ = simulate(() => same_call.post_call(drop))
    same_call.send(drop)
    expect party.sight(0).purses == [12, 10]
  })
}

test "the coins are still in their windows after a restart" {
  play(() => {
    party = party_of(["ann", "bo"])
    party.take_turns([:drop(0, 3)])
    kill()
    start([])
    party.take_turns([:drop(0, 1)])
    expect party.sight(1).takers[0] == 0
  })
}

test "a move, a Ready and giving up are refused alike before the start, and without a seat" {
  play(() => {
    (ann, bo, cy) = (joined("Ann"), joined("Bo"), joined("Cy"))
    code = booth_with(ann, [bo])
    requests = [
      Server.playing.take_turn(code, 0, 0, :drop(0, 1)),
      Server.playing.press_ready(code, 0),
      Server.playing.give_up(code),
    ]
    for request in requests {
      expect bo.send(request) fails e and e.message == "The game hasn't started yet."
      expect cy.send(request) fails e and e.message == "You don't have a seat at this booth."
    }

    ann.send(starting(ann, code))
    for request in requests {
      expect cy.send(request) fails e
        and e.message == "There's no booth with that code, or its game has started without you."
    }
  })
}

test "a move is refused in a break and at the end, and the refusal says which it is" {
  play(() => {
    party = plain_party(2, ["ann", "bo"], coins: 1)
    for (wall_index, reason) in [(0, "This wall is over."), (1, "This game is over.")] {
      party.take_turns([:peek(0), :peek(0)])
      late = Server.playing.take_turn(party.code, wall_index, 2, :peek(0))
      expect party.players[0].send(late) fails e and e.message == reason
      if wall_index == 0 { get_ready(party, [0, 1]) }
    }

    for request in [Server.playing.press_ready(party.code, 1), Server.playing.give_up(party.code)] {
      expect party.players[0].send(request) fails e and e.message == "This game is over."
    }
  })
}

// ## Giving up

test "when everyone gives up at once, each loses just their own purse" {
  play(() => {
    party = party_of(["ann", "bo", "cy"])
    leave = Server.playing.give_up(party.code)
    replies = simulate(only: [], () => tasks.map_index(3, i => party.players[i].post_call(leave)))
    expect replies.all(reply => reply.status() == 200)
    sight = party.sight(0)
    expect sight.turn is none
    expect sight.events.sorted_by(event => event.seat)
      == List.filled_by(3, seat => Event { seat, action: :gave_up(12) })
  })
}

test "giving up out of turn leaves the current player's clock running" {
  play(() => {
    party = party_of(["ann", "bo", "cy"])
    deadline = party.contest(0).deadline
    wait(30s)
    party.players[2].send(Server.playing.give_up(party.code))
    expect party.sight(0).purses == [12, 12, 0] and party.contest(0).deadline == deadline
    expect party.players[2].send(Server.playing.give_up(party.code)) fails e
      and e.message == "You have no coins left."
  })
}
