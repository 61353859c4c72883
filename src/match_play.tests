// Matches of several walls, played by the server's calls.
import tasks
import server/scenarios { wait }
import ../share/pie { wall_priced }
import ../share/sight { Event }
import ../share/turns { Choice }
import ./main { play }
import ./playing
import ./helpers/parties { get_ready, party_of, party_with, plain_party, take_numbers, time_left }
import ./helpers/positions { break_with_bo_ahead }
import ./helpers/server { outage }
import ./helpers/users { joined }

with scenarios

test "each wall begins with its own slices, and its own share of coins for every seat" {
  play(() => {
    walls = [wall_priced([6; 6]), wall_priced([5, 5, 5, 5, 10, 10]), wall_priced([4; 6])]
    party = party_of(["ann", "bo", "cy"], coins: none, pace: :brisk, walls: walls)
    expect party.sight(0).purses == [15, 15, 15]
    party.players[1].send(Server.playing.give_up(party.code))
    for (index, coins) in [(1, 17), (2, 10)] {
      while party.sight(0).turn is not none { wait(10s) }
      get_ready(party, [0, 2])
      expect party.sight(0).wall == walls[index] and party.sight(0).purses == [coins, 0, coins]
    }
  })
}

test "a Ready is refused outside the break that its screen showed, and from a leaver or a stranger" {
  play(() => {
    party = plain_party(3, ["ann", "bo", "cy"], coins: 1)
    (ann, cy, ready) =
      (party.players[0], party.players[2], Server.playing.press_ready(party.code, 0))
    expect ann.send(ready) fails e and e.message == "This wall isn't over yet."
    take_numbers(party, [1, 2, 3])
    expect joined("mal").send(ready) fails e and e.kind is :not_found
    cy.send(Server.playing.give_up(party.code))
    expect cy.send(ready) fails e and e.message == "You've already left this match."
    get_ready(party, [0, 1])
    take_numbers(party, [1, 2])
    expect ann.send(ready) fails e and e.message == "The match has moved on to a later wall."
    expect party.contest(0).awaited == [0, 1]
  })
}

test "a break lasts one turn's time limit, whoever presses Ready or gives up, and costs nothing" {
  play(() => {
    party = plain_party(2, ["ann", "bo", "cy"], coins: 1)
    take_numbers(party, [1, 2, 3])
    wait(1m)
    get_ready(party, [0])
    party.players[1].send(Server.playing.give_up(party.code))
    wait(58s)
    expect party.contest(0).awaited == [2]
    wait(3s)
    expect party.sight(0).purses == [1, 0, 1] and party.sight(0).events.is_empty()
  })
}

test "when everyone presses Ready or gives up at once, the next wall begins just once" {
  play(() => {
    party = plain_party(3, ["ann", "bo", "cy"], coins: 1)
    take_numbers(party, [1, 2, 3])
    (ready, leave) = (Server.playing.press_ready(party.code, 0), Server.playing.give_up(party.code))
    replies = simulate(only: [], () => {
      tasks.map_index(3, i => party.players[i].post_call(if i == 2 { leave } else { ready }))
    })

    contest = party.contest(0)
    expect replies.all(reply => reply.status() == 200)
    expect contest.wall_index() == 1
      and contest.sight.purses == [1, 1, 0]
      and contest.sight.turn == 0
  })
}

test "a break that runs out while the server is down ends when it's back, with a whole turn" {
  play(() => {
    party = break_with_bo_ahead()
    outage(5m)
    wait(100ms)
    contest = party.contest(0)
    expect contest.wall_index() == 1
      and contest.sight.purses == [9, 9]
      and contest.sight.events.is_empty()
    expect contest.sight.turn == 0 and 119s < time_left(party) <= 2m
  })
}

test "a Ready outlasts a restart" {
  play(() => {
    party = break_with_bo_ahead()
    get_ready(party, [0])
    outage(10s)
    expect party.contest(0).awaited == [1] and time_left(party) <= 110s
  })
}

test "a wall's windows begin empty, and it keeps its secrets on the next wall and after the match" {
  play(() => {
    walls = List.filled(2, wall_priced([5; 6]))
    party = party_of(["ann", "bo", "cy"], coins: 2, pace: :brisk, walls: walls)
    party.take_turns([:drop(0, 2), :peek(0), :drop(1, 2), :drop(0, 1)])
    wait(29s)
    expect party.contest(0).awaited == [0, 1, 2]
    wait(2s)
    expect party.sight(0).purses == [2, 2, 2] and party.sight(0).turn == 2
    party.take_turns([:drop(0, 2), :drop(0, 2)])
    expect party.sight(0).takers[0] is none

    for (choice, is_over) in [(Choice.drop(0, 1), false), (Choice.peek(1), true)] {
      party.take_turns([choice])
      contest = party.contest(0)
      expect contest.sight.takers[0] == 1 and contest.is_over == is_over
      expect contest.earlier[0].events.map(event => event.action)
        == [:dropped(none, 2), :peeked(none), :dropped(1, 2), :dropped(none, 1)]
    }
  })
}

test "a run of misses carries on across walls, and the player is still dealt in" {
  does_peek = each(false, true)
  play(() => {
    party = plain_party(3, ["ann", "bo"], coins: 2)
    for _ in 0..2 {
      wait(121s)
      party.take_turns([:peek(0)])
    }

    get_ready(party, [0, 1])
    party.take_turns([:peek(0)])
    wait(121s)
    expect party.sight(1).events.last() == Event { seat: 1, action: :timed_out(2) }
    party.take_turns([:peek(0)])
    expect party.contest(0).awaited == [0, 1] and party.contest(0).left.is_empty()

    get_ready(party, [0, 1])
    expect party.sight(1).purses == [2, 2] and party.sight(1).turn == 1
    expect party.players[1].send(Server.playing.take_turn(party.code, 0, 0, :drop(0, 1))) fails e
      and e.message.contains("moved on")

    if does_peek { party.take_turns([:peek(0)]) } else { wait(121s) }
    expect party.sight(1).purses == [2, if does_peek { 1 } else { 0 }]
  })
}

test "regulars are always ready, and play on with no break once the people have given up" {
  play(() => {
    party = party_with([joined("ann")], coins: 1, walls: [], wall_count: 4, regulars: 1)
    wait(3s)
    party.take_turns([:peek(0)])
    expect party.contest(0).awaited == [0]
    get_ready(party, [0])
    party.players[0].send(Server.playing.give_up(party.code))
    wait(9s)
    expect party.contest(0).is_over and party.contest(0).wall_index() == 3
  })
}
