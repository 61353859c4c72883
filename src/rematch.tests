import tasks
import test_tabs { css }
import server/scenarios { wait }
import ../share/house_rules { HouseRules }
import ../share/pie { sample_wall }
import ./main { play }
import ./playing
import ./helpers/lobbies { lobby, starting }
import ./helpers/parties { Party, party_of, party_with }
import ./helpers/positions { game_won_by_apple }
import ./helpers/tabs { tab_at }
import ./helpers/users { joined }

with scenarios

test "everyone who asks for a rematch at once ends up in the same booth" {
  play(() => {
    party = game_won_by_apple()
    again = Server.rematch.join(party.code)
    _ = simulate(only: [], () => tasks.map_index(3, i => party.players[i].post_call(again)))
    expect lobby(party.players[0], party.players[0].send(again)).diners.size == 3
  })
}

test "a rematch waits for the end of the game, and one that's closed can be replaced" {
  play(() => {
    party = party_of(["ann", "bo"], coins: 1)
    (ann, bo, again) = (party.players[0], party.players[1], Server.rematch.join(party.code))
    expect ann.send(again) fails e and e.message == "Finish this game first."
    party.take_turns([:peek(0), :peek(0)])
    ann.send(Server.hosting.close(ann.send(again)))
    expect lobby(bo, bo.send(again)).may_host
  })
}

test "once its rematch is over too, a game offers to play again" with test_tabs {
  play(() => {
    party = game_won_by_apple()
    (ann, bo, again) = (party.players[0], party.players[1], Server.rematch.join(party.code))
    next = ann.send(again)
    _ = bo.send(again)
    ann.send(starting(ann, next))
    for player in [ann, bo] { player.send(Server.playing.give_up(next)) }

    tab = tab_at(party, 1)
    expect tab.texts(css(".finale button")) == ["Play again"]
    tab.click("Play again")
    expect tab.texts(css("h1")) == ["bo's booth"]
  })
}

test "a rematch keeps the house rules and the regulars, on a new wall, and seats nobody else" {
  play(() => {
    (ann, bo) = (joined("ann"), joined("bo"))
    code = party_with([ann, bo], coins: 1, pace: :brisk, regulars: 1).code
    wait(2m)

    expect joined("mal").send(Server.rematch.join(code)) fails e and e.kind is :not_found
    next = lobby(bo, bo.send(Server.rematch.join(code)))
    expect next.may_host and next.walls[0] != sample_wall()
    expect next.rules == HouseRules { coins_each: 1, pace: :brisk }
    expect next.diners.map(diner => diner.name) == ["bo", "Mabel"]
  })
}

test "a rematch is no way back for someone whom its host has removed" {
  play(() => {
    party = game_won_by_apple()
    (ann, bo, again) = (party.players[0], party.players[1], Server.rematch.join(party.code))
    next = ann.send(again)
    _ = bo.send(again)
    ann.send(Server.hosting.remove_player(next, lobby(ann, next).diners[1].id))
    expect lobby(bo, bo.send(again)).diners.map(diner => diner.name) == ["ann"]
  })
}

test "someone whom a rematch has started without can host another, and that one goes on"
    with test_tabs {
  play(() => {
    party = game_won_by_apple()
    (ann, bo, again) = (party.players[0], party.players[1], Server.rematch.join(party.code))
    next = Party { code: ann.send(again), players: [ann, bo] }
    _ = bo.send(again)
    cy = tab_at(party, 2)
    expect cy.texts(css(".finale button")) == ["Join ann's rematch"]

    ann.send(starting(ann, next.code))
    wait(2s)
    cy.click("Play again")
    expect cy.texts(css("h1")) == ["cy's booth"] and cy.texts(css(".seats .name")) == ["cy"]
    next.take_turns([:peek(0)])
    expect next.sight(0).purses == [5, 4]
  })
}
