import tasks
import test_tabs { css }
import server/scenarios { wait }
import ../share/house_rules { HouseRules }
import ../share/pie { sample_wall }
import ./main { play }
import ./playing
import ./helpers/lobbies { lobby, starting }
import ./helpers/parties { Party, party_of, party_with }
import ./helpers/positions { finished_party }
import ./helpers/tabs { tab_at }
import ./helpers/users { guest_named, joined }

with scenarios

test "the result names the winner, and the others can follow into a rematch" with test_tabs {
  play(() => {
    party = finished_party()
    (ann, bo) = (tab_at(party, 0), tab_at(party, 1))
    expect ann.texts(css("h1")) == ["You win with 7 points"]
    expect bo.texts(css("h1")) == ["ann wins with 7 points"]
    expect bo.is_visible("The coins have run out.") and not bo.is_visible("Drop 1")
    expect bo.texts(css(".honors dd")) == [
      "ann paid 1 coin for No. 2 Apple, priced at 5.",
      "You put 5 coins toward other people's pie.",
    ]

    bo.click("Play again")
    wait(2s)
    ann.click("Join bo's rematch")
    expect ann.texts(css(".seats .name")) == ["bo", "ann"] and ann.texts(css(".bill dd"))[0] == "5"
  })
}

test "equal plates share the win, and empty ones win nothing" with test_tabs {
  play(() => {
    tie = party_of(["ann", "bo"], coins: 7)
    tie.take_turns([:drop(2, 3), :drop(5, 3), :drop(2, 3), :drop(0, 3), :peek(1), :drop(0, 1)])
    tab = tab_at(tie, 0)
    expect tab.texts(css("h1")) == ["You and bo share the win with 5 points"]
    expect tab.count(css(".honors dd")) == 0
    expect tab.texts(css(".winner .who b")) == ["You", "bo"]

    hungry = party_of(["cy", "di"], coins: 1)
    hungry.take_turns([:peek(0), :peek(0)])
    unfed = tab_at(hungry, 0)
    expect unfed.texts(css("h1")) == ["Nobody got any pie"] and unfed.count(css(".winner")) == 0
  })
}

test "a player called You isn't mistaken for the reader when the pie runs out" with test_tabs {
  play(() => {
    party = party_of(["ann", "You"], coins: 30)
    for slot in [0, 0, 1, 1, 2, 2, 3, 3, 3, 5, 4, 4, 4] { party.take_turns([:drop(slot, 3)]) }
    tab = tab_at(party, 0)
    expect tab.texts(css("h1")) == ["You (2) wins with 19 points"]
    expect tab.is_visible("The pie has run out.") and tab.texts(css(".score")) == ["19", "17"]
  })
}

test "a rematch's host goes by the name that they had in the game" {
  play(() => {
    party = party_with(["Sam", "Sam", "bo"].map(name => guest_named(name)), coins: 1)
    party.take_turns([:peek(0), :peek(0), :peek(0)])
    _ = party.players[1].send(Server.rematch.join(party.code))
    expect party.round(2).rematch_host == "Sam (2)"
  })
}

test "everyone who asks for a rematch at once ends up in the same booth" {
  play(() => {
    party = finished_party()
    again = Server.rematch.join(party.code)
    _ = simulate(only: [], () => tasks.map_index(3, i => party.players[i].post_call(again)))
    expect lobby(party.players[0], party.players[0].send(again)).diners.size == 3
  })
}

test "a rematch waits for the end of the game, and one that's closed can be replaced" {
  play(() => {
    party = party_of(["ann", "bo"], coins: 1)
    (ann, bo, again) = (party.players[0], party.players[1], Server.rematch.join(party.code))
    expect ann.send(again) fails e and e.message == "Finish this game first."
    party.take_turns([:peek(0), :peek(0)])
    ann.send(Server.hosting.close(ann.send(again)))
    expect lobby(bo, bo.send(again)).may_host
  })
}

test "once its rematch is over too, a game offers to play again" with test_tabs {
  play(() => {
    party = finished_party()
    (ann, bo, again) = (party.players[0], party.players[1], Server.rematch.join(party.code))
    next = ann.send(again)
    _ = bo.send(again)
    ann.send(starting(ann, next))
    for player in [ann, bo] { player.send(Server.playing.give_up(next)) }

    tab = tab_at(party, 1)
    expect tab.texts(css(".finale button")) == ["Play again"]
    tab.click("Play again")
    expect tab.texts(css("h1")) == ["bo's booth"]
  })
}

test "a rematch keeps the house rules and the regulars, on a new wall, and seats nobody else" {
  play(() => {
    (ann, bo) = (joined("ann"), joined("bo"))
    code = party_with([ann, bo], coins: 1, pace: :brisk, regulars: 1).code
    wait(2m)

    expect joined("mal").send(Server.rematch.join(code)) fails e and e.kind is :not_found
    next = lobby(bo, bo.send(Server.rematch.join(code)))
    expect next.may_host and next.walls[0] != sample_wall()
    expect next.rules == HouseRules { coins_each: 1, pace: :brisk }
    expect next.diners.map(diner => diner.name) == ["bo", "Mabel"]
  })
}

test "a rematch is no way back for someone whom its host has removed" {
  play(() => {
    party = finished_party()
    (ann, bo, again) = (party.players[0], party.players[1], Server.rematch.join(party.code))
    next = ann.send(again)
    _ = bo.send(again)
    ann.send(Server.hosting.remove_player(next, lobby(ann, next).diners[1].id))
    expect lobby(bo, bo.send(again)).diners.map(diner => diner.name) == ["ann"]
  })
}

test "someone whom a rematch has started without can host another, and that one goes on"
    with test_tabs {
  play(() => {
    party = finished_party()
    (ann, bo, again) = (party.players[0], party.players[1], Server.rematch.join(party.code))
    next = Party { code: ann.send(again), players: [ann, bo] }
    _ = bo.send(again)
    cy = tab_at(party, 2)
    expect cy.texts(css(".finale button")) == ["Join ann's rematch"]

    ann.send(starting(ann, next.code))
    wait(2s)
    cy.click("Play again")
    expect cy.texts(css("h1")) == ["cy's booth"] and cy.texts(css(".seats .name")) == ["cy"]
    next.take_turns([:peek(0)])
    expect next.sight(0).purses == [5, 4]
  })
}
