import tasks
import server/scenarios
import ./hosting
import ./main { play }
import ./playing
import ./rematch
import ./helpers/lobbies { booth_with, lobby, names_at }
import ./helpers/parties { party_of }
import ./helpers/positions { break_with_bo_ahead }
import ./helpers/users { joined }

with scenarios

test "friends sit down once each, and can leave and come back" {
  play(() => {
    (ann, bo, cy) = (joined("ann"), joined("bo"), joined("cy"))
    code = booth_with(ann, [bo, cy])
    expect bo.send(Server.seating.sit(code)) fails e
      and e.message == "You already have a seat here."
    expect bo.send(Server.seating.sit("NOPE")) fails e and e.kind is :not_found
    bo.send(Server.seating.leave(code))
    expect names_at(ann, code) == ["ann", "cy"]
    bo.send(Server.seating.sit(code))
    expect names_at(ann, code) == ["ann", "cy", "bo"]
  })
}

test "seven friends race for five seats, and exactly five get one" {
  play(() => {
    ann = joined("ann")
    code = booth_with(ann, [])
    friends = ["bo", "cy", "di", "ed", "flo", "gil", "hal"].map(name => joined(name))
    replies = simulate(only: [], () => {
      tasks.map_index(friends.size, i => friends[i].post_call(Server.seating.sit(code)))
    })

    expect replies.count(reply => reply.contains("This booth is full.")) == 2
    expect names_at(ann, code).size == 6
  })
}

test "only the host removes a player, who then can't come back" {
  play(() => {
    (ann, bo, cy) = (joined("ann"), joined("bo"), joined("cy"))
    code = booth_with(ann, [bo, cy])
    remove_cy = Server.hosting.remove_player(code, lobby(ann, code).diners[2].id)
    expect bo.send(remove_cy) fails e and e.message == "Only the host can do that."
    ann.send(remove_cy)
    expect ann.send(remove_cy) fails e and e.message == "They've already left."
    expect cy.send(Server.seating.sit(code)) fails e and e.message.contains("has removed you")
  })
}

test "the host can't leave a booth, but is the only one who can close it" {
  play(() => {
    (ann, bo) = (joined("ann"), joined("bo"))
    code = booth_with(ann, [bo])
    remove_ann = Server.hosting.remove_player(code, lobby(ann, code).diners[0].id)
    expect ann.send(remove_ann) fails e and e.message.contains("close the booth")
    expect ann.send(Server.seating.leave(code)) fails e and e.message.contains("close the booth")
    expect bo.send(Server.hosting.close(code)) fails e and e.kind is :forbidden
    ann.send(Server.hosting.close(code))
    expect lobby(bo, code) fails e and e.kind is :not_found
  })
}

test "nobody is in more than 20 unfinished booths" {
  play(() => {
    (ann, bo) = (joined("ann"), joined("bo"))
    for _ in 0..20 { _ = booth_with(ann, []) }
    expect booth_with(ann, []) fails e and e.message.contains("20 booths")
    expect booth_with(bo, [ann]) fails e and e.message.contains("20 booths")
  })
}

test "a game counts toward the 20 until it's over" {
  play(() => {
    party = party_of(["ann", "bo"], coins: 1)
    ann = party.players[0]
    for _ in 0..19 { _ = booth_with(ann, []) }
    expect booth_with(ann, []) fails e and e.message.contains("20 booths")
    party.take_turns([:peek(0), :peek(0)])
    _ = booth_with(ann, [])
    expect ann.send(Server.rematch.join(party.code)) fails e and e.message.contains("20 booths")
  })
}

test "a match counts once toward the 20, and still does in a break" {
  play(() => {
    party = break_with_bo_ahead()
    ann = party.players[0]
    for _ in 0..19 { _ = booth_with(ann, []) }
    expect booth_with(ann, []) fails e and e.message.contains("20 booths")
    expect ann.send(Server.rematch.join(party.code)) fails e
      and e.message == "Finish this game first."
  })
}

test "a game that you've given up still counts, so the refusal doesn't suggest that" {
  play(() => {
    party = party_of(["ann", "bo"])
    ann = party.players[0]
    for _ in 0..19 { _ = booth_with(ann, []) }
    ann.send(Server.playing.give_up(party.code))
    expect booth_with(ann, []) fails e and e.message.contains("leave one that hasn't started")
  })
}
