import server/scenarios { anonymous, kill, start }
import ./main { play }
import ./playing
import ./seating
import ./helpers/lobbies { booth_with, lobby, set_wall_count, starting }
import ./helpers/parties { Party, party_of }
import ./helpers/users { joined }

with scenarios

test "each booth gets a code of its own, and a visitor can't open one" {
  play(() => {
    ann = joined("ann")
    (first, second) = (ann.send(Server.hosting.open()), ann.send(Server.hosting.open()))
    expect first.size == 10 and first != second
    expect anonymous().send(Server.hosting.open()) fails e and e.kind is :signed_out
  })
}

test "a booth is opened once, even if that's sent again after the server is killed" {
  play(() => {
    same_call = joined("ann").with_header("idempotency-key", "k1")
    code = same_call.send(Server.hosting.open())
    kill()
    start([])
    expect same_call.send(Server.hosting.open()) == code
  })
}

test "only the host fills the windows and sets the house rules" {
  play(() => {
    (ann, bo) = (joined("ann"), joined("bo"))
    code = booth_with(ann, [bo])
    first_wall = lobby(ann, code).walls[0]
    (slice, rules) = (Slice { flavor: :peach, price: 20, points: 1 }, HouseRules { pace: :brisk })
    fill = Server.hosting.fill_window(code, 0, 4, Edit.of(first_wall[4], slice))
    set = Server.hosting.set_rules(code, Edit.of(HouseRules {}, rules))
    expect bo.send(fill) fails e and e.kind is :forbidden
    expect bo.send(set) fails e and e.kind is :forbidden
    expect bo.send(Server.hosting.restock(code, 0)) fails e and e.kind is :forbidden

    _ = (ann.send(fill), ann.send(set))
    seen = lobby(bo, code)
    expect seen.walls[0][4] == slice
      and seen.walls[0][..4] == first_wall[..4]
      and seen.rules == rules
    ann.send(Server.hosting.restock(code, 0))
    expect lobby(bo, code).walls[0][4] != slice
  })
}

test "the host can't fill a wall that has been dropped, or ask for 0 walls or 7" {
  index = each(2, -1)
  play(() => {
    ann = joined("ann")
    code = booth_with(ann, [])
    set_wall_count(ann, code, 3)
    slice = lobby(ann, code).walls[2][0]
    set_wall_count(ann, code, 2)
    expect ann.send(Server.hosting.fill_window(code, index, 0, Edit.of(slice, slice))) fails e
      and e.message == "That wall is no longer in the match."
    expect ann.send(Server.hosting.restock(code, index)) fails e and e.kind is :invalid

    for (count, status) in [(0, 400), (7, 400), (6, 200)] {
      rules = `"coins_each":null,"pace":"relaxed","wall_count":`
      change = "\{\"was\":\{{rules}2},\"now\":\{{rules}{count}}}"
      reply = ann.post("/_calls/hosting/set_rules", "\{\"code\":\"{code}\",\"change\":{change}}")
      expect reply.status() == status
    }

    expect lobby(ann, code).walls.size == 6
  })
}

test "only the host seats regulars, and a namesake is numbered" {
  play(() => {
    (ann, gus) = (joined("ann"), joined("Gus"))
    code = booth_with(ann, [gus])
    add = Server.hosting.add_regular(code)
    expect gus.send(add) fails e and e.kind is :forbidden
    for _ in 0..4 { ann.send(add) }
    expect ann.send(add) fails e and e.message == "This booth is full."
    ann.send(Server.hosting.remove_player(code, lobby(ann, code).diners[2].id))
    ann.send(add)
    expect lobby(ann, code).diners.map(diner => diner.name)
      == ["ann", "Gus", "Gus (2)", "Dot", "Otis", "Mabel"]
  })
}

// ## Starting the game

test "only the host starts a game, with at least two players, and goes last" {
  play(() => {
    (ann, bo) = (joined("ann"), joined("bo"))
    code = booth_with(ann, [])
    expect ann.send(starting(ann, code)) fails e and e.message.contains("two players")
    bo.send(Server.seating.sit(code))
    expect bo.send(Server.playing.take_turn(code, 0, 0, :peek(0))) fails e
      and e.message.contains("hasn't started")
    expect bo.send(starting(bo, code)) fails e and e.kind is :forbidden
    ann.send(starting(ann, code))
    expect ann.send(Server.playing.take_turn(code, 0, 0, :peek(0))) fails e
      and e.message == "It isn't your turn."
    bo.send(Server.playing.take_turn(code, 0, 0, :peek(0)))
  })
}

test "a game doesn't start with a wall or house rules that weren't on the host's screen" {
  is_wall_changed = each(true, false)
  play(() => {
    ann = joined("ann")
    code = booth_with(ann, [joined("bo")])
    from_old_screen = starting(ann, code)
    if is_wall_changed {
      ann.send(Server.hosting.restock(code, 0))
    } else {
      _ = ann.send(
        Server.hosting.set_rules(code, Edit.of(HouseRules {}, HouseRules { pace: :brisk }))
      )
    }

    expect ann.send(from_old_screen) fails e and e.message.contains("just changed")
    ann.send(starting(ann, code))
  })
}

test "a game doesn't start with a player whom the host hasn't seen" {
  play(() => {
    ann = joined("ann")
    code = booth_with(ann, [joined("bo")])
    from_old_screen = starting(ann, code)
    joined("mal").send(Server.seating.sit(code))
    expect ann.send(from_old_screen) fails e and e.message.contains("just come or gone")
  })
}

test "once a game has started, its booth can't be changed" {
  play(() => {
    Party { code, players } = party_of(["ann", "bo"])
    changes = [
      Server.hosting.restock(code, 0),
      Server.hosting.close(code),
      Server.hosting.start_game(code, [], ""),
    ]
    for change in changes {
      expect players[0].send(change) fails e and e.message == "The game has already started."
    }

    expect players[1].send(Server.seating.leave(code)) fails e
      and e.message.contains("already started")
  })
}
