import calls { Edit }
import server/access_test { Customer }
import server/request_search
import server/scenarios { TestClient, anonymous, wait }
import server/two_worlds
import ../share/pie { Slice, plain_wall, sample_wall }
import ../share/turns { Choice }
import ./hosting
import ./main { play }
import ./my_games
import ./people
import ./playing
import ./rematch
import ./seating
import ./helpers/lobbies { booth_with, lobby }
import ./helpers/parties { get_ready, party_with }
import ./helpers/users { invited, joined, signed_in }

// This fails if a user can see or change what's another's, or use what's only for staff. It finds
// each export by itself.
test "each route keeps users apart" with scenarios {
  set_time_limit(5m)
  access_test.run(play, set_up_users, [
    :shared("/_calls/account/join"),
    :shared("/_calls/reset/*"),
    // A booth's code is its invitation.
    :shared_input("/_calls/booths/show /_calls/seating/*", "code"),
    // Every host chooses from the same flavors.
    :shared_input("/_calls/hosting/fill_window", "flavor"),
  ])
}

// Each seed takes over a minute, so a thorough run tries 16 of the 128.
type SearchSeed = request_search.Seed where it < 16

test "no request breaks a rule or panics" (seed: SearchSeed) with scenarios {
  set_time_limit(20m)
  request_search.run(play, seed, set_up_users)
}

// These play a scene twice, changing only a secret, and fail if any route then sends an outsider
// something different.
test "nobody else can tell where a player dropped or peeked, not even the host" with scenarios {
  set_time_limit(5m)
  (here, there) = each((Choice.drop(3, 2), Choice.drop(4, 2)), (Choice.peek(3), Choice.peek(4)))
  two_worlds.run(play, worlds => {
    party = party_with([joined("ann"), joined("bo"), joined("cy")])
    (ann, bo, cy) = (party.players[0], party.players[1], party.players[2])
    party.take_turns([:drop(3, 1), :drop(3, 1), :drop(0, 2)])
    _ = worlds.secretly_either(
      owner: bo,
      outsiders: [ann, cy, signed_in("admin"), anonymous()],
      () => bo.post_call(Server.playing.take_turn(party.code, 0, 3, here)),
      () => bo.post_call(Server.playing.take_turn(party.code, 0, 3, there)),
    )

    party.take_turns([:drop(3, 1), :drop(0, 2)])
  })
}

// Window 0 opens after the peek at it. Windows 3 and 4 never do.
test "a choice stays secret as doors open, the game ends and a rematch begins" with scenarios {
  set_time_limit(5m)
  (here, there) = each((Choice.drop(3, 2), Choice.drop(4, 2)), (Choice.peek(0), Choice.peek(4)))
  two_worlds.run(play, worlds => {
    party = party_with([joined("ann"), joined("bo"), joined("cy")], coins: 5)
    (ann, bo, cy) = (party.players[0], party.players[1], party.players[2])
    party.take_turns([:drop(0, 1), :drop(0, 1), :drop(3, 1)])
    _ = worlds.secretly_either(
      owner: bo,
      outsiders: [ann, cy, signed_in("admin")],
      () => bo.post_call(Server.playing.take_turn(party.code, 0, 3, here)),
      () => bo.post_call(Server.playing.take_turn(party.code, 0, 3, there)),
    )

    party.take_turns([:drop(0, 2), :drop(5, 3), :peek(1), :drop(3, 1), :peek(1)])
    cy.send(Server.playing.give_up(party.code))
    wait(5m)
    expect party.sight(0).takers == [2, none, none, none, none, 0]
    expect ann.send(Server.my_games.past()).size == 1

    next = ann.send(Server.rematch.join(party.code))
    for player in [bo, cy] { _ = player.send(Server.rematch.join(party.code)) }
    cy.send(Server.seating.leave(next))
    cy.send(Server.seating.sit(next))
    ann.send(Server.hosting.remove_player(next, lobby(ann, next).diners[1].id))
  })
}

// Windows 3 and 4 stay shut on the first wall, and window 3 opens on the second.
test "a wall's secrets outlast its break, the next wall and the match" with scenarios {
  set_time_limit(5m)
  (here, there) = each((Choice.drop(3, 1), Choice.drop(4, 1)), (Choice.peek(3), Choice.peek(4)))
  two_worlds.run(play, worlds => {
    (ann, bo) = (joined("ann"), joined("bo"))
    party = party_with([ann, bo], coins: 1, walls: [sample_wall(), plain_wall()])
    _ = worlds.secretly_either(
      owner: bo,
      outsiders: [ann, signed_in("admin")],
      () => bo.post_call(Server.playing.take_turn(party.code, 0, 0, here)),
      () => bo.post_call(Server.playing.take_turn(party.code, 0, 0, there)),
    )

    party.take_turns([:drop(3, 1)])
    get_ready(party, [0, 1])
    party.take_turns([:peek(3), :drop(3, 1)])
    expect party.contest(0).is_over and party.sight(0).takers[3] == 1
  })
}

test "only staff can tell what a member's email address is" with scenarios {
  set_time_limit(5m)
  two_worlds.run(play, worlds => {
    (admin, (bo, _)) = (signed_in("admin"), invited("bo"))
    _ = worlds.secretly_either(
      owner: admin,
      outsiders: [bo, anonymous()],
      () => admin.post_call(Server.people.invite("Ann", "ann@example.com", :member)),
      () => admin.post_call(Server.people.invite("Ann", "amy@example.com", :member)),
    )
  })
}

// List what a lower role may use after `except`, so that a route that's added later is refused too.
const only_for_admins = """
  /_calls/people/* except /_calls/people/list /_calls/people/invite /_calls/people/withdraw
  /_calls/people/set_disabled
  """

// This is called for each of two users, on one server. If the test can't make an export work, it
// prints a line to add here, and a release waits for that.
fn set_up_users(name: Str) -> Customer {
  (user, signed_out, admin) = (joined(name), joined("old-{name}"), signed_in("admin"))
  expect signed_out.post("/_calls/sign_out", "").status() == 204
  ((clerk, _), (leaver, leaver_id)) =
    (invited("clerk-{name}", :staff), invited("left-{name}", :staff))
  friend = joined("friend-{name}")
  use_a_booth(user, friend)
  Customer {
    people: [user, friend],
    staff: [copy admin, copy clerk],  // They may see every user's data.
    staff_only: ["/_calls/people/*"],
    refused: [(signed_out, "/_calls/account/my_name"), (clerk, only_for_admins)],
    leavers: [(leaver, admin.new_call(Server.people.set_disabled(leaver_id, true)))],
  }
}

// The test can't work out these calls by itself.
fn use_a_booth(host: TestClient, friend: TestClient) {
  code = booth_with(host, [friend])
  slice = lobby(host, code).walls[0][0]
  _ = host.send(Server.hosting.fill_window(code, 0, 0, Edit.of(slice, Slice {
    ..slice,
    price: 20,
  })))

  friend.send(Server.seating.leave(code))
  friend.send(Server.seating.sit(code))
  host.send(Server.hosting.remove_player(code, lobby(host, code).diners[1].id))
  party_with([host, friend]).take_turns([:drop(0, 1), :peek(0)])
  short_game = party_with([host, friend], coins: 1)
  short_game.take_turns([:peek(0), :peek(0)])
  two_walls = party_with([host, friend], coins: 1, walls: [], wall_count: 2)
  two_walls.take_turns([:peek(0), :peek(0)])
  get_ready(two_walls, [0])
  for player in [host, friend] { _ = player.send(Server.rematch.join(short_game.code)) }
}
