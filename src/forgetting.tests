// Which finished games the server keeps.
import calls { Edit }
import test_tabs { css }
import server/scenarios { TestClient, stored_rows, wait }
import ../share/house_rules { HouseRules }
import ./account { joined }
import ./booths
import ./hosting
import ./main { play }
import ./my_games
import ./outages { party_at }
import ./playing { Party }
import ./seating { booth_with, starting }

with scenarios

// Returns the code of a game that everyone has given up.
fn finish_game(players: [TestClient]) -> Text {
  code = booth_with(players[0], players[1..])
  players[0].send(starting(players[0], code))
  for player in players { player.send(Server.playing.give_up(code)) }
  code
}

// The regular spends its only coin, which ends the game.
fn finish_against_regular(host: TestClient) -> Text {
  code = booth_with(host, [])
  _ = host.send(
    Server.hosting.set_rules(code, Edit.of(HouseRules {}, HouseRules { coins_each: 1 }))
  )
  host.send(Server.hosting.add_regular(code))
  host.send(starting(host, code))
  host.send(Server.playing.give_up(code))
  wait(3s)
  code
}

pub fn listed(person: TestClient) -> List<Text> {
  person.send(Server.my_games.past()).map(game => game.code)
}

pub fn saved_codes() -> List<Text> { stored_rows("booths").map(row => row.key).sorted() }

test "a game is deleted once it's on the list of none of its players" with test_tabs {
  set_time_limit(2m)
  play(() => {
    (ann, bo, cy) = (joined("ann"), joined("bo"), joined("cy"))
    first = finish_game([ann, bo, cy])
    for _ in 0..50 { _ = finish_game([ann, bo]) }
    expect [ann, bo, cy].map(person => listed(person).has(first)) == [false, false, true]

    for _ in 0..49 { _ = finish_against_regular(cy) }
    for person in [ann, bo, cy] { expect person.send(Server.booths.show(first)) is :started(_) }

    _ = finish_against_regular(cy)
    for person in [ann, bo, cy] {
      (deleted, unused) = (Server.booths.show(first), Server.booths.show("BCDFGHJKMN"))
      expect person.post_call(deleted).body == person.post_call(unused).body
      expect person.open_tab("/booth/{first}")
        .has_text(css("h1"), "There's no booth with that code")
    }
  })
}

test "an unfinished game isn't deleted, however many its players finish" {
  set_time_limit(2m)
  play(() => {
    party = party_at(:daily)
    party.take_turns([:drop(0, 1)])
    before = party.round(0)
    codes = List.filled_by(60, _ => finish_game(party.players))
    for player in party.players { expect listed(player) == codes[10..].reversed() }
    expect saved_codes() == (codes[10..] + [party.code]).sorted()
    expect party.round(0) == before
    party.take_turns([:drop(0, 1)])
  })
}
