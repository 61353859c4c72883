// Which finished games the server keeps.
import random
import test_tabs { css }
import server/scenarios { TestClient, wait }
import ./booths
import ./main { play }
import ./playing
import ./helpers/parties { party_of, party_with }
import ./helpers/server { listed, saved_codes }
import ./helpers/users { joined }

with scenarios

// Returns the code of a game that everyone has given up.
fn finish_game(players: [TestClient]) -> Text {
  code = party_with(players, walls: []).code
  for player in players { player.send(Server.playing.give_up(code)) }
  code
}

// The regular spends its only coin, which ends the game.
fn finish_against_regular(host: TestClient) -> Text {
  code = party_with([host], coins: 1, walls: [], regulars: 1).code
  host.send(Server.playing.give_up(code))
  wait(3s)
  code
}

test "a game is deleted once it's on the list of none of its players" with test_tabs {
  set_time_limit(2m)
  play(() => {
    (ann, bo, cy) = (joined("ann"), joined("bo"), joined("cy"))
    first = finish_game([ann, bo, cy])
    for _ in 0..50 { _ = finish_game([ann, bo]) }
    expect [ann, bo, cy].map(person => listed(person).has(first)) == [false, false, true]

    for _ in 0..49 { _ = finish_against_regular(cy) }
    for person in [ann, bo, cy] { expect person.send(Server.booths.show(first)) is :started(_) }

    _ = finish_against_regular(cy)
    for person in [ann, bo, cy] {
      (deleted, unused) = (Server.booths.show(first), Server.booths.show("BCDFGHJKMN"))
      expect person.post_call(deleted).body == person.post_call(unused).body
      expect person.open_tab("/booth/{first}")
        .has_text(css("h1"), "There's no booth with that code")
    }
  })
}

test "an unfinished game isn't deleted, however many its players finish" {
  set_time_limit(2m)
  play(() => {
    party = party_of(["ann", "bo"], pace: :daily)
    party.take_turns([:drop(0, 1)])
    before = party.contest(0)
    codes = List.filled_by(60, _ => finish_game(party.players))
    for player in party.players { expect listed(player) == codes[10..].reversed() }
    expect saved_codes() == (codes[10..] + [party.code]).sorted()
    expect party.contest(0) == before
    party.take_turns([:drop(0, 1)])
  })
}

// Each seed plays some 200 games.
type Seed = Int where 0 <= it < 8

test "just the games that are on no list are deleted, whoever plays and however it ends" (
  seed: Seed,
) {
  set_time_limit(5m)
  play(() => {
    people = ["ann", "bo", "cy", "di"].map(name => joined(name))
    var rng = random.new(u64(seed)), histories = List.filled(people.size, List<Text>())
    for _ in 0..10 {
      var group: List<Int> = [0, 1, 2, 3]
      rng.shuffle(edit group)
      group.truncate(1 + rng.below(3))
      players = group.map(person => copy people[person])
      for _ in 0..rng.below(40) {
        code = match (players.size, rng.below(8)) {
          (1, _) => finish_against_regular(players[0])
          (_, 0) => finish_by_last_coin(players)
          else => finish_game(players)
        }

        for person in group { histories[person].insert(0, code) }
      }

      lists = histories.map(history => history[..min(history.size, 50)].list())
      expect people.map(person => listed(person)) == lists
      expect Set.of(saved_codes()) == Set.of(lists.flat_map(list => copy list))
    }
  })
}

fn finish_by_last_coin(players: [TestClient]) -> Text {
  party = party_with(players, coins: 1)
  for _ in players { party.take_turns([:peek(0)]) }
  party.code
}
