// A store that the build at commit 35bbed4 saved, in January 2027. Its guests are Ann, Bo and Cy.
// - Ann's booth BSJKBS is waiting, with one coin each.
// - In 5K23TS, which has one-day turns and 9 coins each, Bo dropped two coins in the first window.
// - All three finished PJ846C, and then Ann and Bo finished 53 more.
import gzip
import tasks
import test_tabs { css }
import server/scenarios { TestClient, as_user, move_clock, start, wait }
import ../share/sight { Event }
import ./booths { Lobby }
import ./main { play }
import ./playing
import ./rematch
import ./helpers/lobbies { lobby, set_wall_count, starting }
import ./helpers/parties { Party, party_with }
import ./helpers/server { listed, saved_codes }
import ./helpers/tabs { tab_at }

with scenarios

const old_journal: [u8] = embed "../test/old_data/state.1.gz"

fn play_on_old_data(scene: fn(TestClient, TestClient, TestClient)) {
  journal = gzip.decompress(old_journal)
  play(
    files: [("data/state.1", journal)],
    () => scene(
      as_user("ann").with_header("cookie", "s=[REDACTED]"),
      as_user("bo").with_header("cookie", "s=[REDACTED]"),
      as_user("cy").with_header("cookie", "s=[REDACTED]"),
    ),
  )
}

test "a booth with a six-character code is played to its end, and its rematch has ten"
    with test_tabs {
  play_on_old_data((ann, bo, _) => {
    tab = bo.open_tab("/booth/BSJKBS")
    expect tab.texts(css(".code")) == ["BSJKBS"]
    tab.click("Take a seat")
    ann.send(starting(ann, "BSJKBS"))
    Party { code: "BSJKBS", players: [ann, bo] }.take_turns([:peek(0), :peek(0)])
    wait(2s)
    tab.click("Play again")
    next = ann.send(Server.rematch.join("BSJKBS"))
    expect next.size == 10 and tab.address() == "/booth/{next}"
  })
}

test "old games that are on no list are deleted within a minute, and the rest go on" {
  play_on_old_data((ann, bo, cy) => {
    wait(1m)
    expect listed(ann).size == 50 and listed(bo) == listed(ann) and listed(cy) == ["PJ846C"]
    expect saved_codes() == (listed(ann) + ["BSJKBS", "5K23TS", "PJ846C"]).sorted()
    for code in ["WTNHTK", "R7KMWR", "BP8WRQ"] {
      expect ann.send(Server.booths.show(code)) fails e and e.kind is :not_found
    }

    party = Party { code: "5K23TS", players: [ann, bo] }
    party.take_turns([:peek(0)])
    expect party.sight(0).purses == [8, 7]
  })
}

test "a game that was under way ends with no break, and its plates are then ranked" with test_tabs {
  play_on_old_data((ann, bo, _) => {
    party = Party { code: "5K23TS", players: [ann, bo] }
    expect party.sight(1).events == [Event { seat: 1, action: :dropped(0, 2) }]

    // Ann only peeks, while Bo pays for the first window.
    while party.sight(0).turn is some(seat) {
      is_open = party.sight(0).takers[0] is not none
      party.take_turns([if seat == 0 or is_open { :peek(1) } else { :drop(0, 1) }])
    }

    tab = tab_at(party, 0)
    expect tab.texts(css(".who b")) == ["bo", "You"] and tab.texts(css(".winner .who b")) == ["bo"]
    expect tab.is_visible("Play again") and not tab.is_visible("Ready")
  })
}

test "a booth that was waiting has its one wall, and the host can add another" {
  play_on_old_data((ann, _, _) => {
    Lobby { walls, rules, .. } = lobby(ann, "BSJKBS")
    expect walls.map(wall => wall.map(slice => slice.price)) == [[7, 5, 6, 9, 10, 5]]
      and rules.wall_count == 1
    set_wall_count(ann, "BSJKBS", 2)
    raised = lobby(ann, "BSJKBS").walls
    expect raised.size == 2 and raised[0] == walls[0]
  })
}

test "when games end at once, just as many are deleted" {
  play_on_old_data((ann, bo, _) => {
    codes = List.filled_by(3, _ => party_with([ann, bo]).code)
    for code in codes { ann.send(Server.playing.give_up(code)) }
    _ = simulate(only: [], () => {
      tasks.map_index(3, i => bo.post_call(Server.playing.give_up(codes[i])))
    })

    expect listed(ann).size == 50 and listed(ann)[..3].sorted() == codes.sorted()
    expect saved_codes() == (listed(ann) + ["BSJKBS", "5K23TS", "PJ846C"]).sorted()
  })
}

test "if the clock is set back past a whole list, a game still ends, and is deleted at a start" {
  play_on_old_data((ann, bo, _) => {
    kept = listed(ann)
    move_clock(-24h * 90)
    party = party_with([ann, bo], coins: 1)
    party.take_turns([:peek(0), :peek(0)])
    expect party.sight(0).turn is none and listed(ann) == kept
    start([])
    wait(1s)
    expect saved_codes() == (kept + ["BSJKBS", "5K23TS", "PJ846C"]).sorted()
  })
}
