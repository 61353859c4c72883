import test_tabs { css }
import server/scenarios { TestClient, stored_rows, wait }
import ./account { joined }
import ./main { play }
import ./playing { party_with }
import ./seating { booth_with }

with scenarios, test_tabs

pub fn listed(person: TestClient) -> List<Text> {
  person.send(Server.my_games.past()).map(game => game.code)
}

pub fn saved_codes() -> List<Text> { stored_rows("booths").map(row => row.key).sorted() }

test "the first screen lists a person's own games, with their turns first" {
  play(() => {
    (ann, bo, cy) = (joined("ann"), joined("bo"), joined("cy"))
    party_with([ann, bo], coins: 6).take_turns([:drop(1, 3), :drop(1, 3), :drop(0, 3), :drop(0, 3)])
    wait(1m)
    party_with([ann, cy], coins: 3).take_turns([:drop(5, 3), :drop(1, 3)])
    _ = booth_with(ann, [])
    _ = (party_with([ann, bo, cy]), party_with([bo, cy]), party_with([cy, ann]))

    tab = ann.open_tab("/")
    expect tab.texts(css(".booths b")) == ["With cy", "With bo, cy", "Just you so far"]
    expect tab.texts(css(".booths .badge")) == ["Your turn", "Under way", "Waiting to start"]
    expect tab.texts(css(".stats dd")) == ["1", "2", "10 pts"]
    cells = tab.texts(css("tbody td, tbody th"))
    expect cells.size == 10
    expect cells[..4] == ["cy", "Lost", "0", "0"] and cells[5..9] == ["bo", "Won", "2", "10"]
  })
}

test "the record adds up over several games, and each game links to its own booth" {
  play(() => {
    (ann, bo) = (joined("ann"), joined("bo"))
    (older, newer) = (party_with([ann, bo], coins: 6), party_with([ann, bo], coins: 3))
    older.take_turns([:drop(1, 3), :drop(1, 3), :drop(0, 3), :drop(0, 3)])
    wait(1m)
    newer.take_turns([:drop(2, 3), :drop(2, 3)])
    (started, waiting) = (party_with([ann, bo]).code, booth_with(ann, []))

    tab = ann.open_tab("/")
    expect tab.texts(css(".stats dd")) == ["2", "3", "10 pts"]
    links: [(Str, Str)] = [
      (".booths li:nth-child(1) a", started),
      (".booths li:nth-child(2) a", waiting),
      ("tbody tr:nth-child(1) a", newer.code),
      ("tbody tr:nth-child(2) a", older.code),
    ]
    for (link, code) in links { expect tab.attribute(css(link), "href") == "/booth/{code}" }
  })
}

test "someone who has never finished a game is shown how to play" {
  play(() => {
    tab = joined("ann").open_tab("/")
    expect tab.count(css(".how-to-play li")) == 4 and not tab.is_visible("Your booths")
  })
}
