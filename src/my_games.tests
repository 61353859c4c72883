import test_tabs { css }
import server/scenarios { wait }
import ../share/pie { plain_wall }
import ./main { play }
import ./playing
import ./helpers/lobbies { booth_with, set_wall_count }
import ./helpers/parties { get_ready, party_with, take_numbers }
import ./helpers/positions { break_with_bo_ahead }
import ./helpers/server { listed }
import ./helpers/users { joined }

with scenarios, test_tabs

test "the first screen lists a person's own games, with their turns first" {
  play(() => {
    (ann, bo, cy) = (joined("ann"), joined("bo"), joined("cy"))
    party_with([ann, bo], coins: 6).take_turns([:drop(1, 3), :drop(1, 3), :drop(0, 3), :drop(0, 3)])
    wait(1m)
    party_with([ann, cy], coins: 3).take_turns([:drop(5, 3), :drop(1, 3)])
    _ = booth_with(ann, [])
    _ = (party_with([ann, bo, cy]), party_with([bo, cy]), party_with([cy, ann]))

    tab = ann.open_tab("/")
    expect tab.texts(css(".booths b")) == ["With cy", "With bo, cy", "Just you so far"]
    expect tab.texts(css(".booths .badge")) == ["Your turn", "Under way", "Waiting to start"]
    expect tab.texts(css(".stats dd")) == ["1", "2", "10 pts"]
    cells = tab.texts(css("tbody td, tbody th"))
    expect cells.size == 10
    expect cells[..4] == ["cy", "Lost", "0", "0"] and cells[5..9] == ["bo", "Won", "2", "10"]
  })
}

test "the record adds up over several games, and each game links to its own booth" {
  play(() => {
    (ann, bo) = (joined("ann"), joined("bo"))
    (older, newer) = (party_with([ann, bo], coins: 6), party_with([ann, bo], coins: 3))
    older.take_turns([:drop(1, 3), :drop(1, 3), :drop(0, 3), :drop(0, 3)])
    wait(1m)
    newer.take_turns([:drop(2, 3), :drop(2, 3)])
    (started, waiting) = (party_with([ann, bo]).code, booth_with(ann, []))

    tab = ann.open_tab("/")
    expect tab.texts(css(".stats dd")) == ["2", "3", "10 pts"]
    links: [(Str, Str)] = [
      (".booths li:nth-child(1) a", started),
      (".booths li:nth-child(2) a", waiting),
      ("tbody tr:nth-child(1) a", newer.code),
      ("tbody tr:nth-child(2) a", older.code),
    ]
    for (link, code) in links { expect tab.attribute(css(link), "href") == "/booth/{code}" }
  })
}

test "the list shows which wall a match is on, and flags a break that awaits you" {
  play(() => {
    party = break_with_bo_ahead()
    (ann, bo) = (party.players[0], party.players[1])
    set_wall_count(ann, booth_with(ann, []), 6)
    _ = party_with([ann, bo], coins: 1, walls: List.filled(3, plain_wall()))
    (tab, badges, walls) = (ann.open_tab("/"), css(".booths .badge"), css(".booths small"))
    expect tab.texts(badges) == ["Ready?", "Under way", "Waiting to start"]
    expect tab.texts(walls) == ["Wall 1 of 2", "Wall 1 of 3", "6 walls"]
    expect tab.texts(css(".booths .primary")) == ["Ready?"] and listed(ann).is_empty()

    get_ready(party, [0])
    wait(2s)
    expect tab.texts(badges) == ["Under way", "Under way", "Waiting to start"]
    get_ready(party, [1])
    wait(2s)
    expect tab.texts(badges)[0] == "Your turn" and tab.texts(walls)[0] == "Wall 2 of 2"
  })
}

test "a finished match has one row, with the slices and points of all its walls" {
  play(() => {
    party = break_with_bo_ahead()
    get_ready(party, [0, 1])
    take_numbers(party, [6, 5, 4, 3, 2, 1])
    for player in party.players {
      rows = player.send(Server.my_games.past())
      expect rows.map(row => (row.is_won, row.slices, row.points)) == [(true, 6, 21)]
    }
  })
}

test "a match that everyone leaves in a break ends then, and the best total so far wins" {
  play(() => {
    party = break_with_bo_ahead()
    wait(1m)
    for player in party.players { player.send(Server.playing.give_up(party.code)) }
    rows = party.players.flat_map(player => player.send(Server.my_games.past()))
    expect rows.map(row => (row.is_won, row.points)) == [(false, 9), (true, 12)]
    expect party.players[0].send(Server.playing.time()) - rows[0].ended < 1s
    wait(5m)
    expect party.contest(0).is_over and party.contest(0).earlier.is_empty()
  })
}

test "someone who has never finished a game is shown how to play" {
  play(() => {
    tab = joined("ann").open_tab("/")
    expect tab.count(css(".how-to-play li")) == 5 and not tab.is_visible("Your booths")
    expect tab.is_visible("Make it a match.")
  })
}
