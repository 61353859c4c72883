// A match through the page. On a plain wall, each slice costs a coin and is worth its own number.
import test_tabs { BrowserTab, css }
import server/scenarios { wait }
import ../share/pie { plain_wall, sample_wall }
import ./main { play }
import ./playing
import ./helpers/lobbies { lobby }
import ./helpers/parties { Party, get_ready, party_of, plain_party, take_numbers }
import ./helpers/positions { break_with_bo_ahead }
import ./helpers/tabs { tab_at, take_turn }

with scenarios, test_tabs

// Each row of the standings, with a space between its cells.
fn standings(tab: BrowserTab) -> List<Text> {
  List.filled_by(tab.count(css(".standings tbody tr")), i => {
    tab.texts(css(".standings tbody tr:nth-child({i + 1}) > *")).join(" ")
  })
}

test "a break shows its wall and who's awaited, and the last Ready begins the next wall" {
  play(() => {
    party = break_with_bo_ahead()
    (ann, bo) = (tab_at(party, 0), tab_at(party, 1))
    expect ann.title() == "Ready for wall 2?" and ann.is_visible("Waiting for you and bo.")
    expect ann.is_visible("Wall 1 of 2 is over. The pie has run out.")
    expect ann.count(css(".window.open")) == 6 and not ann.is_visible("Play again")
    expect standings(ann) == ["bo 12 12", "You 9 9"] and ann.count(css(".winner")) == 0
    wait(30500ms)
    expect ann.texts(css(".countdown")) == ["1:30"]

    ann.click("Ready")
    wait(2s)
    expect ann.is_visible("Waiting for bo.") and bo.is_visible("Waiting for you.")
    expect ann.title() == "Wall 2 is next" and not ann.is_visible("Ready")
    bo.click("Ready")
    wait(2s)
    expect ann.texts(css("h1")) == ["Your turn"] and ann.is_visible("Wall 2 of 2")
    expect bo.texts(css(".purse")) == ["9 coins", "9 coins"] and bo.count(css(".window.open")) == 0
    take_turn(ann, 6, "Drop 1")
    expect bo.texts(css(".log li")) == ["ann dropped 1 coin and took No. 6 Apple!"]
    expect bo.texts(css(".score")) == ["6", "0"]
      and bo.texts(css(".in-all")) == ["15 in all", "12 in all"]
  })
}

test "equal totals share the win, and a rematch has as many walls, all new" {
  play(() => {
    party = break_with_bo_ahead()
    get_ready(party, [0, 1])
    take_numbers(party, [6, 5, 4, 3, 2, 1])
    bo = tab_at(party, 1)
    expect bo.texts(css("h1")) == ["ann and You share the win with 21 points"]
    expect bo.texts(css(".standings thead th")) == ["Player", "Wall 1", "Wall 2", "Total"]
    expect standings(bo) == ["ann 9 12 21", "You 12 9 21"]
    expect bo.texts(css(".winner")) == ["ann", "You"]

    bo.click("Play again")
    expect bo.texts(css(".bill dd")) == ["9", "2 minutes", "2"]
    walls = lobby(party.players[1], bo.address().strip_prefix("/booth/") else never).walls
    expect walls.size == 2 and walls[0] != walls[1] and not walls.has(plain_wall())
  })
}

test "a break lists everyone who's awaited, and ends by itself" {
  play(() => {
    party = plain_party(2, ["ann", "bo", "cy"], coins: 1)
    take_numbers(party, [1, 2, 3])
    bo = tab_at(party, 1)
    expect bo.is_visible("Waiting for ann, you and cy.")
    wait(122s)
    expect bo.texts(css("h1")) == ["cy's turn"] and bo.is_visible("Wall 2 of 2")
  })
}

test "a window that was picked on one wall isn't picked on the next" {
  play(() => {
    party = plain_party(2, ["ann", "bo"], coins: 1)
    ann = tab_at(party, 0)
    ann.click("Window 3")
    take_numbers(party, [1, 2])
    get_ready(party, [0, 1])
    wait(2s)
    expect ann.texts(css(".prompt")) == ["Choose a window"] and ann.is_disabled("Drop 1")
  })
}

test "a player who leaves in a break is warned, and the other plays on alone" {
  play(() => {
    party = break_with_bo_ahead()
    (ann, bo) = (tab_at(party, 0), tab_at(party, 1))
    bo.click("Leave the match")
    expect bo.has_text(css("dialog"), "You'll leave the whole match")
    bo.click("Leave")
    expect bo.is_visible("Waiting for ann.") and not bo.is_visible("Leave the match")
    expect not bo.is_visible("Ready")
    ann.click("Ready")
    expect ann.texts(css(".purse")) == ["9 coins", "0 coins"]
    for number in 1..=6 { take_turn(ann, number, "Drop 1") }
    expect bo.texts(css("h1")) == ["ann wins with 30 points"]
    expect standings(bo) == ["ann 9 21 30", "You 12 0 12"] and bo.texts(css(".winner")) == ["ann"]
  })
}

test "the match is over as soon as everyone has left" {
  play(() => {
    party = break_with_bo_ahead()
    for player in party.players { player.send(Server.playing.give_up(party.code)) }
    ann = tab_at(party, 0)
    expect ann.texts(css("h1")) == ["bo wins with 12 points"]
      and ann.is_visible("Everyone has left.")
    expect ann.count(css(".countdown")) == 0 and standings(ann) == ["bo 12 12", "You 9 9"]
  })
}

test "a player who has left is passed over, and can still win" {
  play(() => {
    party = plain_party(3, ["ann", "bo", "cy"], coins: 1)
    take_numbers(party, [1, 6])
    party.players[2].send(Server.playing.give_up(party.code))
    take_numbers(party, [2])
    bo = tab_at(party, 1)
    expect bo.is_visible("Waiting for ann and you.")
      and bo.texts(css("#plate-2 .gone")) == ["Left the match"]
    for numbers in [[1, 2], [2, 1]] {
      get_ready(party, [0, 1])
      expect party.sight(0).turn == 0
      take_numbers(party, numbers)
    }

    wait(2s)
    expect bo.texts(css("h1")) == ["cy wins with 6 points"] and bo.texts(css(".winner")) == ["cy"]
    expect standings(bo) == ["cy 6 0 0 6", "ann 2 1 2 5", "You 1 2 1 4"]
  })
}

test "a player with an empty purse is offered a way out only while a wall is still to come" {
  play(() => {
    party = plain_party(2, ["ann", "bo", "cy"], coins: 1)
    take_numbers(party, [1, 6])
    cy = tab_at(party, 2)
    cy.click("Leave the match")
    cy.click("Leave")
    expect cy.texts(css(".news")) == ["You left the game."]

    take_numbers(party, [2])
    get_ready(party, [0, 1])
    take_numbers(party, [1])
    expect not tab_at(party, 0).is_visible("Leave the match")
    expect tab_at(party, 1).is_visible("Leave the match")
  })
}

test "a player looks back at a finished wall and its log, and can't play from there" {
  play(() => {
    party = plain_party(3, ["ann", "bo"], coins: 1)
    party.take_turns([:peek(0), :drop(3, 1)])
    get_ready(party, [0, 1])
    ann = tab_at(party, 0)
    expect ann.texts(css("[role=tab]")) == ["Wall 1", "Wall 2"]
    ann.click("Wall 1")
    expect ann.texts(css(".window.open .plaque b")) == ["4"]
    ann.click("Window 1")
    expect ann.texts(css(".log li"))
      == ["You dropped 1 coin and took No. 4 Apple!", "bo peeked at a window."]
    expect ann.is_visible("Plates on wall 1") and ann.texts(css(".score")) == ["4", "0"]
    expect ann.texts(css("h1")) == ["Your turn"] and not ann.is_visible("Drop 1")

    ann.click("Wall 2")
    expect ann.texts(css(".prompt")) == ["Choose a window"] and ann.is_disabled("Drop 1")
    take_turn(ann, 6, "Drop 1")
    ann.click("Wall 1")
    expect ann.texts(css(".in-all")) == ["10 in all", "0 in all"]

    // The next wall takes the screen, so that nobody misses its first turn.
    take_numbers(party, [1])
    get_ready(party, [0, 1])
    wait(2s)
    expect ann.texts(css("[role=tab][aria-selected=true]")) == ["Wall 3"]
      and ann.is_visible("Drop 1")

    take_numbers(party, [1, 2])
    wait(2s)
    ann.click(css("[role=tab]", text: "Wall 2"))
    expect ann.texts(css(".window.open .plaque b")) == ["1", "6"]
  })
}

test "a break has its wall's honors, and looking back shows an earlier wall's" {
  play(() => {
    party = party_of(["ann", "bo"], coins: 3, walls: [sample_wall(), sample_wall()])
    party.take_turns([:drop(0, 3), :drop(0, 1), :peek(1), :peek(1)])
    ann = tab_at(party, 0)
    honors: List<Text> = [
      "You paid 1 coin for No. 1 Cherry, priced at 4.",
      "bo put 3 coins toward other people's pie.",
    ]
    expect ann.texts(css(".honors dd")) == honors

    get_ready(party, [0, 1])
    party.take_turns([:drop(5, 3), :drop(4, 3)])
    wait(2s)
    expect ann.count(css(".honors dd")) == 0
    ann.click(css("[role=tab]", text: "Wall 1"))
    expect ann.texts(css(".honors dd")) == honors
    expect ann.texts(css(".honors dt"))[0] == "Best bargain on wall 1"
  })
}

// ## Looking back while the match goes on

// Returns Ann's tab, which shows the first of three walls in the break after the second.
fn looking_back_in_second_break(party: Party) -> BrowserTab {
  take_numbers(party, [1, 4])
  get_ready(party, [0, 1])
  take_numbers(party, [2, 6])
  ann = tab_at(party, 0)
  show_wall(ann, 1)
  ann
}

fn show_wall(tab: BrowserTab, number: Int) { tab.click(css("[role=tab]", text: "Wall {number}")) }

test "looking back in a break shows that wall's plates, with the whole match's totals" {
  play(() => {
    ann = looking_back_in_second_break(plain_party(3, ["Ann", "Bo"], coins: 1))
    expect ann.texts(css("h1")) == ["Ready for wall 3?"]
    expect standings(ann) == ["Bo 1 6 7", "You 4 2 6"]
    expect ann.is_visible("Plates on wall 1") and ann.texts(css(".score")) == ["4", "1"]
    expect ann.texts(css(".in-all")) == ["6 in all", "7 in all"]

    ann.click("Ready")
    expect ann.is_visible("Waiting for Bo.") and ann.is_visible("Plates on wall 1")
    expect ann.texts(css(".window.open .plaque b")) == ["1", "4"]
  })
}

test "a story stays open if its own wall's tab is chosen again, and closes for another's" {
  play(() => {
    ann = looking_back_in_second_break(plain_party(3, ["Ann", "Bo"], coins: 1))
    ann.click("Ready")
    ann.click("Window 4")
    told: List<Text> = ["You dropped 1 coin, making 1 of 1, and took it."]
    expect ann.texts(css(".story li")) == told
    show_wall(ann, 1)
    expect ann.texts(css(".story li")) == told
    show_wall(ann, 2)
    expect ann.count(css(".story")) == 0
  })
}

test "a pick outlasts looking back, unless a rival takes that slice meanwhile" {
  (taken, prompt) = each((5, "Choose a window"), (3, "No. 5 Apple"))
  play(() => {
    party = plain_party(3, ["Ann", "Bo"], coins: 1)
    ann = looking_back_in_second_break(party)
    get_ready(party, [0, 1])
    wait(2s)
    expect ann.texts(css("h1")) == ["Bo's turn"]
    ann.click("Window 5")
    show_wall(ann, 1)
    take_numbers(party, [taken])
    wait(2s)
    expect ann.texts(css("h1")) == ["Your turn"] and ann.is_visible("Plates on wall 1")
    expect not ann.is_visible("Drop 1") and not ann.is_visible("Peek for 1")

    show_wall(ann, 3)
    expect ann.texts(css(".prompt")) == [prompt] and ann.is_disabled("Drop 1") == (taken == 5)
  })
}

test "the question about leaving stays open as the next wall begins, and still counts" {
  play(() => {
    party = break_with_bo_ahead()
    bo = tab_at(party, 1)
    bo.click("Leave the match")
    get_ready(party, [0, 1])
    wait(2s)
    bo.click("Leave")
    expect party.contest(1).left == [1] and party.sight(1).purses == [9, 0]
  })
}
