// The screen at the end of a game of one wall. match_page.tests has a longer match's.
import test_tabs { css }
import server/scenarios { wait }
import ./main { play }
import ./helpers/parties { party_of, plain_party }
import ./helpers/positions { game_won_by_apple }
import ./helpers/tabs { tab_at }

with scenarios, test_tabs

test "the result names the winner, and the others can follow into a rematch" {
  play(() => {
    party = game_won_by_apple()
    (ann, bo) = (tab_at(party, 0), tab_at(party, 1))
    expect ann.texts(css("h1")) == ["You win with 7 points"]
    expect bo.texts(css("h1")) == ["ann wins with 7 points"]
    expect bo.is_visible("The coins have run out.") and not bo.is_visible("Drop 1")
    expect bo.texts(css(".honors dd")) == [
      "ann paid 1 coin for No. 2 Apple, priced at 5.",
      "You put 5 coins toward other people's pie.",
    ]

    bo.click("Play again")
    wait(2s)
    ann.click("Join bo's rematch")
    expect ann.texts(css(".seats .name")) == ["bo", "ann"] and ann.texts(css(".bill dd"))[0] == "5"
  })
}

test "equal plates share the win, and empty ones win nothing" {
  play(() => {
    tie = party_of(["ann", "bo"], coins: 7)
    tie.take_turns([:drop(2, 3), :drop(5, 3), :drop(2, 3), :drop(0, 3), :peek(1), :drop(0, 1)])
    tab = tab_at(tie, 0)
    expect tab.texts(css("h1")) == ["You and bo share the win with 5 points"]
    expect tab.count(css(".honors dd")) == 0
    expect tab.texts(css(".winner .who b")) == ["You", "bo"]

    hungry = party_of(["cy", "di"], coins: 1)
    hungry.take_turns([:peek(0), :peek(0)])
    unfed = tab_at(hungry, 0)
    expect unfed.texts(css("h1")) == ["Nobody got any pie"] and unfed.count(css(".winner")) == 0
  })
}

test "a plate with one point has 1 pt, at the booth and on the first screen" {
  play(() => {
    party = plain_party(1, ["ann", "bo", "cy"], coins: 1)
    party.take_turns([:drop(1, 1), :peek(0), :drop(0, 1)])
    ann = tab_at(party, 0)
    expect ann.texts(css(".plates p")) == ["2 pts", "1 pt", "0 pts"]
    ann.visit("/")
    expect ann.texts(css(".stats dd")) == ["0", "1", "1 pt"]
  })
}
